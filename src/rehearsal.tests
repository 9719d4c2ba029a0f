// What the scenes share for setting up a quartet and calling the server. Their steps on a page are
// in screens.tests.
import calls { Edit, ExportCall, Seen }
import server/scenarios { TestClient }
import ../share/bars { Bar, between, label_all }
import ../share/parts { Part }
import ./account { joined }
import ./handovers { Handover, describe }
import ./marking
import ./marks { Opinion }
import ./players { Chair }
import ./quartets
import ./renumbering
import ./rewrites
import ./section { Section }
import ./song { Details }
import ./songs { Report }

// ## A quartet and its chairs

pub fn ann_and_her_quartet() -> (TestClient, Text) {
  ann = joined("ann")
  id = ann.send(Server.quartets.start("Linden Quartet"))
  (ann, id)
}

pub fn chair(client: TestClient, quartet_id: Str, part: Part) -> Chair {
  copy client.send(Server.quartets.one(quartet_id)).chairs[Int(part)]
}

pub fn id_of_player(client: TestClient, quartet_id: Str, part: Part) -> Text {
  chair(client, quartet_id, part).player?.id else panic("that chair is empty")
}

// Makes an invitation, and returns its code.
pub fn new_code(arranger: TestClient, quartet_id: Str, part: Part) -> Text {
  arranger.send(Server.players.invite(quartet_id, part))
  chair(arranger, quartet_id, part).link?.code else panic("it has just been made")
}

// Has the arranger invite a player, who accepts. Returns the player's id.
pub fn seat(
  arranger: TestClient,
  quartet_id: Str,
  part: Part,
  player: TestClient,
) -> ignorable Text {
  _ = player.send(Server.players.accept(new_code(arranger, quartet_id, part)))
  id_of_player(arranger, quartet_id, part)
}

// ## Songs to start from

pub fn details_of(title: Str, bar_count: Int) -> Details { Details { title, bar_count } }

// One song of Ann's quartet. Its calls are made as from a screen that shows `numbering`.
pub data Rehearsal {
  ann: TestClient,
  players: List<TestClient>,
  quartet_id: Text,
  song_id: Text,
  numbering: Int = 0,
}

// All four chairs are filled, and the song, the Canon, is unmarked.
pub fn rehearse(bar_count: Int) -> Rehearsal {
  (ann, quartet_id) = ann_and_her_quartet()
  players = ["fay", "sam", "vi", "cleo"].map(name => joined(name))
  for part in Part.all { seat(ann, quartet_id, part, players[Int(part)]) }
  song_id = ann.send(Server.songs.add(quartet_id, details_of("Canon", bar_count)))
  Rehearsal { ann, players, quartet_id, song_id }
}

// A suggested handover, bars 5 to 12, runs across the start of section B.
pub fn lettered_canon() -> Rehearsal {
  canon = rehearse(16)
  _ = canon.ann.send(canon.setting_sections([("A", 1), ("B", 9), ("C", 13)]))
  canon.mark(:first_violin, 5, 12, :awkward, "High")
  canon.mark(:viola, 1, 16, :idle)
  canon
}

// The Canon has 40 bars, so it takes two lines in a wide window.
pub fn marked_canon() -> Rehearsal {
  canon = rehearse(40)
  canon.mark(:first_violin, 1, 40, :comfortable)
  canon.mark(:first_violin, 5, 10, :awkward, "Octave leaps")
  canon.mark(:first_violin, 25, 38, :awkward)
  canon.mark(:second_violin, 10, 12, :idle)
  canon.mark(:viola, 1, 8, :idle, "Just drones")
  canon.mark(:viola, 29, 40, :idle)
  canon.mark(:cello, 1, 24, :comfortable)
  canon
}

// The first violin has marked part of the first verse, and none of its repeat.
pub fn song_with_verses() -> Rehearsal {
  song = rehearse(32)
  _ = song.ann.send(song.setting_sections([("Verse", 1), ("Chorus", 9), ("Verse 2", 17)]))
  song.mark(:viola, 1, 32, :idle)
  song.mark(:first_violin, 1, 2, :comfortable)
  song.mark(:first_violin, 3, 6, :awkward, "High")
  song
}

// The first violin's marks there, as `marked` gives them.
pub const verse: List<Text> = ["1-2 comfortable", "3-6 awkward High"]

pub fn Rehearsal.player(self, part: Part) -> TestClient { @players[Int(part)] }

pub fn Rehearsal.address(self) -> Text { "/quartets/{@quartet_id}/songs/{@song_id}" }

// ## Calls, which a test can have anyone send

pub fn Rehearsal.marking(
  self,
  part: Part,
  first: Int,
  last: Int,
  opinion: Opinion?,
  note: Str = "",
) -> ExportCall<()> {
  Server.marking.mark(@quartet_id, @song_id, part, between(first, last), opinion, note, @numbering)
}

pub fn Rehearsal.copying(self, part: Part, first: Int, last: Int, to: Int) -> ExportCall<()> {
  Server.marking.copy_marks(@quartet_id, @song_id, part, between(first, last), to, @numbering)
}

pub fn Rehearsal.undoing(self, part: Part) -> ExportCall<()> {
  Server.marking.undo(@quartet_id, @song_id, part, Seen.of(@report().strips[Int(part)].stretches))
}

pub fn Rehearsal.passing(
  self,
  giver: Part,
  receiver: Part,
  first: Int,
  last: Int,
) -> ExportCall<()> {
  handover = Handover { giver, receiver, bars: between(first, last) }
  Server.rewrites.pass_on(@quartet_id, @song_id, handover, "", @numbering)
}

pub fn Rehearsal.taking_back(self, revision: Int) -> ExportCall<()> {
  Server.rewrites.take_back(@quartet_id, @song_id, revision)
}

pub fn Rehearsal.inserting(self, count: Int, before: Bar?) -> ExportCall<()> {
  Server.renumbering.insert(@quartet_id, @song_id, before, count, @numbering)
}

pub fn Rehearsal.cutting(self, first: Int, last: Int) -> ExportCall<()> {
  Server.renumbering.cut(@quartet_id, @song_id, between(first, last), @numbering)
}

pub fn Rehearsal.restoring(self) -> ExportCall<()> {
  Server.renumbering.restore(@quartet_id, @song_id, @numbering)
}

pub fn Rehearsal.resizing(self, bar_count: Int) -> ExportCall<Details> {
  change = Edit.of(@report().listing.details, details_of("Canon", bar_count))
  Server.songs.update(@quartet_id, @song_id, change, @numbering)
}

// Each section is given as its name and its first bar. One that the song already has by that name
// keeps its id, as its row in the dialog would.
pub fn Rehearsal.setting_sections(self, starts: [(Str, Int)]) -> ExportCall<List<Section>> {
  shown = copy @report().sections
  unused_id = (shown.map(it => it.id).max() else 0) + 1
  var sections = List<Section>()
  for i, start in starts {
    (name, first_bar) = start
    id = shown.first_where(it => it.name == name)?.id else unused_id + i
    sections.push(Section { id, name, first_bar })
  }

  Server.songs.set_sections(@quartet_id, @song_id, Edit.of(shown, sections), @numbering)
}

// Sent by that player, this is their leaving.
pub fn Rehearsal.removing(self, part: Part) -> ExportCall<()> {
  Server.players.remove(@quartet_id, id_of_player(@ann, @quartet_id, part))
}

// ## Steps, which the usual person takes

pub fn Rehearsal.mark(self, part: Part, first: Int, last: Int, opinion: Opinion?, note: Str = "") {
  @player(part).send(@marking(part, first, last, opinion, note))
}

pub fn Rehearsal.copy_marks(self, part: Part, first: Int, last: Int, to: Int) {
  @player(part).send(@copying(part, first, last, to))
}

pub fn Rehearsal.undo(self, part: Part) { @player(part).send(@undoing(part)) }

pub fn Rehearsal.resize_song(self, bar_count: Int) { _ = @ann.send(@resizing(bar_count)) }

// The arranger inserts, cuts or restores, and the screen catches up.
pub fn Rehearsal.renumber(edit self, call: ExportCall<()>) {
  @ann.send(call)
  @numbering = @report().numbering
}

// ## What's saved, as the arranger gets it

pub fn Rehearsal.report(self) -> Report { @ann.send(Server.songs.one(@quartet_id, @song_id)) }

// The part's strip, with a letter for each bar.
pub fn Rehearsal.letters(self, part: Part) -> Text {
  stretches = copy @report().strips[Int(part)].stretches
  stretches.map(it => it.shade.name[..1].repeat(it.bars.count())).join("").replace("u", ".")
}

// The part's marked stretches, with their notes.
pub fn Rehearsal.marked(self, part: Part) -> List<Text> {
  @report().strips[Int(part)].stretches
    .filter(it => it.shade is not :unmarked)
    .map(it => Text("{it.bars.first}-{it.bars.last} {it.shade.name} {it.note}".trim()))
}

pub fn Rehearsal.suggestions(self) -> List<Text> { @report().handovers.map(describe) }

pub fn Rehearsal.passed_on(self) -> List<Text> {
  @report().rewrites.map(it => label_all(it.rewrite.ranges))
}

pub fn Rehearsal.section_starts(self) -> Text {
  @report().sections.map(it => "{it.name}{it.first_bar}").join(" ")
}

// The refusal of anything that was chosen in an old numbering.
pub const renumbered = "The bars have been renumbered, so check the chart and start again."
