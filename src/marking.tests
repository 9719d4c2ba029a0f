import calls { Edit, ExportCall }
import tasks
import server/scenarios { TestClient, kill, start, wait }
import ../share/bars { between }
import ./account { joined }
import ./main { play }
import ./players { ann_and_her_quartet, chair, seat }
import ./song { Details }
import ./songs { Report, details_of }

// Ann's quartet with all four chairs filled, and one song, the Canon. Its calls are made as from a
// screen that shows `numbering`.
pub data Rehearsal {
  ann: TestClient,
  players: List<TestClient>,
  quartet_id: Text,
  song_id: Text,
  numbering: Int = 0,
}

pub fn rehearse(bar_count: Int) -> Rehearsal {
  (ann, quartet_id) = ann_and_her_quartet()
  players = ["fay", "sam", "vi", "cleo"].map(name => joined(name))
  for part in Part.all { seat(ann, quartet_id, part, players[Int(part)]) }
  song_id = ann.send(Server.songs.add(quartet_id, details_of("Canon", bar_count)))
  Rehearsal { ann, players, quartet_id, song_id }
}

pub fn Rehearsal.player(self, part: Part) -> TestClient { @players[Int(part)] }

pub fn Rehearsal.marking(
  self,
  part: Part,
  first: Int,
  last: Int,
  opinion: Opinion?,
  note: Str = "",
) -> ExportCall<()> {
  Server.marking.mark(@quartet_id, @song_id, part, between(first, last), opinion, note, @numbering)
}

pub fn Rehearsal.mark(self, part: Part, first: Int, last: Int, opinion: Opinion?, note: Str = "") {
  @player(part).send(@marking(part, first, last, opinion, note))
}

pub fn Rehearsal.address(self) -> Text { "/quartets/{@quartet_id}/songs/{@song_id}" }

pub fn Rehearsal.report(self) -> Report { @ann.send(Server.songs.one(@quartet_id, @song_id)) }

// The part's strip as the arranger gets it, with a letter for each bar.
pub fn Rehearsal.letters(self, part: Part) -> Text {
  stretches = copy @report().strips[Int(part)].stretches
  stretches.map(it => it.shade.name[..1].repeat(it.bars.count())).join("").replace("u", ".")
}

pub fn Rehearsal.resizing(self, bar_count: Int) -> ExportCall<Details> {
  change = Edit.of(@report().listing.details, details_of("Canon", bar_count))
  Server.songs.update(@quartet_id, @song_id, change, @numbering)
}

pub fn Rehearsal.resize_song(self, bar_count: Int) { _ = @ann.send(@resizing(bar_count)) }

// The arranger inserts, cuts or restores, and the screen catches up.
pub fn Rehearsal.renumber(edit self, call: ExportCall<()>) {
  @ann.send(call)
  @numbering = @report().numbering
}

pub fn Rehearsal.undoing(self, part: Part) -> ExportCall<()> {
  Server.marking.undo(@quartet_id, @song_id, part, Seen.of(@report().strips[Int(part)].stretches))
}

test "a new range replaces just the bars it covers, in just that part and song" with scenarios {
  play(() => {
    canon = rehearse(10)
    air_id = canon.ann.send(Server.songs.add(canon.quartet_id, details_of("Air", 4)))
    canon.mark(:cello, 1, 10, :idle)
    canon.mark(:viola, 2, 9, :awkward)
    canon.mark(:viola, 4, 5, :comfortable)
    canon.mark(:viola, 8, 8, none)
    expect canon.letters(:viola) == ".aaccaa.a." and canon.letters(:cello) == "iiiiiiiiii"
    expect Rehearsal { ..canon, song_id: air_id }.letters(:viola) == "...."
  })
}

test "nobody else can mark a part, or undo its marks" with scenarios {
  play(() => {
    canon = rehearse(4)
    canon.mark(:viola, 1, 4, :idle)
    for call in [canon.marking(:viola, 1, 2, :awkward), canon.undoing(:viola)] {
      for other in [copy canon.ann, canon.player(:cello)] {
        expect other.send(call) fails e
          and e.message == "You can only mark your own part, and you don't play the viola."
      }
    }

    expect joined("mal").send(canon.marking(:viola, 1, 2, :awkward)) fails e
      and e.kind is :not_found
    expect canon.letters(:viola) == "iiii"
  })
}

test "shortening a song hides marks, and lengthening it brings them back" with scenarios {
  play(() => {
    canon = rehearse(8)
    canon.mark(:viola, 3, 8, :idle)
    canon.mark(:cello, 6, 8, :awkward)
    canon.resize_song(5)
    expect canon.letters(:viola) == "..iii" and canon.report().handovers.is_empty()
    expect canon.player(:viola).send(canon.marking(:viola, 5, 6, :awkward)) fails e
      and e.message == "This song ends at bar 5."
    canon.resize_song(9)
    expect canon.letters(:viola) == "..iiiiii." and canon.report().handovers.size == 1
  })
}

test "marks that Undo brings back past a shortened song's end stay hidden" with scenarios {
  play(() => {
    canon = rehearse(8)
    canon.mark(:cello, 1, 8, :awkward)
    canon.mark(:viola, 7, 8, :idle)
    canon.mark(:viola, 7, 8, none)
    canon.resize_song(5)
    canon.player(:viola).send(canon.undoing(:viola))
    expect canon.letters(:viola) == "....." and canon.report().handovers.is_empty()
    canon.resize_song(8)
    expect canon.letters(:viola) == "......ii"
  })
}

test "a stand-in starts afresh, and the usual player's marks come back with them" with scenarios {
  play(() => {
    (canon, dee) = (rehearse(4), joined("dee"))
    Rehearsal { ann, quartet_id, .. } = canon
    canon.mark(:viola, 1, 4, :idle)
    ann.send(Server.players.remove(quartet_id, chair(ann, quartet_id, :viola).player?.id else ""))
    expect canon.mark(:viola, 1, 1, :awkward) fails e and e.kind is :not_found

    dee_id = seat(ann, quartet_id, :viola, dee)
    dee.send(canon.marking(:viola, 1, 2, :awkward))
    expect canon.letters(:viola) == "aa.."
    dee.send(Server.players.remove(quartet_id, dee_id))
    seat(ann, quartet_id, :viola, canon.player(:viola))
    expect canon.letters(:viola) == "iiii"
  })
}

test "Undo takes back the latest change that the player has seen, once" with scenarios {
  play(() => {
    canon = rehearse(4)
    canon.mark(:viola, 1, 4, :idle)
    out_of_date = canon.undoing(:viola)
    canon.mark(:viola, 2, 3, :awkward)
    expect canon.player(:viola).send(out_of_date) fails e and e.code == "changed_elsewhere"
    canon.player(:viola).send(canon.undoing(:viola))
    expect canon.letters(:viola) == "iiii"
    expect canon.player(:viola).send(canon.undoing(:viola)) fails e
      and e.message == "There's nothing left to undo."
  })
}

test "no mark is lost when everyone marks at once, on two devices each" with scenarios {
  gap = 1ms * each(0..8)  // between one call's start and the next's
  play(() => {
    canon = rehearse(4)
    simulate(only: [], () => {
      _ = tasks.map_index(8, i => {
        wait(gap * i)
        part = Part.all[i / 2]
        if i % 2 == 0 { canon.mark(part, 1, 2, :awkward) } else { canon.mark(part, 3, 4, :idle) }
      })

      for part in Part.all { expect canon.letters(part) == "aaii" }
    })
  })
}

test "a mark that's sent again after a restart doesn't replace a later one" with scenarios {
  play(() => {
    canon = rehearse(4)
    same_call = canon.player(:viola).with_header("idempotency-key", "first-mark")
    same_call.send(canon.marking(:viola, 1, 4, :idle))
    canon.mark(:viola, 2, 2, :awkward)
    kill()
    start([])
    same_call.send(canon.marking(:viola, 1, 4, :idle))
    expect canon.letters(:viola) == "iaii"
  })
}

test "a mark is saved whole or not at all, even if the server crashes or its disk fails"
    with scenarios {
  play(() => {
    canon = rehearse(6)
    canon.mark(:viola, 1, 6, :idle)
    same_call = canon.player(:viola).with_header("idempotency-key", "second-mark")
    _ = simulate(() => same_call.post_call(canon.marking(:viola, 3, 4, :awkward)))
    letters = canon.letters(:viola)
    expect letters == "iiaaii" or letters == "iiiiii"

    // The page sends it again, since it may have had no answer.
    same_call.send(canon.marking(:viola, 3, 4, :awkward))
    expect canon.letters(:viola) == "iiaaii"
  })
}

test "a mark that arrives after its song was deleted is refused" with scenarios {
  play(() => {
    canon = rehearse(4)
    canon.mark(:viola, 1, 4, :idle)
    canon.ann.send(Server.songs.delete(canon.quartet_id, Seen.of(canon.report().listing)))
    expect canon.mark(:viola, 1, 2, :awkward) fails e and e.message == "That song has been deleted."
  })
}
