// Proves that an outsider's calls tell them nothing about a quartet. Nothing calls this code.
import calls { Edit, Seen }
import server/backend { Now, Tx, User }
import ../share/bars { Bar, Bars }
import ../share/parts { Part }
import ./chart { Stretch }
import ./handovers { Handover }
import ./marking
import ./marks { Note, Opinion }
import ./players
import ./quartets
import ./renumbering
import ./rewrites
import ./section { Section }
import ./song { Details }
import ./songs { Listing }
import ./state { QuartetName, State }

// Every export that names a quartet, with its other arguments, apart from the `numbering` that
// several take. Add a case for each new one.
pub type Call =
  | read_quartet
  | rename_quartet(Edit<QuartetName>)
  | delete_quartet(Seen<QuartetName>)
  | invite(Part)
  | withdraw(Part)
  | take_chair(Part)
  | remove_player(player_id: Text)
  | list_songs
  | read_song(song_id: Text)
  | next_song(song_id: Text)
  | add_song(Details)
  | update_song(song_id: Text, change: Edit<Details>)
  | set_sections(song_id: Text, change: Edit<List<Section>>)
  | delete_song(Seen<Listing>)
  | mark(song_id: Text, part: Part, bars: Bars, opinion: Opinion?, note: Note)
  | copy_marks(song_id: Text, part: Part, selection: Bars, to: Int)
  | can_undo(song_id: Text)
  | undo(song_id: Text, part: Part, seen: Seen<List<Stretch>>)
  | pass_on(song_id: Text, handover: Handover, note: Note)
  | take_back(song_id: Text, revision: Int)
  | insert_bars(song_id: Text, before: Bar?, count: Int)
  | cut_bars(song_id: Text, range: Bars)
  | restore_cut(song_id: Text)

fn make_call(user: User, edit db: State, edit tx: Tx, id: Text, call: Call, numbering: Int) {
  match call {
    :read_quartet => _ = quartets.one(user, db, id)
    :rename_quartet(change) => _ = quartets.rename(user, edit db, id, change)
    :delete_quartet(seen) => quartets.delete(user, edit db, id, seen)
    :invite(part) => players.invite(user, edit db, edit tx, id, part)
    :withdraw(part) => players.withdraw(user, edit db, id, part)
    :take_chair(part) => players.take_chair(user, edit db, id, part)
    :remove_player(player_id) => players.remove(user, edit db, id, player_id)
    :list_songs => _ = songs.list(user, db, id)
    :read_song(song_id) => _ = songs.one(user, db, id, song_id)
    :next_song(song_id) => _ = songs.next(user, db, id, song_id)
    :add_song(details) => _ = songs.add(user, edit db, edit tx, id, details)
    :update_song(song_id, change) => _ = songs.update(user, edit db, id, song_id, change, numbering)
    :set_sections(song_id, change) =>
      _ = songs.set_sections(user, edit db, id, song_id, change, numbering)
    :delete_song(seen) => songs.delete(user, edit db, id, seen)
    :mark(song_id, part, bars, opinion, note) =>
      marking.mark(user, edit db, id, song_id, part, bars, opinion, note, numbering)
    :copy_marks(song_id, part, selection, to) =>
      marking.copy_marks(user, edit db, id, song_id, part, selection, to, numbering)
    :can_undo(song_id) => _ = marking.can_undo(user, db, id, song_id)
    :undo(song_id, part, seen) => marking.undo(user, edit db, id, song_id, part, seen)
    :pass_on(song_id, handover, note) =>
      rewrites.pass_on(user, edit db, id, song_id, handover, note, numbering)
    :take_back(song_id, revision) => rewrites.take_back(user, edit db, id, song_id, revision)
    :insert_bars(song_id, before, count) =>
      renumbering.insert(user, edit db, id, song_id, before, count, numbering)
    :cut_bars(song_id, range) => renumbering.cut(user, edit db, id, song_id, range, numbering)
    :restore_cut(song_id) => renumbering.restore(user, edit db, id, song_id, numbering)
  }
}

type Outcome<T, E> = replied(T) | refused(E)

fn outcome<T, E>(f: fn() -> T fails E) -> Outcome<T, E> {
  :replied(f() catch refusal { return :refused(refusal) })
}

// Whatever a quartet has saved, someone who isn't in it is refused just as an empty server would
// refuse them. That includes a former player, and someone who only holds a link.
pub fn refuses_outsiders_alike(
  user: User,
  edit db: State,
  edit tx: Tx,
  quartet_id: Text,
  call: Call,
  numbering: Int,
) -> ProofOnly<Bool> fails nothing {
  claim result

  // This doesn't call src/access.stet, or a mistake there would change the rule along with the
  // code.
  if db.quartets.get(quartet_id)?.arranger_id == user.id or db.players.has((quartet_id, user.id)) {
    return proof_only(true)
  }

  var empty = State {}
  real = outcome(() => make_call(user, edit db, edit tx, quartet_id, call, numbering))

  // allow(lost-edit): only the refusal matters
  blank = outcome(() => make_call(user, edit empty, edit tx, quartet_id, call, numbering))
  proof_only(real is :refused(_) and identical(real, blank))
}

// Someone who follows an invitation's link is told the same whatever songs and marks are saved.
pub fn link_shows_no_music(
  user: User,
  edit db: State,
  now: Now,
  code: Text,
  take other: State,
) -> ProofOnly<Bool> fails nothing {
  claim result

  before = outcome(() => players.invitation(user, db, now, code))
  db.songs = take other.songs
  db.feedback = take other.feedback
  after = outcome(() => players.invitation(user, db, now, code))
  proof_only(identical(before, after))
}
