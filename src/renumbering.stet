// The arranger inserts bars, cuts them or restores a cut. Each changes just the song, and
// everyone's marks follow their music as they're read.
import calls
import server/backend { User }
import ../share/bars { Bar, Bars, max_bars }
import ./access
import ./following { has_brought_back, has_closed_up, has_made_room, has_moved, is_blank }
import ./saved { arranges, saved_song }
import ./songs
import ./state { State }

spec fn may_renumber(
  db: State,
  user_id: Str,
  quartet_id: Str,
  song_id: Str,
  numbering: Int,
) -> Bool {
  arranges(db, quartet_id, user_id) and songs.is_numbered(db, quartet_id, song_id, numbering)
}

// With no `before`, the bars go at the end.
export mutation insert(
  user: User,
  edit db: State,
  quartet_id: Text,
  song_id: Text,
  before: Bar?,
  count: Int,
  numbering: Int,
) {
  claim succeeds
    == (may_renumber(old db, user.id, quartet_id, song_id, numbering)
      and saved_song(old db, quartet_id, song_id) is some(was)
      and (before else 1) <= was.details.bar_count + 1
      and 1 <= count <= max_bars - was.details.bar_count)

  // The new bars are blank, and every other has what it had.
  claim if succeeds {
    saved_song(old db, quartet_id, song_id) is some(was)
      and saved_song(db, quartet_id, song_id) is some(now)
      and now.changes.last() is some(change)
      and change.bars.first
        == (if before is some(bar) { Int(bar) } else { was.details.bar_count + 1 })
      and change.bars.count() == count
      and has_made_room(was, now, change.bars)
      and (every bar in change.bars.first..=change.bars.last { is_blank(was, now, bar) })
      and now.numbering() == numbering + 1
      and now.open_cut is none
  }

  claim songs.changes_only(old db, db, (quartet_id, song_id))

  arranger = access.arranger(db, user, quartet_id)
  var song = arranger.song(db, song_id)
  songs.check_numbering(song, numbering)
  length = song.details.bar_count
  first: Int = before else length + 1
  songs.check_reaches(song, first - 1)  // New bars can follow the last.
  if count < 1 { fail calls.invalid("Insert at least one bar.") }
  if count > max_bars - length {
    fail calls.invalid("A song can have up to {max_bars} bars, and this one has {length}.")
  }

  spec unchanged = song
  song.insert(bars.between(first, first + count - 1))
  proof following.insertion_makes_room(unchanged, song, song.changes[song.changes.size - 1])
  songs.save(edit db, arranger, song_id, song)
}

export mutation cut(
  user: User,
  edit db: State,
  quartet_id: Text,
  song_id: Text,
  range: Bars,
  numbering: Int,
) {
  claim succeeds
    == (may_renumber(old db, user.id, quartet_id, song_id, numbering)
      and saved_song(old db, quartet_id, song_id) is some(was)
      and range.last <= was.details.bar_count
      and (range.first > 1 or range.last < was.details.bar_count))

  claim if succeeds {
    saved_song(old db, quartet_id, song_id) is some(was)
      and saved_song(db, quartet_id, song_id) is some(now)
      and has_closed_up(was, now, range)
      and now.numbering() == numbering + 1
      and now.open_cut == range
  }

  claim songs.changes_only(old db, db, (quartet_id, song_id))

  arranger = access.arranger(db, user, quartet_id)
  var song = arranger.song(db, song_id)
  songs.check_numbering(song, numbering)
  songs.check_reaches(song, range.last)
  if range.count() == song.details.bar_count {
    fail calls.invalid("A cut has to leave at least one bar.")
  }

  spec unchanged = song
  song.cut(range)
  proof following.cut_closes_up(unchanged, song, range)
  songs.save(edit db, arranger, song_id, song)
}

// The numbering says which cut is meant, since another would have begun a new one.
export mutation restore(
  user: User,
  edit db: State,
  quartet_id: Text,
  song_id: Text,
  numbering: Int,
) {
  claim succeeds
    == (may_renumber(old db, user.id, quartet_id, song_id, numbering)
      and saved_song(old db, quartet_id, song_id) is some(was)
      and was.open_cut is not none)

  claim if succeeds {
    saved_song(old db, quartet_id, song_id) is some(was)
      and saved_song(db, quartet_id, song_id) is some(now)
      and was.open_cut is some(range)
      and has_made_room(was, now, range)
      and has_brought_back(was, now)
      and now.numbering() == numbering + 1
      and now.open_cut is none
  }

  claim songs.changes_only(old db, db, (quartet_id, song_id))

  arranger = access.arranger(db, user, quartet_id)
  var song = arranger.song(db, song_id)
  songs.check_numbering(song, numbering)
  if song.open_cut is none {
    fail calls.invalid("Only the latest cut can be restored, until the song's length next changes.")
  }

  spec unchanged = song
  song.restore()
  proof if unchanged.open_cut is some(cut_bars) {
    following.restore_makes_room(unchanged, song, cut_bars)
  }

  songs.save(edit db, arranger, song_id, song)
}

// Restoring a cut straight away leaves every bar, section and handover as it was. Nothing calls
// this.
pub fn restore_undoes_cut(
  user: User,
  edit db: State,
  quartet_id: Text,
  song_id: Text,
  range: Bars,
  numbering: Int,
) -> ProofOnly<Bool> {
  claim if succeeds {
    saved_song(old db, quartet_id, song_id) is some(was)
      and saved_song(db, quartet_id, song_id) is some(now)
      and now.details == was.details
      and now.current_sections() == was.current_sections()
      and now.current_rewrites() == was.current_rewrites()
      and now.current_reversals() == was.current_reversals()
      and (every bar in 1..=max_bars { has_moved(was, bar, now, bar) })
  }

  cut(user, edit db, quartet_id, song_id, range, numbering)
  restore(user, edit db, quartet_id, song_id, numbering + 1)
  proof if saved_song(old db, quartet_id, song_id) is some(was)
      and saved_song(db, quartet_id, song_id) is some(now) {
    prove every bar in 1..=max_bars { has_moved(was, bar, now, bar) } by {
      following.restore_cancels_cut(was, now, bar)
    }
  }

  proof_only(true)
}
