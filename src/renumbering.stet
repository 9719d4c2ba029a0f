// The arranger inserts bars, cuts them or restores a cut. Each changes just the song, and
// everyone's marks follow their music as they're read.
import calls
import server/backend { User }
import ../share/bars { Bar, Bars, max_bars }
import ./access
import ./songs
import ./state { State }

// With no `before`, the bars go at the end.
export mutation insert(
  user: User,
  edit db: State,
  quartet_id: Text,
  song_id: Text,
  before: Bar?,
  count: Int,
  numbering: Int,
) {
  claim songs.changes_only(old db, db, (quartet_id, song_id))

  arranger = access.arranger(db, user, quartet_id)
  var song = arranger.song(db, song_id)
  songs.check_numbering(song, numbering)
  length = song.details.bar_count
  first: Int = before else length + 1
  if first > length + 1 { fail calls.invalid("This song ends at bar {length}.") }
  if count < 1 { fail calls.invalid("Insert at least one bar.") }
  if count > max_bars - length {
    fail calls.invalid("A song can have up to {max_bars} bars, and this one has {length}.")
  }

  song.insert(bars.between(first, first + count - 1))
  songs.save(edit db, arranger, song_id, song)
}

export mutation cut(
  user: User,
  edit db: State,
  quartet_id: Text,
  song_id: Text,
  range: Bars,
  numbering: Int,
) {
  claim songs.changes_only(old db, db, (quartet_id, song_id))

  arranger = access.arranger(db, user, quartet_id)
  var song = arranger.song(db, song_id)
  songs.check_numbering(song, numbering)
  length = song.details.bar_count
  if range.last > length { fail calls.invalid("This song ends at bar {length}.") }
  if range.count() == length { fail calls.invalid("A cut has to leave at least one bar.") }
  song.cut(range)
  songs.save(edit db, arranger, song_id, song)
}

// The numbering says which cut is meant, since another would have begun a new one.
export mutation restore(
  user: User,
  edit db: State,
  quartet_id: Text,
  song_id: Text,
  numbering: Int,
) {
  claim songs.changes_only(old db, db, (quartet_id, song_id))

  arranger = access.arranger(db, user, quartet_id)
  var song = arranger.song(db, song_id)
  songs.check_numbering(song, numbering)
  if song.open_cut is none {
    fail calls.invalid("Only the latest cut can be restored, until the song's length next changes.")
  }

  song.restore()
  songs.save(edit db, arranger, song_id, song)
}
