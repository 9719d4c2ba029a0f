// The arranger inserts bars. That changes just the song, and everyone's marks follow their music as
// they're read.
import calls
import server/backend { User }
import ../share/bars { Bar, max_bars }
import ./access
import ./songs
import ./state { State }

// With no `before`, the bars go at the end.
export mutation insert(
  user: User,
  edit db: State,
  quartet_id: Text,
  song_id: Text,
  before: Bar?,
  count: Int,
  numbering: Int,
) {
  claim songs.changes_only(old db, db, (quartet_id, song_id))

  arranger = access.arranger(db, user, quartet_id)
  var song = arranger.song(db, song_id)
  songs.check_numbering(song, numbering)
  length = song.details.bar_count
  first: Int = before else length + 1
  if first > length + 1 { fail calls.invalid("This song ends at bar {length}.") }
  if count < 1 { fail calls.invalid("Insert at least one bar.") }
  if count > max_bars - length {
    fail calls.invalid("A song can have up to {max_bars} bars, and this one has {length}.")
  }

  song.insert(bars.between(first, first + count - 1))
  songs.save(edit db, arranger, song_id, song)
}
