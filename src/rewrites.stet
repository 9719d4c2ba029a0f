// The arranger's record of the handovers that they've made. It never changes anyone's marks, but
// the chart sets aside the two players' earlier opinions of those bars.
import calls
import server/backend { User }
import ./access
import ./handovers { Handover }
import ./marks { Note }
import ./songs
import ./state { State }

export mutation pass_on(
  user: User,
  edit db: State,
  quartet_id: Text,
  song_id: Text,
  handover: Handover,
  note: Note,
) {
  arranger = access.arranger(db, user, quartet_id)
  var song = arranger.song(db, song_id)
  if not handovers.is_possible(songs.chart_of(db, arranger, song_id, song), handover) {
    fail calls.invalid(
      "Those bars aren't all in a suggested handover. The marks may have changed, so check the chart."
    )
  }

  song.rewrite(handover.giver, handover.receiver, handover.bars, note.trim())
  songs.save(edit db, arranger, song_id, song)
}

// The earlier opinions count again, wherever they haven't been replaced.
export mutation take_back(
  user: User,
  edit db: State,
  quartet_id: Text,
  song_id: Text,
  revision: Int,
) {
  arranger = access.arranger(db, user, quartet_id)
  var song = arranger.song(db, song_id)
  song.take_back(revision)
  songs.save(edit db, arranger, song_id, song)
}
