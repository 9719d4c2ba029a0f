// How a player records their opinion of their own part.
import calls { Seen }
import server/backend { User }
import server/private_rows { Private }
import ../share/bars { Bars }
import ../share/parts { Part }
import ./access { Viewer }
import ./chart { Stretch }
import ./marks { Note, Opinion, Remark }
import ./songs
import ./state { Feedback, State }

// With no opinion, the bars become unmarked. The page names the part that it's showing as the
// player's, so that their marks can't land on another if they've changed chairs since.
export mutation mark(
  user: User,
  edit db: State,
  quartet_id: Text,
  song_id: Text,
  part: Part,
  bars: Bars,
  opinion: Opinion?,
  note: Note,
) {
  player = access.player(db, user, quartet_id, part)
  song = player.song(db, song_id)
  if bars.last > song.details.bar_count {
    fail calls.invalid("This song ends at bar {song.details.bar_count}.")
  }

  earlier = player.feedback(db, song_id, part).marks
  remark = opinion.map(it => Remark { opinion: it, note: note.trim(), revision: song.revision })
  marks = earlier.replacing(bars, remark)
  if marks != earlier {
    save(edit db, player, song_id, part, Feedback { marks, earlier })
  }
}

export query can_undo(user: User, db: State, quartet_id: Text, song_id: Text) -> Bool {
  viewer = access.viewer(db, user, quartet_id)
  viewer.part is some(part) and viewer.feedback(db, song_id, part).earlier is not none
}

// `seen` is the player's strip, so that they can't take back a change that they haven't seen.
export mutation undo(
  user: User,
  edit db: State,
  quartet_id: Text,
  song_id: Text,
  part: Part,
  seen: Seen<List<Stretch>>,
) {
  player = access.player(db, user, quartet_id, part)
  seen.check_unchanged(songs.chart_of(db, player, song_id, player.song(db, song_id)).strip(part))
  marks = player.feedback(db, song_id, part).earlier
    else fail calls.invalid("There's nothing left to undo.")
  save(edit db, player, song_id, part, Feedback { marks })
}

fn save(edit db: State, player: Viewer, song_id: Str, part: Part, feedback: Feedback) {
  db.feedback.put(
    (player.quartet_id, song_id, player.user_id, part.name),
    Private(player.quartet_id, feedback),
  )
}
