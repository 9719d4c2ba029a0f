// What's saved, in the words that claims use. None of this runs, so it opens private rows freely.
import server/private_rows
import ../share/parts { Part }
import ./chart { Chart }
import ./feedback { Feedback }
import ./song { Song }
import ./state { FeedbackKey, State }

pub spec fn saved_song(db: State, quartet_id: Str, song_id: Str) -> Song? {
  row = try db.songs.row((quartet_id, song_id))
  row.read(private_rows.read_as(row.owner))
}

// What this person has said about this part of the song, whether or not they still play it.
pub spec fn saved_feedback(
  db: State,
  quartet_id: Str,
  song_id: Str,
  player_id: Str,
  part: Part,
) -> Feedback {
  row = db.feedback.row((quartet_id, song_id, player_id, part.name)) else return Feedback {}
  row.read(private_rows.read_as(row.owner)) else Feedback {}
}

pub spec fn plays(db: State, quartet_id: Str, user_id: Str, part: Part) -> Bool {
  db.players.row((quartet_id, user_id)) == part
}

pub spec fn arranges(db: State, quartet_id: Str, user_id: Str) -> Bool {
  db.quartets.row(quartet_id)?.arranger_id == user_id
}

pub spec fn is_empty_chair(db: State, quartet_id: Str, part: Part) -> Bool {
  every id: Text { not plays(db, quartet_id, id, part) }
}

// Whether the chart has the song's bars, rewrites and reversals, and for each part the marks of
// whoever sits in that chair now. An empty chair has none.
pub spec fn is_saved_chart(db: State, quartet_id: Str, song_id: Str, chart: Chart) -> Bool {
  saved_song(db, quartet_id, song_id) is some(song)
    and chart.bar_count == song.details.bar_count
    and chart.rewrites == song.current_rewrites()
    and chart.reversals == song.current_reversals()
    and (every part: Part {
      every id: Text {
        if plays(db, quartet_id, id, part) {
          row = saved_feedback(db, quartet_id, song_id, id, part)
          row.numbering <= song.saved_numbering()
            and chart.marks[Int(part)] == row.current_marks(song)
        }
      }
    })
    and (every part: Part {
      if is_empty_chair(db, quartet_id, part) { chart.marks[Int(part)].list.is_empty() }
    })
}

// Whether every row of marks has its song, and none was made at a revision or in a numbering that's
// yet to come.
pub spec fn no_mark_is_ahead(db: State) -> Bool {
  every key: FeedbackKey {
    if db.feedback.row(key) is some(row) {
      saved_song(db, key.0, key.1) is some(song)
        and row.read(private_rows.read_as(row.owner)) is some(feedback)
        and feedback.numbering <= song.saved_numbering()
        and (every mark in feedback.marks.list { mark.remark.revision <= song.revision })
        and (if feedback.earlier is some(earlier) {
          every mark in earlier.list { mark.remark.revision <= song.revision }
        })
    }
  }
}

pub proof fn new_state_has_no_mark_ahead() { claim no_mark_is_ahead(State {}) }

pub proof fn strip_has_no_mark_ahead(
  db: State,
  quartet_id: Str,
  song_id: Str,
  chart: Chart,
  part: Part,
) {
  require no_mark_is_ahead(db) and is_saved_chart(db, quartet_id, song_id, chart)
  claim saved_song(db, quartet_id, song_id) is some(song)
    and (every mark in chart.marks[Int(part)].list { mark.remark.revision <= song.revision })

  prove every id: Text {
    if plays(db, quartet_id, id, part) and saved_song(db, quartet_id, song_id) is some(song) {
      row = saved_feedback(db, quartet_id, song_id, id, part)
      (every mark in row.marks.list { mark.remark.revision <= song.revision })
        and (every mark in chart.marks[Int(part)].list { mark.remark.revision <= song.revision })
    }
  }
}

// What's saved gives just one chart.
pub proof fn charts_agree(db: State, quartet_id: Str, song_id: Str, one: Chart, other: Chart) {
  require is_saved_chart(db, quartet_id, song_id, one)
  require is_saved_chart(db, quartet_id, song_id, other)
  claim one == other

  prove every part: Part { one.marks[Int(part)] == other.marks[Int(part)] }
  prove every i in 0..4 { one.marks[i] == other.marks[i] } by { prove Int(Part.all[i]) == i }
}
