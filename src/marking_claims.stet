// What a mark and a copy promise, in the words that claims use. None of this runs.
import ../share/parts { Part }
import ./chart { Chart, is_outdated }
import ./feedback { Feedback }
import ./marks { Remark }
import ./saved { saved_feedback, saved_song }
import ./state { FeedbackKey, State }

// Where one player's marks for one song are saved.
pub data OwnMarks { quartet_id: Text, song_id: Text, player_id: Text, part: Part }

pub spec fn OwnMarks.row(self, db: State) -> Feedback {
  saved_feedback(db, @quartet_id, @song_id, @player_id, @part)
}

// Whether all else is as it was, including the player's other songs and everyone else's marks.
pub spec fn changes_only(before: State, after: State, own: OwnMarks) -> Bool {
  own_key: FeedbackKey = (own.quartet_id, own.song_id, own.player_id, own.part.name)
  identical(after, State { ..before, feedback: after.feedback })
    and (every key: FeedbackKey {
      key == own_key or after.feedback.row(key) == before.feedback.row(key)
    })
}

// Whether the bars of a cut that can be restored keep their marks.
pub spec fn keeps_cut_bars(before: State, after: State, own: OwnMarks) -> Bool {
  song = saved_song(before, own.quartet_id, own.song_id) else return false
  cut = song.open_cut else return true
  (was, now) = (own.row(before), own.row(after))
  every bar in cut.first..=cut.last {
    every said: Remark {
      now.marks_to_save(song).say(bar, said) == was.marks_to_save(song).say(bar, said)
    }
  }
}

// Whether one Undo goes back to just before all of this change, even if it changed nothing.
pub spec fn undo_goes_back(before: State, after: State, own: OwnMarks) -> Bool {
  song = saved_song(before, own.quartet_id, own.song_id) else return false
  now = own.row(after)
  now.earlier == own.row(before).marks_to_save(song) and now.numbering == song.saved_numbering()
}

// Whether there's something to undo, and that can't cost the player a mark outside this range.
pub spec fn undo_stays_within(
  before: State,
  after: State,
  own: OwnMarks,
  first: Int,
  last: Int,
) -> Bool {
  song = saved_song(before, own.quartet_id, own.song_id) else return false
  row = own.row(after)
  row.earlier is some(earlier)
    and (every bar: Int {
      every said: Remark {
        first <= bar <= last
          or Feedback { ..row, marks: earlier }.says(song, bar, said) == row.says(song, bar, said)
      }
    })
}

// Whether the player said this about the bar, and it doesn't show as "Try again".
pub spec fn still_says(song_chart: Chart, part: Part, bar: Int, said: Remark) -> Bool {
  song_chart.marks[Int(part)].say(bar, said) and not is_outdated(song_chart, part, bar)
}

pub spec fn has_opinion(song_chart: Chart, part: Part, bar: Int) -> Bool {
  any said: Remark { still_says(song_chart, part, bar, said) }
}
