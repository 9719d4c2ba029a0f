// Works out a copy of a player's marks, for `copy_marks` in marking.stet.
import calls
import ../share/bars { Bars, max_bars }
import ../share/parts { Part }
import ./chart { Chart }
import ./feedback { Feedback }
import ./marking_claims { has_opinion, still_says }
import ./marks { Remark }
import ./song { Song }
import ./songs

// The bars that a copy of the selection covers, if it may begin at `to`.
pub fn repeat_of(selection: Bars, to: Int, song: Song) -> Bars {
  songs.check_reaches(song, selection.last)
  bar_count = song.details.bar_count
  if not (1 <= to <= bar_count - selection.count() + 1) {
    fail calls.invalid(
      "The repeat has to lie wholly within the song, from bar 1 to bar {bar_count}."
    )
  }

  if to == selection.first {
    fail calls.invalid("The repeat can't begin where the selection does.")
  }

  selection.starting_at(to)
}

// What there is to copy from each bar of the selection. A mark that's to be tried again is of other
// music, and a copy would make it count again.
pub fn originals_of(song_chart: Chart, part: Part, selection: Bars) -> List<Remark?> {
  claim succeeds
    == (any bar in selection.first..=selection.last { has_opinion(song_chart, part, bar) })
  claim if succeeds {
    result.size == selection.count()
      and (every bar in selection.first..=selection.last {
        original = result[bar - selection.first]
        (original is not none) == has_opinion(song_chart, part, bar)
          and (every said: Remark {
            (original == said) == still_says(song_chart, part, bar, said)
          })
      })
  }

  originals =
    List.filled_by(selection.count(), i => song_chart.counted_remark(part, selection.first + i))
  if originals.all(original => original is none) {
    fail calls.invalid("There's nothing to copy. The selection is unmarked, or to be tried again.")
  }

  originals
}

// The player's row once the repeat has been marked with these, of which there's one for each bar.
pub fn with_copies(row: Feedback, song: Song, repeat: Bars, originals: [Remark?]) -> Feedback {
  require row.numbering <= song.saved_numbering()
  require repeat.last <= song.details.bar_count and originals.size == repeat.count()
  claim if row.is_up_to(song) { result.is_up_to(song) }
  claim result.earlier == row.marks_to_save(song) and result.numbering == song.saved_numbering()
  claim every bar: Int {
    every said: Remark {
      result.says(song, bar, said)
        == (if repeat.has(bar) and originals[bar - repeat.first] is some(original) {
          said == Remark { ..original, revision: song.revision }
        } else {
          row.says(song, bar, said)
        })
    }
  }

  claim if song.open_cut is some(cut) {
    every bar in cut.first..=cut.last {
      every said: Remark {
        result.marks_to_save(song).say(bar, said) == row.marks_to_save(song).say(bar, said)
      }
    }
  }

  copies: List<Remark?> = List.filled_by(max_bars, i => {
    bar = try song.current_number(i + 1)
    if not repeat.has(bar) { return none }
    Remark { ..(try originals[bar - repeat.first]), revision: song.revision }
  })

  row.changed(song, marks => marks.overlaid(copies))
}
