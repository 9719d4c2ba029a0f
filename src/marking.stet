// How a player records their opinion of their own part.
import calls { Seen }
import server/backend { User }
import server/private_rows { Private }
import ../share/bars { Bar, Bars, max_bars }
import ../share/parts { Part }
import ../share/requests { RequestId }
import ./access { Viewer }
import ./chart { Chart, Stretch, is_outdated }
import ./feedback { Feedback }
import ./following
import ./marks { Note, Opinion, Remark }
import ./saved { is_saved_chart, plays, saved_feedback, saved_song }
import ./song { Song }
import ./songs
import ./state { FeedbackKey, State }

// Whether all else is as it was, including the player's other songs and everyone else's marks.
spec fn changes_only(before: State, after: State, own: FeedbackKey) -> Bool {
  identical(after, State { ..before, feedback: after.feedback })
    and (every key: FeedbackKey {
      key == own or after.feedback.row(key) == before.feedback.row(key)
    })
}

// Whether there's something to undo, and undoing it would change no bar outside this range.
spec fn undoes_only(row: Feedback, song: Song, first: Int, last: Int) -> Bool {
  row.earlier is some(earlier)
    and (every bar: Int {
      every said: Remark {
        first <= bar <= last
          or Feedback { ..row, marks: earlier }.says(song, bar, said) == row.says(song, bar, said)
      }
    })
}

// With no opinion, the bars become unmarked. The page names the part that it's showing as the
// player's, so that their marks can't land on another if they've changed chairs since.
export mutation mark(
  user: User,
  edit db: State,
  quartet_id: Text,
  song_id: Text,
  part: Part,
  bars: Bars,
  opinion: Opinion?,
  note: Note,
  numbering: Int,
) {
  spec was = saved_feedback(old db, quartet_id, song_id, user.id, part)
  spec marked_song = saved_song(old db, quartet_id, song_id)

  // A player can mark any bars that the song has, in their own part and by their present numbers,
  // and nothing else.
  claim succeeds
    == ((old db).quartets.row(quartet_id) is not none
      and plays(old db, quartet_id, user.id, part)
      and songs.is_numbered(old db, quartet_id, song_id, numbering)
      and marked_song is some(it)
      and bars.last <= it.details.bar_count)

  // The range gets the new opinion, and every other bar keeps what it had.
  claim if succeeds and marked_song is some(its_song) {
    now = saved_feedback(db, quartet_id, song_id, user.id, part)
    every bar: Int {
      every said: Remark {
        now.says(its_song, bar, said)
          == (if bars.first <= bar <= bars.last {
            said.opinion == opinion
              and said.note == note.trim()
              and said.revision == its_song.revision
          } else {
            was.says(its_song, bar, said)
          })
      }
    }
  }

  // The bars of a cut that can be restored keep theirs too.
  claim if succeeds and marked_song is some(its_song) and its_song.open_cut is some(cut) {
    now = saved_feedback(db, quartet_id, song_id, user.id, part)
    every bar in cut.first..=cut.last {
      every said: Remark {
        now.marks_to_save(its_song).say(bar, said) == was.marks_to_save(its_song).say(bar, said)
      }
    }
  }

  // A player who has just marked some bars isn't asked to try them again.
  claim if succeeds {
    every chart_now: Chart {
      if is_saved_chart(db, quartet_id, song_id, chart_now) {
        every bar in bars.first..=bars.last { not is_outdated(chart_now, part, bar) }
      }
    }
  }

  // Undo goes back to just before this, even if it changed nothing.
  claim if succeeds and marked_song is some(its_song) {
    now = saved_feedback(db, quartet_id, song_id, user.id, part)
    now.earlier == was.marks_to_save(its_song) and now.numbering == its_song.saved_numbering()
  }

  // Undo can't cost the player a mark on any other bar.
  claim if succeeds and marked_song is some(its_song) {
    now = saved_feedback(db, quartet_id, song_id, user.id, part)
    undoes_only(now, its_song, bars.first, bars.last)
  }

  claim changes_only(old db, db, (quartet_id, song_id, user.id, part.name))

  player = access.player(db, user, quartet_id, part)
  song = player.song(db, song_id)
  songs.check_numbering(song, numbering)
  if bars.last > song.details.bar_count {
    fail calls.invalid("This song ends at bar {song.details.bar_count}.")
  }

  earlier = player.feedback(db, song_id, part).marks_to_save(song)
  remark = opinion.map(it => Remark { opinion: it, note: note.trim(), revision: song.revision })
  marks = earlier.replacing_all(song.saved_ranges(bars), remark)
  feedback = Feedback { marks, earlier, numbering: song.saved_numbering() }
  proof following.cut_hides_marks(song, was)
  proof following.cut_hides_marks(song, feedback)
  save(edit db, player, song_id, part, feedback)
}

// Whether the player said this about the bar, and it doesn't show as "Try again".
spec fn still_says(song_chart: Chart, part: Part, bar: Int, said: Remark) -> Bool {
  song_chart.marks[Int(part)].say(bar, said) and not is_outdated(song_chart, part, bar)
}

spec fn has_opinion(song_chart: Chart, part: Part, bar: Int) -> Bool {
  any said: Remark { still_says(song_chart, part, bar, said) }
}

// Gives the repeat that begins at bar `to` the marks that the player has on the selection.
export mutation copy_marks(
  user: User,
  edit db: State,
  quartet_id: Text,
  song_id: Text,
  part: Part,
  selection: Bars,
  to: Int,
  numbering: Int,
  _request: RequestId = 0,
) {
  spec was = saved_feedback(old db, quartet_id, song_id, user.id, part)
  spec marked_song = saved_song(old db, quartet_id, song_id)
  spec repeat_end = to + selection.last - selection.first

  // A player can copy in their own part, by the bars' present numbers, to anywhere else that the
  // repeat fits, if there's something to copy.
  claim every chart_then: Chart {
    if is_saved_chart(old db, quartet_id, song_id, chart_then) {
      succeeds
        == ((old db).quartets.row(quartet_id) is not none
          and plays(old db, quartet_id, user.id, part)
          and songs.is_numbered(old db, quartet_id, song_id, numbering)
          and selection.last <= chart_then.bar_count
          and 1 <= to
          and repeat_end <= chart_then.bar_count
          and to != selection.first
          and (any bar in selection.first..=selection.last { has_opinion(chart_then, part, bar) }))
    }
  }

  // Each bar of the repeat gets what the matching bar had beforehand, as a mark that's made now.
  // If that had nothing to copy, it keeps what it had.
  claim if succeeds and marked_song is some(its_song) {
    now = saved_feedback(db, quartet_id, song_id, user.id, part)
    every chart_then: Chart {
      if is_saved_chart(old db, quartet_id, song_id, chart_then) {
        every bar in to..=repeat_end {
          from = bar - to + selection.first
          every said: Remark {
            if still_says(chart_then, part, from, said) {
              now.says(its_song, bar, Remark { ..said, revision: its_song.revision })
            } else if not has_opinion(chart_then, part, from) {
              now.says(its_song, bar, said) == was.says(its_song, bar, said)
            }
          }
        }
      }
    }
  }

  // Nothing changes outside the repeat, not even past the song's end, and no bar loses its mark.
  claim if succeeds and marked_song is some(its_song) {
    now = saved_feedback(db, quartet_id, song_id, user.id, part)
    every bar: Int {
      every said: Remark {
        if bar < to or bar > repeat_end {
          now.says(its_song, bar, said) == was.says(its_song, bar, said)
        } else if was.says(its_song, bar, said) {
          any later: Remark { now.says(its_song, bar, later) }
        }
      }
    }
  }

  // Nor do the bars of a cut that can be restored change.
  claim if succeeds and marked_song is some(its_song) and its_song.open_cut is some(cut) {
    now = saved_feedback(db, quartet_id, song_id, user.id, part)
    every bar in cut.first..=cut.last {
      every said: Remark {
        now.marks_to_save(its_song).say(bar, said) == was.marks_to_save(its_song).say(bar, said)
      }
    }
  }

  // One Undo goes back to before all of it, even if it changed nothing.
  claim if succeeds and marked_song is some(its_song) {
    now = saved_feedback(db, quartet_id, song_id, user.id, part)
    now.earlier == was.marks_to_save(its_song) and now.numbering == its_song.saved_numbering()
  }

  // Undo can't cost the player a mark outside the repeat.
  claim if succeeds and marked_song is some(its_song) {
    undoes_only(saved_feedback(db, quartet_id, song_id, user.id, part), its_song, to, repeat_end)
  }

  claim if fails { identical(db, old db) }
  claim changes_only(old db, db, (quartet_id, song_id, user.id, part.name))

  player = access.player(db, user, quartet_id, part)
  song = player.song(db, song_id)
  songs.check_numbering(song, numbering)
  repeat = repeat_of(selection, to, song.details.bar_count)
  song_chart = songs.chart_of(db, player, song_id, song)
  prove every other: Chart {
    if is_saved_chart(db, quartet_id, song_id, other) { other == song_chart }
  } by {
    saved.charts_agree(db, quartet_id, song_id, other, song_chart)
  }

  originals = originals_of(song_chart, part, selection)
  feedback = with_copies(player.feedback(db, song_id, part), song, repeat, originals)
  save(edit db, player, song_id, part, feedback)
}

// What there is to copy from each bar of the selection. A mark that's to be tried again is of other
// music, and a copy would make it count again.
fn originals_of(song_chart: Chart, part: Part, selection: Bars) -> List<Remark?> {
  claim succeeds
    == (any bar in selection.first..=selection.last { has_opinion(song_chart, part, bar) })
  claim if succeeds {
    result.size == selection.count()
      and (every bar in selection.first..=selection.last {
        original = result[bar - selection.first]
        (original is not none) == has_opinion(song_chart, part, bar)
          and (every said: Remark {
            (original == said) == still_says(song_chart, part, bar, said)
          })
      })
  }

  originals =
    List.filled_by(selection.count(), i => song_chart.counted_remark(part, selection.first + i))
  if originals.all(original => original is none) {
    fail calls.invalid("There's nothing to copy. The selection is unmarked, or to be tried again.")
  }

  originals
}

// The player's row once the repeat has been marked with these, of which there's one for each bar.
fn with_copies(row: Feedback, song: Song, repeat: Bars, originals: [Remark?]) -> Feedback {
  require row.numbering <= song.saved_numbering()
  require repeat.last <= song.details.bar_count and originals.size == repeat.count()
  claim if row.is_up_to(song) { result.is_up_to(song) }
  claim result.earlier == row.marks_to_save(song) and result.numbering == song.saved_numbering()
  claim every bar: Int {
    every said: Remark {
      result.says(song, bar, said)
        == (if repeat.has(bar) and originals[bar - repeat.first] is some(original) {
          said == Remark { ..original, revision: song.revision }
        } else {
          row.says(song, bar, said)
        })
    }
  }

  claim if song.open_cut is some(cut) {
    every bar in cut.first..=cut.last {
      every said: Remark {
        result.marks_to_save(song).say(bar, said) == row.marks_to_save(song).say(bar, said)
      }
    }
  }

  earlier = row.marks_to_save(song)
  marks = earlier.overlaid(List.filled_by(max_bars, i => {
    bar = try song.current_number(i + 1)
    if not repeat.has(bar) { return none }
    Remark { ..(try originals[bar - repeat.first]), revision: song.revision }
  }))

  copied = Feedback { marks, earlier, numbering: song.saved_numbering() }
  proof following.cut_hides_marks(song, row)
  proof following.cut_hides_marks(song, copied)
  copied
}

// The bars that a copy of the selection covers, if it may begin at `to`.
fn repeat_of(selection: Bars, to: Int, bar_count: Bar) -> Bars {
  if selection.last > bar_count { fail calls.invalid("This song ends at bar {bar_count}.") }
  if not (1 <= to <= bar_count - selection.count() + 1) {
    fail calls.invalid(
      "The repeat has to lie wholly within the song, from bar 1 to bar {bar_count}."
    )
  }

  if to == selection.first {
    fail calls.invalid("The repeat can't begin where the selection does.")
  }

  selection.starting_at(to)
}

export query can_undo(user: User, db: State, quartet_id: Text, song_id: Text) -> Bool {
  viewer = access.viewer(db, user, quartet_id)
  viewer.part is some(part) and viewer.feedback(db, song_id, part).earlier is not none
}

// `seen` is the player's strip, so that they can't take back a change that they haven't seen.
export mutation undo(
  user: User,
  edit db: State,
  quartet_id: Text,
  song_id: Text,
  part: Part,
  seen: Seen<List<Stretch>>,
  _request: RequestId = 0,
) {
  claim if succeeds {
    now = saved_feedback(db, quartet_id, song_id, user.id, part)
    now.marks == saved_feedback(old db, quartet_id, song_id, user.id, part).earlier
      and now.earlier is none
      and now.numbering == saved_feedback(old db, quartet_id, song_id, user.id, part).numbering
  }

  claim changes_only(old db, db, (quartet_id, song_id, user.id, part.name))

  player = access.player(db, user, quartet_id, part)
  seen.check_unchanged(songs.chart_of(db, player, song_id, player.song(db, song_id)).strip(part))
  Feedback { earlier, numbering, .. } = player.feedback(db, song_id, part)
  marks = earlier else fail calls.invalid("There's nothing left to undo.")
  save(edit db, player, song_id, part, Feedback { marks, numbering })
}

fn save(edit db: State, player: Viewer, song_id: Str, part: Part, feedback: Feedback) {
  claim saved_feedback(db, player.quartet_id, song_id, player.user_id, part) == feedback
  claim changes_only(old db, db, (player.quartet_id, song_id, player.user_id, part.name))

  db.feedback.put(
    (player.quartet_id, song_id, player.user_id, part.name),
    Private(player.quartet_id, feedback),
  )
}
