// The arranger's record of the handovers that they've made. It never changes anyone's marks, but
// the chart sets aside the two players' earlier opinions of those bars.
import calls
import server/backend { User }
import ../share/parts { Part }
import ../share/requests { RequestId }
import ./access
import ./chart { Chart, is_changed_by, is_outdated }
import ./handovers { Handover }
import ./marks { Note }
import ./rewrite { Reversal, Rewrite }
import ./saved { arranges, is_saved_chart, no_mark_is_ahead, saved_song }
import ./songs
import ./state { State }

export mutation pass_on(
  user: User,
  edit db: State,
  quartet_id: Text,
  song_id: Text,
  handover: Handover,
  note: Note,
  numbering: Int,
  _request: RequestId = 0,
) {
  // The arranger can pass on any bars that are still suggested, by their present numbers, and no
  // others.
  claim every chart_then: Chart {
    if is_saved_chart(old db, quartet_id, song_id, chart_then) {
      succeeds
        == (arranges(old db, quartet_id, user.id)
          and songs.is_numbered(old db, quartet_id, song_id, numbering)
          and handovers.is_possible(chart_then, handover))
    }
  }

  // Both players are then asked to try every one of those bars again.
  claim if succeeds and no_mark_is_ahead(old db) {
    every chart_now: Chart {
      if is_saved_chart(db, quartet_id, song_id, chart_now) {
        every bar in handover.bars.first..=handover.bars.last {
          is_outdated(chart_now, handover.giver, bar)
            and is_outdated(chart_now, handover.receiver, bar)
        }
      }
    }
  }

  // It records just this handover, so no other marks are set aside, and no earlier one is
  // forgotten.
  claim if succeeds {
    saved_song(old db, quartet_id, song_id) is some(was)
      and saved_song(db, quartet_id, song_id) is some(now)
      and now.details == was.details
      and now.sections == was.sections
      and now.changes == was.changes
      and now.open_cut == was.open_cut
      and now.reversals == was.reversals
      and now.rewrites
        == was.rewrites + [
          Rewrite {
            revision: now.revision,
            giver: handover.giver,
            receiver: handover.receiver,
            ranges: was.saved_ranges(handover.bars),
            note: note.trim(),
          },
        ]
  }

  claim songs.changes_only(old db, db, (quartet_id, song_id))

  arranger = access.arranger(db, user, quartet_id)
  var song = arranger.song(db, song_id)
  songs.check_numbering(song, numbering)
  song_chart = songs.chart_of(db, arranger, song_id, song)
  if not handovers.is_possible(song_chart, handover) {
    fail calls.invalid(
      "Those bars aren't all in a suggested handover. The marks may have changed, so check the chart."
    )
  }

  song.rewrite(handover.giver, handover.receiver, handover.bars, note.trim())
  songs.save(edit db, arranger, song_id, song)
  proof if no_mark_is_ahead(old db) {
    saved.strip_has_no_mark_ahead(old db, quartet_id, song_id, song_chart, handover.giver)
    saved.strip_has_no_mark_ahead(old db, quartet_id, song_id, song_chart, handover.receiver)
  }

  prove every chart_now: Chart {
    every part: Part {
      if is_saved_chart(db, quartet_id, song_id, chart_now) {
        chart_now.marks[Int(part)] == song_chart.marks[Int(part)]
      }
    }
  }
}

// The earlier opinions count again, wherever they haven't been replaced. Those that were formed of
// the rewritten bars are set aside.
export mutation take_back(
  user: User,
  edit db: State,
  quartet_id: Text,
  song_id: Text,
  revision: Int,
) {
  claim if succeeds {
    saved_song(old db, quartet_id, song_id) is some(was)
      and saved_song(db, quartet_id, song_id) is some(now)
      and now.details == was.details
      and now.sections == was.sections
      and now.changes == was.changes
      and now.open_cut == was.open_cut
      and (every rewrite: Rewrite {
        now.rewrites.has(rewrite) == (was.rewrites.has(rewrite) and rewrite.revision != revision)
      })
  }

  // It's recorded as newer than every mark so far, even a hidden one, and no other is.
  claim if succeeds {
    saved_song(old db, quartet_id, song_id) is some(was)
      and saved_song(db, quartet_id, song_id) is some(now)
      and (every it: Reversal {
        is_this_one = was.rewrites.has(it.rewrite)
          and it.rewrite.revision == revision
          and it.revision == was.revision + 1
        now.reversals.has(it) == (was.reversals.has(it) or is_this_one)
      })
  }

  // On the bars that have changed back, only a mark from before the handover can still count.
  claim if succeeds and no_mark_is_ahead(old db) {
    saved_song(old db, quartet_id, song_id) is some(was)
      and (every chart_now: Chart {
        every rewrite in was.current_rewrites() {
          if rewrite.revision == revision and is_saved_chart(db, quartet_id, song_id, chart_now) {
            counts_no_mark_of(chart_now, rewrite)
          }
        }
      })
  }

  claim songs.changes_only(old db, db, (quartet_id, song_id))

  arranger = access.arranger(db, user, quartet_id)
  var song = arranger.song(db, song_id)
  song.take_back(revision)
  songs.save(edit db, arranger, song_id, song)
}

spec fn counts_no_mark_of(song_chart: Chart, rewrite: Rewrite) -> Bool {
  every part: Part {
    every mark in song_chart.marks[Int(part)].list {
      every bar in mark.bars.first..=mark.bars.last {
        if is_changed_by(rewrite, part, bar) and mark.remark.revision >= rewrite.revision {
          is_outdated(song_chart, part, bar)
        }
      }
    }
  }
}
