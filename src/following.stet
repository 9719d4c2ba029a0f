// What it means for feedback to follow its music, in the words that claims use. None of this runs.
import ../share/bars { Bar, Bars, cover, max_bars }
import ../share/parts { Part }
import ./chart { Chart, is_outdated }
import ./feedback { Feedback }
import ./marks { Remark }
import ./numbering { BarChange, traced }
import ./rewrite { Rewrite }
import ./song { Song }

// Whether the bar that was `from` is now `to`, for any marks that could have been saved, such as a
// former player's or those that Undo would bring back, and for each handover and Take back.
pub spec fn has_moved(was: Song, from: Int, now: Song, to: Int) -> Bool {
  (rewrites, new_rewrites) = (was.current_rewrites(), now.current_rewrites())
  (reversals, new_reversals) = (was.current_reversals(), now.current_reversals())
  (every row: Feedback {
    every said: Remark {
      if row.numbering <= was.saved_numbering() {
        row.says(now, to, said) == row.says(was, from, said)
      }
    }
  })
    and new_rewrites.size == rewrites.size
    and (every i in 0..rewrites.size { follows(rewrites[i], from, new_rewrites[i], to) })
    and new_reversals.size == reversals.size
    and (every i in 0..reversals.size {
      new_reversals[i].revision == reversals[i].revision
        and follows(reversals[i].rewrite, from, new_reversals[i].rewrite, to)
    })
}

spec fn follows(was: Rewrite, from: Int, now: Rewrite, to: Int) -> Bool {
  is_same_handover(was, now) and cover(now.ranges, to) == cover(was.ranges, from)
}

spec fn is_same_handover(was: Rewrite, now: Rewrite) -> Bool {
  now.revision == was.revision
    and now.giver == was.giver
    and now.receiver == was.receiver
    and now.note == was.note
}

// Whether nobody has an opinion of this bar, and it's in no handover or Take back.
pub spec fn is_blank(was: Song, now: Song, bar: Int) -> Bool {
  (every row: Feedback {
    every said: Remark {
      if row.numbering <= was.saved_numbering() { not row.says(now, bar, said) }
    }
  })
    and (every it in now.current_rewrites() { not cover(it.ranges, bar) })
    and (every it in now.current_reversals() { not cover(it.rewrite.ranges, bar) })
}

// Whether the earlier bars have stayed, and the later ones have moved up to make room for these.
pub spec fn has_made_room(was: Song, now: Song, added: Bars) -> Bool {
  count = added.last - added.first + 1
  now.details.bar_count == was.details.bar_count + count
    and (every bar in 1..added.first { has_moved(was, bar, now, bar) })
    and (every bar in added.last + 1..=max_bars { has_moved(was, bar - count, now, bar) })
}

// Whether the earlier bars have stayed, and the later ones have moved down into the gap.
pub spec fn has_closed_up(was: Song, now: Song, cut: Bars) -> Bool {
  count = cut.last - cut.first + 1
  now.details.bar_count == was.details.bar_count - count
    and (every bar in 1..cut.first { has_moved(was, bar, now, bar) })
    and (every bar in cut.first..=max_bars - count { has_moved(was, bar + count, now, bar) })
    and (every bar in max_bars - count + 1..=max_bars { is_blank(was, now, bar) })
}

// Whether each bar has just the marks, the handovers and the Take backs that were being kept for
// it.
pub spec fn has_brought_back(was: Song, now: Song) -> Bool {
  now.current_rewrites() == was.rewrites
    and now.current_reversals() == was.reversals
    and (every row: Feedback {
      every bar: Bar {
        every said: Remark {
          if row.numbering <= was.saved_numbering() {
            row.says(now, bar, said) == row.marks_to_save(was).say(bar, said)
          }
        }
      }
    })
}

// A bar that has moved shows as "Try again" just when it did before.
pub proof fn keeps_try_again(
  was: Song,
  then: Chart,
  from: Int,
  now: Song,
  chart_now: Chart,
  to: Int,
  part: Part,
  row: Feedback,
) {
  require has_moved(was, from, now, to) and row.numbering <= was.saved_numbering()
  require shows(then, was, part, row) and shows(chart_now, now, part, row)
  claim is_outdated(chart_now, part, to) == is_outdated(then, part, from)

  prove every said: Remark {
    chart_now.marks[Int(part)].say(to, said) == then.marks[Int(part)].say(from, said)
  }
}

spec fn shows(song_chart: Chart, song: Song, part: Part, row: Feedback) -> Bool {
  row.numbering <= song.saved_numbering()
    and song_chart.marks[Int(part)] == row.current_marks(song)
    and song_chart.rewrites == song.current_rewrites()
    and song_chart.reversals == song.current_reversals()
}

// ## Lemmas

// Whether it's the same handover, with just the bars that it had before the change.
pub spec fn is_rewrite_after(was: Rewrite, now: Rewrite, change: BarChange) -> Bool {
  is_same_handover(was, now)
    and (every bar: Bar {
      cover(now.ranges, bar)
        == (change.former_number(bar) is some(from) and cover(was.ranges, from))
    })
}

pub spec fn has_rewrites_after(was: Song, now: Song, change: BarChange) -> Bool {
  (rewrites, new_rewrites) = (was.current_rewrites(), now.current_rewrites())
  (reversals, new_reversals) = (was.current_reversals(), now.current_reversals())
  new_rewrites.size == rewrites.size
    and (every i in 0..rewrites.size { is_rewrite_after(rewrites[i], new_rewrites[i], change) })
    and new_reversals.size == reversals.size
    and (every i in 0..reversals.size {
      new_reversals[i].revision == reversals[i].revision
        and is_rewrite_after(reversals[i].rewrite, new_reversals[i].rewrite, change)
    })
}

proof fn traces_one_more(earlier: [BarChange], later: [BarChange], change: BarChange, bar: Bar) {
  require later == earlier + [change] and change.kind is not :restored
  claim if change.former_number(bar) is some(from) {
    traced(later, bar) == traced(earlier, from)
  } else {
    traced(later, bar) is none
  }

  prove later[..later.size - 1] == earlier
}

// Whether what a player is shown is what would be saved, without the bars of an open cut.
pub spec fn hides_just_the_cut(song: Song, row: Feedback) -> Bool {
  every bar: Bar { traces_as_saved(song, row, bar) }
}

spec fn traces_as_saved(song: Song, row: Feedback, bar: Bar) -> Bool {
  if row.numbering <= song.saved_numbering() {
    to_save = song.changes[row.numbering..song.saved_numbering()]
    if song.saved_number(bar) is some(saved) {
      traced(song.changes[row.numbering..], bar) == traced(to_save, saved)
    } else {
      traced(song.changes[row.numbering..], bar) is none
    }
  }
}

pub proof fn cut_hides_marks(song: Song, row: Feedback) {
  claim hides_just_the_cut(song, row)

  prove every bar: Bar { traces_as_saved(song, row, bar) } by {
    if row.numbering <= song.saved_numbering() and song.open_cut is some(bars) {
      earlier = song.changes[row.numbering..song.saved_numbering()]
      traces_one_more(earlier, song.changes[row.numbering..], BarChange { kind: :cut, bars }, bar)
    }
  }
}

proof fn bar_follows(was: Song, now: Song, change: BarChange, bar: Bar) {
  require now.changes == was.changes + [change] and change.kind is not :restored
  require has_rewrites_after(was, now, change)
  claim if change.former_number(bar) is some(from) {
    has_moved(was, from, now, bar)
  } else {
    is_blank(was, now, bar)
  }

  prove every since in 0..=was.changes.size {
    if change.former_number(bar) is some(from) {
      traced(now.changes[since..], bar) == traced(was.changes[since..], from)
    } else {
      traced(now.changes[since..], bar) is none
    }
  } by {
    traces_one_more(was.changes[since..], now.changes[since..], change, bar)
  }
}

pub proof fn insertion_makes_room(was: Song, now: Song, change: BarChange) {
  require now.changes == was.changes + [change] and change.kind is :inserted | :inserted_at_end
  require has_rewrites_after(was, now, change)
  require now.details.bar_count == was.details.bar_count + change.bars.count()
  claim has_made_room(was, now, change.bars)
  claim every bar in change.bars.first..=change.bars.last { is_blank(was, now, bar) } by {
    bar_follows(was, now, change, bar)
  }

  prove every bar in 1..change.bars.first { has_moved(was, bar, now, bar) } by {
    bar_follows(was, now, change, bar)
  }

  prove every bar in change.bars.last + 1..=max_bars {
    has_moved(was, bar - change.bars.count(), now, bar)
  } by {
    bar_follows(was, now, change, bar)
  }
}

pub proof fn cut_closes_up(was: Song, now: Song, bars: Bars) {
  require now.changes == was.changes + [BarChange { kind: :cut, bars }]
  require has_rewrites_after(was, now, BarChange { kind: :cut, bars })
  require now.details.bar_count == was.details.bar_count - bars.count()
  claim has_closed_up(was, now, bars)

  (change, count) = (BarChange { kind: :cut, bars }, bars.count())
  prove every bar in 1..bars.first { has_moved(was, bar, now, bar) } by {
    bar_follows(was, now, change, bar)
  }

  prove every bar in bars.first..=max_bars - count { has_moved(was, bar + count, now, bar) } by {
    bar_follows(was, now, change, bar)
  }

  prove every bar in max_bars - count + 1..=max_bars { is_blank(was, now, bar) } by {
    bar_follows(was, now, change, bar)
  }
}

proof fn bar_returns(was: Song, now: Song, bars: Bars, from: Bar, to: Bar) {
  require was.open_cut == bars
    and now.changes == was.changes + [BarChange { kind: :restored, bars }]
  require has_rewrites_after(now, was, BarChange { kind: :cut, bars })
  require was.saved_number(from) == to
  claim has_moved(was, from, now, to)

  prove every since in 0..=was.saved_numbering() {
    traced(now.changes[since..], to) == traced(was.changes[since..], from)
  } by {
    earlier = was.changes[since..was.saved_numbering()]
    traces_one_more(earlier, was.changes[since..], BarChange { kind: :cut, bars }, from)
    prove now.changes[since..][..earlier.size] == earlier
  }
}

pub proof fn restore_makes_room(was: Song, now: Song, bars: Bars) {
  require was.open_cut == bars
    and now.changes == was.changes + [BarChange { kind: :restored, bars }]
  require has_rewrites_after(now, was, BarChange { kind: :cut, bars })
  require now.details.bar_count == was.details.bar_count + bars.count()
  require now.current_rewrites() == was.rewrites and now.current_reversals() == was.reversals
  claim has_made_room(was, now, bars)
  claim has_brought_back(was, now)

  prove every since in 0..=was.saved_numbering() {
    every bar: Bar {
      traced(now.changes[since..], bar) == traced(was.changes[since..was.saved_numbering()], bar)
    }
  } by {
    earlier = was.changes[since..was.saved_numbering()]
    prove now.changes[since..][..earlier.size] == earlier
  }

  prove every bar in 1..bars.first { has_moved(was, bar, now, bar) } by {
    bar_returns(was, now, bars, bar, bar)
  }

  prove every bar in bars.last + 1..=max_bars { has_moved(was, bar - bars.count(), now, bar) } by {
    bar_returns(was, now, bars, bar - bars.count(), bar)
  }
}

pub proof fn restore_cancels_cut(was: Song, now: Song, bar: Bar) {
  require now.changes.size == was.changes.size + 2
    and now.changes[..was.changes.size] == was.changes
  require now.changes[was.changes.size + 1].kind is :restored
  require now.current_rewrites() == was.current_rewrites()
  require now.current_reversals() == was.current_reversals()
  claim has_moved(was, bar, now, bar)

  prove every since in 0..=was.changes.size {
    traced(now.changes[since..], bar) == traced(was.changes[since..], bar)
  } by {
    prove now.changes[since..][..was.changes.size - since] == was.changes[since..]
  }
}
