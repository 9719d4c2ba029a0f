// The four players' opinions of one song, lined up bar by bar.
import ../share/bars { Bar, Bars }
import ../share/parts { Part }
import ../share/shades { Shade }
import ./marks { Marks, Opinion, Remark }
import ./rewrite { Reversal, Rewrite }
import ./runs { runs_of }

// `marks` has those of whoever plays each part, in score order.
pub data Chart {
  bar_count: Bar,
  marks: List<Marks>,
  rewrites: List<Rewrite> = [],
  reversals: List<Reversal> = [],
} where marks.size == 4

// This reads the saved ranges directly, so that the claims don't rest on how the chart is shaded.
pub spec fn has_marked(chart: Chart, part: Part, bar: Int, opinion: Opinion) -> Bool {
  any mark in chart.marks[Int(part)].list {
    mark.bars.first <= bar <= mark.bars.last and mark.remark.opinion == opinion
  }
}

pub spec fn is_changed_by(rewrite: Rewrite, part: Part, bar: Int) -> Bool {
  (any range in rewrite.ranges { range.first <= bar <= range.last })
    and (rewrite.giver == part or rewrite.receiver == part)
}

// Whether the part's mark on this bar is older than a rewrite of it, or was made of a rewrite that
// has since been taken back.
pub spec fn is_outdated(chart: Chart, part: Part, bar: Int) -> Bool {
  any mark in chart.marks[Int(part)].list {
    made_at = mark.remark.revision
    is_rewritten = any rewrite in chart.rewrites {
      is_changed_by(rewrite, part, bar) and rewrite.revision > made_at
    }

    is_taken_back = any it in chart.reversals {
      is_changed_by(it.rewrite, part, bar) and it.rewrite.revision <= made_at < it.revision
    }

    mark.bars.first <= bar <= mark.bars.last and (is_rewritten or is_taken_back)
  }
}

pub fn Chart.marks_of(self, part: Part) -> read Marks { @marks[Int(part)] }

pub fn Chart.shade(self, part: Part, bar: Int) -> Shade {
  remark = @marks_of(part).at(bar) else return :unmarked
  if @rewrites.any(rewrite => outdates(rewrite, part, bar, remark)) { return :try_again }
  if @reversals.any(reversal => sets_aside(reversal, part, bar, remark)) { return :try_again }
  match remark.opinion {
    :awkward => :awkward
    :comfortable => :comfortable
    :idle => :idle
  }
}

// What the player said about the bar, unless that shows as "Try again".
pub fn Chart.counted_remark(self, part: Part, bar: Int) -> Remark? {
  claim every said: Remark {
    (result == said) == (@marks[Int(part)].say(bar, said) and not is_outdated(self, part, bar))
  }

  if @shade(part, bar) is :try_again { none } else { @marks_of(part).at(bar) }
}

// Neighboring bars of one part that look the same.
pub data Stretch { bars: Bars, shade: Shade, note: Text }

// Whether these are the shade and the note that the part's marks call for on this bar.
spec fn is_true_of(chart: Chart, part: Part, bar: Int, shade: Shade, note: Str) -> Bool {
  marks = chart.marks[Int(part)].list
  opinion: Opinion = match shade {
    :unmarked => return note == ""
      and every mark in marks { bar < mark.bars.first or mark.bars.last < bar }
    :try_again => return note == "" and is_outdated(chart, part, bar)
    :awkward => :awkward
    :comfortable => :comfortable
    :idle => :idle
  }

  not is_outdated(chart, part, bar)
    and (any mark in marks {
      mark.bars.first <= bar <= mark.bars.last
        and mark.remark.opinion == opinion
        and mark.remark.note == note
    })
}

// The stretches go from the song's first bar to its last with no gap or overlap, each is true of
// all its bars, and no two neighbors look the same.
pub spec fn is_strip_of(chart: Chart, part: Part, strip: [Stretch]) -> Bool {
  strip.size > 0
    and strip[0].bars.first == 1
    and strip[strip.size - 1].bars.last == chart.bar_count
    and (every i in 1..strip.size {
      strip[i].bars.first == strip[i - 1].bars.last + 1
        and (strip[i].shade != strip[i - 1].shade or strip[i].note != strip[i - 1].note)
    })
    and (every stretch in strip {
      every bar in stretch.bars.first..=stretch.bars.last {
        is_true_of(chart, part, bar, stretch.shade, stretch.note)
      }
    })
}

// One part's strip of the chart, from the song's first bar to its last.
pub fn Chart.strip(self, part: Part) -> List<Stretch> {
  claim never panics
  claim is_strip_of(self, part, result)

  looks = List.filled_by(@bar_count, i => @look(part, i + 1))
  runs_of(looks).map(run => Stretch { bars: run.bars, shade: run.value.0, note: run.value.1 })
}

// A note about music that has changed isn't shown.
fn Chart.look(self, part: Part, bar: Int) -> (Shade, Text) {
  claim is_true_of(self, part, bar, result.0, result.1)

  shade = @shade(part, bar)
  (shade, if shade is :try_again { "" } else { @marks_of(part).at(bar)?.note else "" })
}

// Whether the player said this about the bar before the rewrite changed it.
fn outdates(rewrite: Rewrite, part: Part, bar: Int, remark: Remark) -> Bool {
  remark.revision < rewrite.revision and rewrite.covers(part, bar)
}

// Whether the player said this about the rewritten bar, before that was taken back.
fn sets_aside(reversal: Reversal, part: Part, bar: Int, remark: Remark) -> Bool {
  reversal.rewrite.revision <= remark.revision < reversal.revision
    and reversal.rewrite.covers(part, bar)
}

// Whether the rewrite changed this bar of the part after it was marked.
spec fn awaits_trial(chart: Chart, rewrite: Rewrite, part: Part, bar: Int) -> Bool {
  is_changed_by(rewrite, part, bar)
    and bar <= chart.bar_count
    and (any mark in chart.marks[Int(part)].list {
      mark.bars.first <= bar <= mark.bars.last and mark.remark.revision < rewrite.revision
    })
}

// The parts that still have marks from before this rewrite on its bars.
pub fn Chart.yet_to_try(self, rewrite: Rewrite) -> List<Part> {
  claim every part: Part {
    result.has(part) == (any bar: Int { awaits_trial(self, rewrite, part, bar) })
  }

  Part.all.filter(part => @is_yet_to_try(rewrite, part))
}

fn Chart.is_yet_to_try(self, rewrite: Rewrite, part: Part) -> Bool {
  claim result == (any bar: Int { awaits_trial(self, rewrite, part, bar) })

  // This goes by ranges, since looking up each bar of each rewrite is slow in a long song.
  if part != rewrite.giver and part != rewrite.receiver { return false }
  for mark in @marks_of(part).list {
    if mark.remark.revision >= rewrite.revision { continue }
    for range in rewrite.ranges {
      if mark.bars.overlap(range) is some(shared) and shared.first <= @bar_count {
        prove awaits_trial(self, rewrite, part, shared.first)
        return true
      }
    }
  }

  false
}
