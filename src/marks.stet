// One player's opinions of their part in one song.
import ../share/bars { Bar, Bars, cover, max_bars }
import ./numbering { BarChange, number_before, traced }
import ./runs { runs_of }

pub type Opinion = awkward | comfortable | idle

pub type Note = Text where it.char_count() <= 140, "Keep the note to 140 characters."

// What a player said about some bars. `revision` is the one that the song had reached by then.
pub data Remark { opinion: Opinion, note: Note = "", revision: Int = 0 }

pub data Mark { bars: Bars, remark: Remark }

// The marks are in order and never overlap, so a bar has at most one opinion.
pub data Marks { list: List<Mark> = [] } where is_in_order(list)

fn is_in_order(list: [Mark]) -> Bool {
  claim result == (every i in 0..list.size {
    every j in i + 1..list.size { list[i].bars.last < list[j].bars.first }
  })

  for i in 1..list.size {
    if list[i - 1].bars.last >= list[i].bars.first { return false }
  }

  true
}

// Whether the player has marked a range that includes `bar` with this remark.
pub spec fn Marks.say(self, bar: Int, remark: Remark) -> Bool {
  any mark in @list {
    mark.bars.first <= bar <= mark.bars.last and mark.remark == remark
  }
}

pub fn Marks.at(self, bar: Int) -> Remark? {
  claim every remark: Remark { (result == remark) == @say(bar, remark) }

  @list.first_where(mark => mark.bars.has(bar))?.remark
}

pub fn Marks.is_up_to(self, revision: Int) -> Bool {
  claim result == (every mark in @list { mark.remark.revision <= revision })

  @list.all(mark => mark.remark.revision <= revision)
}

// Gives `bars` a new remark, or leaves them unmarked if that's none.
pub fn Marks.replacing(self, bars: Bars, remark: Remark?) -> Marks {
  claim never panics

  // The new range replaces the earlier opinion on just the bars that it covers.
  claim every bar: Int {
    every said: Remark {
      result.say(bar, said)
        == (if bars.first <= bar <= bars.last { remark == said } else { @say(bar, said) })
    }
  }

  var list = @list.filter_map(mark => mark.before(bars))
  if remark is some(new_remark) { list.push(Mark { bars, remark: new_remark }) }
  list.append(@list.filter_map(mark => mark.after(bars)))
  Marks { list }
}

// The same for several ranges.
pub fn Marks.replacing_all(self, ranges: [Bars], remark: Remark?) -> Marks {
  claim every bar: Int {
    every said: Remark {
      result.say(bar, said) == (if cover(ranges, bar) { remark == said } else { @say(bar, said) })
    }
  }

  claim every mark in result.list {
    mark.remark == remark or any earlier in @list { earlier.remark == mark.remark }
  } by {
    prove result.say(mark.bars.first, mark.remark)
  }

  var marks = self
  for at, range in ranges {
    invariant every bar: Int {
      every said: Remark {
        marks.say(bar, said)
          == (if cover(ranges[..at], bar) { remark == said } else { @say(bar, said) })
      }
    }

    marks = marks.replacing(range, remark)
  }

  marks
}

// `remarks` has an item for each bar, starting with bar 1. A bar with none keeps what it had.
pub fn Marks.overlaid(self, remarks: [Remark?]) -> Marks {
  require remarks.size == max_bars
  claim every bar: Bar {
    every said: Remark {
      result.say(bar, said)
        == (if remarks[bar - 1] is some(remark) { remark == said } else { @say(bar, said) })
    }
  }

  claim every mark in result.list {
    remarks[mark.bars.first - 1] == mark.remark
      or any earlier in @list { earlier.remark == mark.remark }
  } by {
    prove result.say(mark.bars.first, mark.remark)
  }

  from_remarks(List.filled_by(max_bars, i => if remarks[i] is none {
    @at(i + 1)
  } else {
    remarks[i]
  }))
}

// The marks, on the numbers that their music has after these changes.
pub fn Marks.renumbered(self, changes: [BarChange]) -> Marks {
  claim never panics
  claim terminates
  claim every bar: Bar {
    every said: Remark {
      result.say(bar, said) == (traced(changes, bar) is some(was) and @say(was, said))
    }
  }

  claim every mark in result.list {
    any earlier in @list { earlier.remark == mark.remark }
  } by {
    prove result.say(mark.bars.first, mark.remark)
  }

  if changes.is_empty() or @list.is_empty() { return self }

  // This goes by bars, since moving each mark at each change is slow after many changes.
  from_remarks(List.filled_by(max_bars, i => @at(try number_before(changes, i + 1))))
}

// `remarks` has an item for each bar, starting with bar 1.
fn from_remarks(remarks: [Remark?]) -> Marks {
  require remarks.size <= max_bars
  claim never panics
  claim every bar: Int {
    every said: Remark {
      result.say(bar, said) == (1 <= bar <= remarks.size and remarks[bar - 1] == said)
    }
  }

  runs = runs_of(remarks)
  marked = runs.filter(run => run.value is not none)
  prove every i in 0..marked.size {
    every j in i + 1..marked.size { marked[i].bars.last < marked[j].bars.first }
  }

  Marks {
    list: marked.map(run => Mark { bars: run.bars, remark: run.value else panic("it's marked") }),
  }
}

// The piece of this mark that comes before `bars`, if there is one.
fn Mark.before(self, bars: Bars) -> Mark? {
  if @bars.first >= bars.first { return none }
  Mark { ..self, bars: Bars { first: @bars.first, last: min(@bars.last, bars.first - 1) } }
}

// The piece of this mark that comes after `bars`, if there is one.
fn Mark.after(self, bars: Bars) -> Mark? {
  if @bars.last <= bars.last { return none }
  Mark { ..self, bars: Bars { first: max(@bars.first, bars.last + 1), last: @bars.last } }
}
