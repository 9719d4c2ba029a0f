// How an insertion, a cut or a Restore gives a song's bars new numbers.
import ../share/bars { Bar, Bars, cover, max_bars }

pub type ChangeKind = inserted | inserted_at_end | cut | restored

// `bars` are the ones that came or went, in the numbers of that time.
pub data BarChange { kind: ChangeKind, bars: Bars }

pub fn cut_of(bars: Bars) -> BarChange { BarChange { kind: :cut, bars } }

pub fn restore_of(bars: Bars) -> BarChange { BarChange { kind: :restored, bars } }

// The number that a bar had just before the change. A bar that the change brought had none, and
// nor had one that it pulled in from beyond the last possible bar.
pub fn BarChange.former_number(self, bar: Bar) -> Bar? {
  if bar < @bars.first { return bar }
  if @kind is :cut { return Bar.of(bar + @bars.count()) }
  if bar > @bars.last { Bar.of(bar - @bars.count()) } else { none }
}

// The number that a bar had before all of these changes. A Restore always comes straight after its
// cut, and the two cancel out.
pub spec fn traced(changes: [BarChange], bar: Bar) -> Bar? {
  latest = changes.last() else return bar
  if latest.kind is :restored and changes.size > 1 {
    return traced(changes[..changes.size - 2], bar)
  }

  traced(changes[..changes.size - 1], try latest.former_number(bar))
}

pub fn number_before(changes: [BarChange], bar: Bar) -> Bar? {
  claim never panics
  claim terminates
  claim result == traced(changes, bar)

  var number = bar, left = changes.size
  while left > 0 {
    invariant 0 <= left <= changes.size and traced(changes[..left], number) == traced(changes, bar)

    if changes[left - 1].kind is :restored and left > 1 {
      left -= 2
    } else {
      number = try changes[left - 1].former_number(number)
      left -= 1
    }
  }

  number
}

// Where the music of these ranges is after the change. Ranges that it brings together are joined.
pub fn BarChange.move(self, ranges: [Bars]) -> List<Bars> {
  claim never panics
  claim every bar: Bar {
    cover(result, bar) == (@former_number(bar) is some(was) and cover(ranges, was))
  }

  var moved = List<Bars>()
  for range in ranges {
    if @piece_before(range) is some(piece) { add_range(edit moved, piece) }
    if @piece_after(range) is some(piece) { add_range(edit moved, piece) }
  }

  moved
}

// The piece of the range that comes before the change, and so keeps its numbers.
fn BarChange.piece_before(self, range: Bars) -> Bars? {
  if range.first >= @bars.first { return none }
  Bars { first: range.first, last: min(range.last, @bars.first - 1) }
}

// The piece that comes after it, in its new numbers. What's pushed past the last possible bar is
// dropped.
fn BarChange.piece_after(self, range: Bars) -> Bars? {
  (start, shift) = if @kind is :cut {
    (@bars.last + 1, -@bars.count())
  } else {
    (@bars.first, @bars.count())
  }

  (first, last) = (max(range.first, start) + shift, min(range.last + shift, max_bars))
  if first <= last { Bars { first, last } } else { none }
}

fn add_range(edit ranges: List<Bars>, range: Bars) {
  if ranges.last() is some(previous) and previous.last + 1 == range.first {
    ranges[ranges.size - 1] = Bars { first: previous.first, last: range.last }
  } else {
    ranges.push(range)
  }
}
