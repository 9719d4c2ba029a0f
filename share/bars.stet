// Bar numbers, and ranges of them.

pub const max_bars = 999

// The refusal of something that was chosen before the bars were renumbered.
pub const renumbered_code = "renumbered"
pub const renumbered_message = "The bars have been renumbered, so check the chart and start again."

pub type Bar = Int where 1 <= it <= max_bars, "Enter a number from 1 to 999."

// A range that includes both of its ends, as a musician's does.
pub data Bars { first: Bar, last: Bar }
  where first <= last, "The last bar can't come before the first."

// The range that has these two ends, in either order.
pub fn between(one: Bar, other: Bar) -> Bars {
  Bars { first: min(one, other), last: max(one, other) }
}

pub fn Bars.count(self) -> Int { @last - @first + 1 }

pub fn Bars.has(self, bar: Int) -> Bool { @first <= bar <= @last }

// A range of the same length.
pub fn Bars.starting_at(self, first: Int) -> Bars { Bars { first, last: first + @count() - 1 } }

// The bars that are in both ranges, if there are any.
pub fn Bars.overlap(self, other: Bars) -> Bars? {
  (first, last) = (max(@first, other.first), min(@last, other.last))
  if first <= last { Bars { first, last } } else { none }
}

pub fn Bars.numbers(self) -> Text {
  if @first == @last { "{@first}" } else { "{@first}–{@last}" }
}

pub fn Bars.label(self) -> Text {
  if @first == @last { "Bar {@numbers()}" } else { "Bars {@numbers()}" }
}

// Whether any of the ranges has this bar.
pub fn cover(ranges: [Bars], bar: Int) -> Bool { ranges.any(range => range.has(bar)) }

pub fn label_all(ranges: [Bars]) -> Text {
  if ranges is [only] { return only.label() }
  [.., last] = ranges else return "No bars"
  "Bars {ranges[..ranges.size - 1].map(range => range.numbers()).join(", ")} and {last.numbers()}"
}

expect label_all([between(4, 4)]) == "Bar 4"
expect label_all([between(1, 1), between(5, 8), between(11, 14)]) == "Bars 1, 5–8 and 11–14"
expect between(16, 9).label() == "Bars 9–16" and between(16, 9).count() == 8
expect between(4, 4).label() == "Bar 4" and between(4, 4).count() == 1
expect between(1, 8).overlap(between(8, 12)) == between(8, 8)
expect between(1, 8).overlap(between(9, 12)) is none
