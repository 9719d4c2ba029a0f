// The bars that a player has chosen to mark. They drag across their strip, press the range's two
// ends in turn, or type its numbers.
import ../../share/bars { Bar, Bars }

pub helper bar_selection(bar_count: Int, numbering: Int) {
  // These are what's in the fields, which may not be a range yet.
  pub var first_text = ""
  pub var last_text = ""

  // The end that was pressed first, while the other is awaited.
  pub var anchor: Bar? = none
  var drag_start: Bar? = none
  var chosen_in = numbering

  pub live range = read_range(@first_text, @last_text, bar_count)
  pub live is_empty = @first_text.is_blank() and @last_text.is_blank()

  // The button may be let go anywhere, even outside the chart.
  task end_drag {
    run while @drag_start is not none

    await Window.wait_for(["pointerup", "pointercancel", "blur"])
    @drag_start = none
  }

  // After a renumbering, the same numbers would be other music.
  task forget_old_numbers {
    restart on numbering

    if numbering == @chosen_in { return }
    clear()
    (@drag_start, @chosen_in) = (none, numbering)
  }

  pub fn enter(first: Text, last: Text) { (@first_text, @last_text, @anchor) = (first, last, none) }

  pub fn select(chosen: Bars) { enter("{chosen.first}", "{chosen.last}") }

  pub fn clear() { enter("", "") }

  pub fn press(bar: Bar) {
    is_first_end = @anchor is none
    select(bars.between(@anchor else bar, bar))
    if is_first_end { @anchor = bar }
  }

  pub fn begin_drag(bar: Bar) { @drag_start = bar }

  pub fn drag_to(bar: Bar) {
    if @drag_start is some(start) { select(bars.between(start, bar)) }
  }
}

// With no last bar, the range is just the first.
fn read_range(first_text: Str, last_text: Str, bar_count: Int) -> Bars? {
  first = try Bar.of(try first_text.trim().to_int())
  last = if last_text.is_blank() { first } else { try Bar.of(try last_text.trim().to_int()) }
  if first <= last <= bar_count { Bars { first, last } } else { none }
}

expect read_range("9", " 16 ", 16) == bars.between(9, 16)
expect read_range("9", "", 16) == bars.between(9, 9)
expect read_range("9", each("8", "17", "x"), 16) is none
expect read_range(each("", "0"), "4", 16) is none
