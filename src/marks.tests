import ../share/bars { between }
import ./numbering { change_of }

// Reads a letter for each bar: a for awkward, c for comfortable, i for idle and a dot for none.
pub fn marks_from(letters: Str) -> Marks {
  var marks = Marks {}
  for index, letter in letters.bytes {
    marks = marks.replacing(between(index + 1, index + 1), remark_for(letter))
  }

  marks
}

fn remark_for(letter: u8) -> Remark? {
  Remark { opinion: try Opinion.all.first_where(opinion => opinion.name[0] == letter) }
}

fn letters_of(marks: Marks, bar_count: Int) -> Text {
  List.filled_by(bar_count, i => Text(marks.at(i + 1)?.opinion.name[..1] else ".")).join("")
}

fn after_marking(first: Int, last: Int, letter: u8) -> Text {
  earlier = Marks {}.replacing(between(3, 8), remark_for('a'))
  letters_of(earlier.replacing(between(first, last), remark_for(letter)), 10)
}

expect after_marking(5, 6, 'i') == "..aaiiaa.."
expect after_marking(1, 3, 'c') == "cccaaaaa.."
expect after_marking(8, 10, 'c') == "..aaaaaccc"
expect after_marking(1, 2, 'i') == "iiaaaaaa.."
expect after_marking(3, 8, 'c') == "..cccccc.."
expect after_marking(2, 9, 'i') == ".iiiiiiii."
expect after_marking(4, 4, '.') == "..a.aaaa.."

fn after_changes(changes: [BarChange]) -> Text {
  letters_of(marks_from(".aaacci").renumbered(changes), 10)
}

expect after_changes([change_of(:inserted, 3, 4)]) == ".a..aacci."
expect after_changes([change_of(:cut, 4, 5)]) == ".aaci....."
expect after_changes([change_of(:cut, 4, 5), change_of(:inserted, 4, 5)]) == ".aa..ci..."
expect after_changes([change_of(:cut, 4, 5), change_of(:restored, 4, 5)]) == ".aaacci..."

test "both halves of a split range keep its note" {
  leaps = Remark { opinion: :awkward, note: "Big leaps" }
  marks = Marks {}.replacing(between(1, 999), leaps).replacing(between(2, 998), none)
  expect marks.at(1) == leaps and marks.at(999) == leaps and marks.at(2) is none
}

test "marks that overlap aren't in order" {
  marks = [between(1, 4), between(4, 6)].map(range => Mark {
    bars: range,
    remark: Remark { opinion: :idle },
  })

  expect not is_in_order(marks)
}

type EarlyBar = Int where 1 <= it <= 12

test "ranges agree with writing on each bar in turn" (steps: List<(EarlyBar, EarlyBar, Remark?)>) {
  var marks = Marks {}, model: List<Remark?> = List.filled(14, none)
  for step in steps {
    (one, other, remark) = step
    marks = marks.replacing(between(one, other), remark)
    for bar in min(one, other)..=max(one, other) { model[bar] = remark }
  }

  for bar, remark in model { expect marks.at(bar) == remark }
}
