import ../share/bars { between }
import ./marks { Remark, marks_from }

// Reads a line of letters for each part, as `marks_from` does.
pub fn chart_from(lines: [Str]) -> Chart {
  Chart { bar_count: lines[0].size, marks: lines.map(line => marks_from(line)) }
}

fn describe(strip: [Stretch]) -> List<Text> {
  strip.map(it => "{it.bars.first}-{it.bars.last} {it.shade.name}")
}

test "a strip joins neighbors that agree, and shows the gaps" {
  chart = chart_from(["aaa..cci", "", "", ""])
  expect describe(chart.strip(:first_violin))
    == ["1-3 awkward", "4-5 unmarked", "6-7 comfortable", "8-8 idle"]
  expect describe(chart.strip(:cello)) == ["1-8 unmarked"]
}

test "a strip ends where the song does" {
  chart = Chart { ..chart_from(["ccaaaaii", "", "", ""]), bar_count: 4 }
  expect describe(chart.strip(:first_violin)) == ["1-2 comfortable", "3-4 awkward"]
}

test "a rewrite of several ranges sets aside each, and waits while any is untried" {
  ranges: List<Bars> = [between(2, 3), between(6, 6)]
  rewrite = Rewrite { revision: 1, giver: :first_violin, receiver: :viola, ranges, note: "" }
  chart = Chart { ..chart_from(["aaaaaaa", "", "i..ii.i", "iiiiiii"]), rewrites: [rewrite] }
  expect describe(chart.strip(:first_violin))
    == ["1-1 awkward", "2-3 try_again", "4-5 awkward", "6-6 try_again", "7-7 awkward"]
  expect chart.yet_to_try(rewrite) == [Part.first_violin]
  expect chart_from([".....a", "", ".i", ""]).yet_to_try(rewrite) == [Part.first_violin, Part.viola]
}

test "a note stays with its own bars" {
  var chart = chart_from(["aaaa", "", "", ""])
  leaps = Remark { opinion: :awkward, note: "Leaps" }
  chart.marks[0] = chart.marks[0].replacing(between(3, 4), leaps)
  expect chart.strip(:first_violin).map(it => (it.bars.first, it.note)) == [(1, ""), (3, "Leaps")]
}
