import ./chart { chart_from }

pub fn describe(handover: Handover) -> Text {
  Handover { giver, receiver, bars } = handover
  "{bars.first}-{bars.last} {giver.short_title} to {receiver.short_title}"
}

fn suggested(lines: [Str]) -> List<Text> { suggest(chart_from(lines)).map(describe) }

// Only the overlap is suggested, and a comfortable or an unmarked bar ends a stretch.
expect suggested(["aaaaaa..", "", "...iiiii", ""]) == ["4-6 Vn I to Va"]

expect suggested(["aacaaaaa", "", "iiiiii.i", ""])
  == ["4-6 Vn I to Va", "1-2 Vn I to Va", "8-8 Vn I to Va"]

// Ranges that only touch have no bar in common.
expect suggested(["aaaa....", "....iiii", "cccccccc", ""]) == []

// Ties go by the first bar, and then in score order.
expect suggested(["..ii", "..ii", "ii..", "aaaa"])
  == ["1-2 Vc to Va", "3-4 Vc to Vn I", "3-4 Vc to Vn II"]

expect suggested(["a", "i", "i", "a"])
  == ["1-1 Vn I to Vn II", "1-1 Vn I to Va", "1-1 Vc to Vn II", "1-1 Vc to Va"]

// Marks past the end of a song that has been shortened don't count.
expect suggested(["iii", "", "", ".aaaaa"]) == ["2-3 Vc to Vn I"]

type Letter = a | i | c

// Tries every range of bars for every pair of parts, from the longest down.
pub fn by_brute_force(lines: [Str]) -> List<Text> {
  var found = List<Text>()
  size = lines[0].size
  for length in reverse 1..=size {
    for start in 0..=size - length {
      for giver in Part.all {
        for receiver in Part.all {
          fits = List.filled_by(
            size,
            i => lines[Int(giver)][i] == 'a' and lines[Int(receiver)][i] == 'i',
          )
          end = start + length
          if fits[start..end].has(false) { continue }
          if (start > 0 and fits[start - 1]) or (end < size and fits[end]) { continue }
          found.push("{start + 1}-{end} {giver.short_title} to {receiver.short_title}")
        }
      }
    }
  }

  found
}

test "suggestions agree with trying every range" (letters: [[Letter?; 10]; 4]) {
  lines = letters.map(line => line.map(letter => Text(letter?.name else ".")).join(""))
  borrowed = lines.map(line => line[..])
  expect suggested(borrowed) == by_brute_force(borrowed)
}
