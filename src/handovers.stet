// Finds the stretches where the arranger could pass material from a struggling player to an idle
// one.
import ../share/bars { Bars }
import ../share/parts { Part }
import ./chart { Chart, has_marked, is_outdated }
import ./runs { runs_of }

// A suggestion. Once it has been passed on, it's saved as a `Rewrite`.
pub data Handover { giver: Part, receiver: Part, bars: Bars }

spec fn is_passable(chart: Chart, giver: Part, receiver: Part, bar: Int) -> Bool {
  1 <= bar <= chart.bar_count
    and has_marked(chart, giver, bar, :awkward)
    and has_marked(chart, receiver, bar, :idle)
    and not is_outdated(chart, giver, bar)
    and not is_outdated(chart, receiver, bar)
}

// Every bar of the handover can be passed, and it couldn't be any longer.
spec fn is_whole_stretch(chart: Chart, handover: Handover) -> Bool {
  Handover { giver, receiver, bars } = handover
  (every bar in bars.first..=bars.last { is_passable(chart, giver, receiver, bar) })
    and not is_passable(chart, giver, receiver, bars.first - 1)
    and not is_passable(chart, giver, receiver, bars.last + 1)
}

spec fn includes(handovers: [Handover], giver: Part, receiver: Part, bar: Int) -> Bool {
  any it in handovers {
    it.giver == giver and it.receiver == receiver and it.bars.has(bar)
  }
}

// The longer comes first, then the one that begins earlier, and then they go in score order.
spec fn comes_before(one: Handover, other: Handover) -> Bool {
  (length, other_length) = (one.bars.last - one.bars.first, other.bars.last - other.bars.first)
  if length != other_length { return length > other_length }
  if one.bars.first != other.bars.first { return one.bars.first < other.bars.first }
  if one.giver != other.giver { return Int(one.giver) < Int(other.giver) }
  Int(one.receiver) < Int(other.receiver)
}

// No bar is in two of the handovers from one player to another.
spec fn has_no_repeats(handovers: [Handover]) -> Bool {
  every i in 0..handovers.size {
    every j in 0..handovers.size { i == j or are_apart(handovers[i], handovers[j]) }
  }
}

spec fn are_apart(one: Handover, other: Handover) -> Bool {
  one.giver != other.giver
    or one.receiver != other.receiver
    or one.bars.last < other.bars.first
    or other.bars.last < one.bars.first
}

pub fn suggest(chart: Chart) -> List<Handover> {
  claim never panics

  // A handover has only bars that its giver marked awkward and its receiver marked idle.
  claim every handover in result { is_whole_stretch(chart, handover) }

  // No chance is missed.
  claim every giver: Part {
    every receiver: Part {
      every bar: Int {
        if is_passable(chart, giver, receiver, bar) { includes(result, giver, receiver, bar) }
      }
    }
  }

  // The longest comes first.
  claim every i in 1..result.size {
    result[i - 1].bars.last - result[i - 1].bars.first >= result[i].bars.last - result[i].bars.first
  }

  // Ties have just one order, and the arranger isn't told the same thing twice.
  claim every i in 1..result.size { comes_before(result[i - 1], result[i]) }
  claim has_no_repeats(result)

  // Nobody is given more to play in a bar where they're already busy, or is given their own music.
  claim every handover in result {
    handover.giver != handover.receiver
      and (every bar in handover.bars.first..=handover.bars.last {
        not has_marked(chart, handover.receiver, bar, :awkward)
          and not has_marked(chart, handover.receiver, bar, :comfortable)
      })
  }

  var found = List<Handover>()
  for giver in Part.all {
    for receiver in Part.all { found.append(between_parts(chart, giver, receiver)) }
  }

  found.sort_by(rank)
  found
}

fn rank(handover: Handover) -> (Int, Int, Int, Int) {
  Handover { giver, receiver, bars } = handover
  (-bars.count(), bars.first, Int(giver), Int(receiver))
}

// Whether the handover is one of the suggestions, or a piece of one.
pub fn is_possible(chart: Chart, handover: Handover) -> Bool {
  claim result == (every bar in handover.bars.first..=handover.bars.last {
    is_passable(chart, handover.giver, handover.receiver, bar)
  })

  for bar in handover.bars.first..=handover.bars.last {
    if not can_pass(chart, handover.giver, handover.receiver, bar) { return false }
  }

  true
}

fn between_parts(chart: Chart, giver: Part, receiver: Part) -> List<Handover> {
  claim every handover in result { is_whole_stretch(chart, handover) }
  claim every handover in result { handover.giver == giver and handover.receiver == receiver }
  claim if giver == receiver { result.is_empty() }
  claim has_no_repeats(result)
  claim every bar: Int {
    if is_passable(chart, giver, receiver, bar) { includes(result, giver, receiver, bar) }
  }

  chances = List.filled_by(chart.bar_count, i => can_pass(chart, giver, receiver, i + 1))
  runs_of(chances).filter(run => run.value).map(run => Handover { giver, receiver, bars: run.bars })
}

fn can_pass(chart: Chart, giver: Part, receiver: Part, bar: Int) -> Bool {
  claim result == is_passable(chart, giver, receiver, bar)

  1 <= bar <= chart.bar_count
    and chart.shade(giver, bar) is :awkward
    and chart.shade(receiver, bar) is :idle
}
