// Groups neighboring bars that have the same value.
import ../share/bars { Bars, max_bars }

pub data Run<T> { bars: Bars, value: T }

// Whether every bar of the run has its value, and the bars on either side of it don't.
spec fn is_whole_run<T: Equal>(values: [T], run: Run<T>) -> Bool {
  run.bars.last <= values.size
    and (every bar in run.bars.first..=run.bars.last { values[bar - 1] == run.value })
    and (run.bars.first == 1 or values[run.bars.first - 2] != run.value)
    and (run.bars.last == values.size or values[run.bars.last] != run.value)
}

// `values` has an item for each bar, starting with bar 1.
pub fn runs_of<T: Equal + Copy + Owned>(values: [T]) -> List<Run<T>> {
  require values.size <= max_bars
  claim every run in result { is_whole_run(values, run) }
  claim every bar in 1..=values.size {
    any run in result { run.bars.has(bar) }
  }

  claim every i in 0..result.size {
    every j in i + 1..result.size { result[i].bars.last < result[j].bars.first }
  }

  claim every i in 1..result.size { result[i].bars.first == result[i - 1].bars.last + 1 }
  claim if values.size > 0 {
    result.size > 0
      and result[0].bars.first == 1
      and result[result.size - 1].bars.last == values.size
  }

  var runs = List<Run<T>>(), first = 1
  for bar in 1..=values.size {
    if bar == values.size or values[bar] != values[bar - 1] {
      runs.push(Run { bars: Bars { first, last: bar }, value: values[bar - 1] })
      first = bar + 1
    }
  }

  runs
}
