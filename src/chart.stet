// The four players' opinions of one song, lined up bar by bar.
import ../share/bars { Bar, Bars }
import ../share/parts { Part }
import ../share/shades { Shade }
import ./marks { Marks }
import ./runs { runs_of }

// `marks` has those of whoever plays each part, in score order.
pub data Chart { bar_count: Bar, marks: List<Marks> } where marks.size == 4

pub fn Chart.marks_of(self, part: Part) -> read Marks { @marks[Int(part)] }

pub fn Chart.shade(self, part: Part, bar: Int) -> Shade {
  remark = @marks_of(part).at(bar) else return :unmarked
  match remark.opinion {
    :awkward => :awkward
    :comfortable => :comfortable
    :idle => :idle
  }
}

// Neighboring bars of one part that look the same.
pub data Stretch { bars: Bars, shade: Shade, note: Text }

// One part's strip of the chart, from the song's first bar to its last.
pub fn Chart.strip(self, part: Part) -> List<Stretch> {
  looks = List.filled_by(@bar_count, i => (@shade(part, i + 1), @note(part, i + 1)))
  runs_of(looks).map(run => Stretch { bars: run.bars, shade: run.value.0, note: run.value.1 })
}

fn Chart.note(self, part: Part, bar: Int) -> Text { @marks_of(part).at(bar)?.note else "" }
