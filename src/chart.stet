// The four players' opinions of one song, lined up bar by bar.
import ../share/bars { Bar, Bars }
import ../share/parts { Part }
import ../share/shades { Shade }
import ./marks { Marks, Remark }
import ./runs { runs_of }
import ./song { Rewrite }

// `marks` has those of whoever plays each part, in score order.
pub data Chart { bar_count: Bar, marks: List<Marks>, rewrites: List<Rewrite> = [] }
  where marks.size == 4

pub fn Chart.marks_of(self, part: Part) -> read Marks { @marks[Int(part)] }

pub fn Chart.shade(self, part: Part, bar: Int) -> Shade {
  remark = @marks_of(part).at(bar) else return :unmarked
  if @rewrites.any(rewrite => outdates(rewrite, part, bar, remark)) { return :try_again }
  match remark.opinion {
    :awkward => :awkward
    :comfortable => :comfortable
    :idle => :idle
  }
}

// Neighboring bars of one part that look the same.
pub data Stretch { bars: Bars, shade: Shade, note: Text }

// One part's strip of the chart, from the song's first bar to its last.
pub fn Chart.strip(self, part: Part) -> List<Stretch> {
  looks = List.filled_by(@bar_count, i => @look(part, i + 1))
  runs_of(looks).map(run => Stretch { bars: run.bars, shade: run.value.0, note: run.value.1 })
}

// A note about music that has changed isn't shown.
fn Chart.look(self, part: Part, bar: Int) -> (Shade, Text) {
  shade = @shade(part, bar)
  (shade, if shade is :try_again { "" } else { @marks_of(part).at(bar)?.note else "" })
}

// Whether the player said this about the bar before the rewrite changed it.
fn outdates(rewrite: Rewrite, part: Part, bar: Int, remark: Remark) -> Bool {
  (part == rewrite.giver or part == rewrite.receiver)
    and rewrite.bars.has(bar)
    and remark.revision < rewrite.revision
}

// The parts that still have marks from before this rewrite on its bars.
pub fn Chart.yet_to_try(self, rewrite: Rewrite) -> List<Part> {
  Part.all.filter(part => {
    for bar in rewrite.bars.first..=min(rewrite.bars.last, @bar_count) {
      remark = @marks_of(part).at(bar) else continue
      if outdates(rewrite, part, bar, remark) { return true }
    }

    false
  })
}
