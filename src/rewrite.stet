// The record of a handover, which has three stages:
// - A `Handover`, in handovers.stet, is only a suggestion. It's worked out from the marks, and is
//   never saved.
// - A `Rewrite` is one that the arranger has passed on. The page lists these under "Passed on".
// - A `Reversal` is the arranger's Take back of a rewrite.
import server/store
import ../share/bars { Bars, cover }
import ../share/parts { Part }
import ./following { is_rewrite_after }
import ./marks { Note }
import ./numbering { BarChange }

// The arranger has passed these bars from one part to another, which made this revision. They
// were one range then, but an insertion can split it, and a cut can leave none.
pub data Rewrite { key revision: Int, giver: Part, receiver: Part, ranges: List<Bars>, note: Note }

pub Rewrite is store.Row {
  version = 2
  fn upgrade(take old: RewriteV1) -> Rewrite {
    Rewrite {
      revision: old.revision,
      giver: old.giver,
      receiver: old.receiver,
      ranges: [old.bars],
      note: old.note,
    }
  }
}

// This is how a rewrite was saved before bars could be inserted.
data RewriteV1 { revision: Int, giver: Part, receiver: Part, bars: Bars, note: Note }

pub RewriteV1 is store.Row

// The arranger has taken this rewrite back, which made this revision. So the marks that were made
// while it stood have its own revision or a later one, but not yet this.
pub data Reversal { rewrite: Rewrite, revision: Int }

// Whether it changed this bar of this part.
pub fn Rewrite.covers(self, part: Part, bar: Int) -> Bool {
  (part == @giver or part == @receiver) and cover(@ranges, bar)
}

pub fn Rewrite.is_same_but_for_bars(self, other: Rewrite) -> Bool {
  (@revision, @giver, @receiver) == (other.revision, other.giver, other.receiver)
    and @note == other.note
}

// The same rewrite, on the numbers that its music has after the change.
pub fn Rewrite.after(self, change: BarChange) -> Rewrite {
  claim never panics
  claim is_rewrite_after(self, result, change)

  Rewrite { ..self, ranges: change.move(@ranges) }
}

pub fn Reversal.after(self, change: BarChange) -> Reversal {
  Reversal { ..self, rewrite: @rewrite.after(change) }
}

test "a rewrite that an earlier release saved has its one range" {
  range = bars.between(5, 12)
  saved = RewriteV1 { revision: 3, giver: :cello, receiver: :viola, bars: range, note: "Up" }
  expect Rewrite.upgrade(saved)
    == Rewrite { revision: 3, giver: :cello, receiver: :viola, ranges: [range], note: "Up" }
}
