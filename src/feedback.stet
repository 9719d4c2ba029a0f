// A player's saved row of marks for one song, and how it's read after the bars are renumbered.
import ../share/bars { max_bars }
import ./following { hides_just_the_cut }
import ./marks { Marks, Remark }
import ./numbering { traced }
import ./song { Song }

// What one player thinks of their part in one song. `earlier` is what Undo goes back to. Only the
// player can change this row, so it stays in the `numbering` that it was saved in.
pub data Feedback { marks: Marks = Marks {}, earlier: Marks? = none, numbering: Size = 0 }

// Whether the player said this about the music that has this bar's number now.
pub spec fn Feedback.says(self, song: Song, bar: Int, remark: Remark) -> Bool {
  @numbering <= song.changes.size
    and 1 <= bar <= max_bars
    and traced(song.changes[@numbering..], bar) is some(saved)
    and @marks.say(saved, remark)
}

// The marks, on the numbers that their music has now.
pub fn Feedback.current_marks(self, song: Song) -> Marks {
  require @numbering <= song.saved_numbering()
  claim never panics
  claim terminates
  claim every bar: Int {
    every said: Remark { result.say(bar, said) == @says(song, bar, said) }
  }

  claim every mark in result.list {
    any saved in @marks.list { saved.remark == mark.remark }
  }

  @marks.renumbered(song.changes[@numbering..])
}

// The marks as they would be saved now, which is with those on the bars of an open cut.
pub fn Feedback.marks_to_save(self, song: Song) -> Marks {
  require @numbering <= song.saved_numbering()
  claim never panics
  claim terminates

  @marks.renumbered(song.changes[@numbering..song.saved_numbering()])
}

// The row after a mark or a copy, which is one change for Undo. `change` is given the marks as they
// would be saved now.
pub fn Feedback.changed(self, song: Song, change: fn(Marks) -> Marks) -> Feedback {
  require @numbering <= song.saved_numbering()
  claim result.earlier == @marks_to_save(song)
    and result.numbering == song.saved_numbering()
    and hides_just_the_cut(song, self)
    and hides_just_the_cut(song, result)

  earlier = @marks_to_save(song)
  row = Feedback { marks: change(earlier), earlier, numbering: song.saved_numbering() }
  proof following.cut_hides_marks(song, self)
  proof following.cut_hides_marks(song, row)
  row
}

// Whether the song has reached the row's numbering, and the revision of every mark, including those
// that Undo would bring back.
pub fn Feedback.is_up_to(self, song: Song) -> Bool {
  @numbering <= song.saved_numbering()
    and @marks.is_up_to(song.revision)
    and @earlier?.is_up_to(song.revision) != false
}
