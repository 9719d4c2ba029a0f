// A song as it's saved, and how its bars are inserted, cut and restored. What that does to a
// section is in section.stet, and to a handover that was passed on in rewrite.stet.
import server/store
import ../share/bars { Bar, Bars, cover, max_bars }
import ../share/occasions { Occasion }
import ../share/parts { Part }
import ./following { has_rewrites_after }
import ./marks { Note }
import ./numbering { BarChange, cut_of, restore_of }
import ./rewrite { Reversal, Rewrite }
import ./section { Section, after_cut, after_insertion, are_in_order, hides_no_section }

pub type Title = Text
  where not it.is_blank() and it.char_count() <= 100, "Enter a title of up to 100 characters."

pub type Composer = Text where it.char_count() <= 100, "Keep the name to 100 characters."

pub data Details {
  title: Title,
  composer: Composer = "",
  occasion: Occasion = :any_time,
  bar_count: Bar,
}

// `revision` goes up with each rewrite and reversal and never goes back, so it orders them and the
// marks.
//
// An `open_cut` is one that can still be restored. It only hides its bars, so the sections, the
// rewrites and everyone's marks are saved as if they were there, and Restore has nothing to put
// back. The methods whose names begin with `current` give what the quartet sees.
pub type Song {
  pub readonly details: Details,
  pub readonly sections: List<Section> = [],
  pub readonly revision: Int = 0,
  pub readonly rewrites: List<Rewrite> = [],
  pub readonly reversals: List<Reversal> = [],
  pub readonly changes: List<BarChange> = [],  // each insertion, cut and Restore, oldest first
  pub readonly open_cut: Bars? = none,
}
  // Neither is ahead of the song, or a fresh mark would still show as "Try again".
  claim every rewrite in @rewrites { rewrite.revision <= @revision }
  claim every reversal in @reversals { reversal.revision <= @revision }
  // No two have the same revision, so taking one back leaves the others.
  claim every i in 1..@rewrites.size { @rewrites[i - 1].revision < @rewrites[i].revision }
  // An open cut is the latest change, and its bars would fit back in.
  claim if @open_cut is some(cut) {
    @changes.last() == BarChange { kind: :cut, bars: cut }
      and cut.first <= @details.bar_count + 1
      and @details.bar_count + cut.count() <= max_bars
  }

pub Song is store.Row

pub fn Song.new(details: Details) -> Song { Song { details } }

pub fn Song.set_details(edit self, details: Details) {
  if details.bar_count != @details.bar_count { @close_cut() }
  @details = details
}

// ## Numbering

// Each change to the bars begins a new numbering.
pub fn Song.numbering(self) -> Size { @changes.size }

// The numbering that things are saved in.
pub fn Song.saved_numbering(self) -> Size {
  if @open_cut is none { @changes.size } else { @changes.size - 1 }
}

// The number that this bar is saved under.
pub spec fn Song.saved_number(self, bar: Bar) -> Bar? {
  cut = @open_cut else return bar
  cut_of(cut).former_number(bar)
}

// The same for a range, in which an open cut may lie between two bars.
pub fn Song.saved_ranges(self, bars: Bars) -> List<Bars> {
  claim every bar: Bar {
    if @saved_number(bar) is some(saved) { cover(result, saved) == bars.has(bar) }
  }

  claim if @open_cut is some(cut) {
    every bar in cut.first..=cut.last { not cover(result, bar) }
  }

  cut = @open_cut else return [bars]
  restore_of(cut).move([bars])
}

// The bar that's saved under this number, unless an open cut hides it.
pub fn Song.current_number(self, saved: Bar) -> Bar? {
  claim every bar: Bar { (result == bar) == (@saved_number(bar) == saved) }

  cut = @open_cut else return saved
  restore_of(cut).former_number(saved)
}

// Adds bars, which get these numbers.
pub fn Song.insert(edit self, added: Bars) {
  require added.first <= @details.bar_count + 1 and @details.bar_count + added.count() <= max_bars

  claim @changes.last() is some(change)
    and change.bars == added
    and change.kind is :inserted | :inserted_at_end
    and @changes == old @changes + [change]
    and has_rewrites_after(old self, self, change)
  claim hides_no_section(old self, self)

  @close_cut()
  is_at_end = added.first > @details.bar_count
  change = BarChange { kind: if is_at_end { :inserted_at_end } else { :inserted }, bars: added }
  @sections = after_insertion(@sections, added)
  @rewrites = @rewrites.map(rewrite => rewrite.after(change))
  @reversals = @reversals.map(reversal => reversal.after(change))
  @details.bar_count += added.count()
  @changes.push(change)
}

pub fn Song.cut(edit self, bars: Bars) {
  require bars.last <= @details.bar_count and bars.count() < @details.bar_count
  claim has_rewrites_after(old self, self, cut_of(bars))
  claim hides_no_section(old self, self)

  @close_cut()
  @open_cut = bars
  @details.bar_count -= bars.count()
  @changes.push(cut_of(bars))
}

pub fn Song.restore(edit self) {
  require @open_cut is not none
  claim old @open_cut is some(cut) and has_rewrites_after(self, old self, cut_of(cut))
  claim hides_no_section(old self, self)

  bars = @open_cut.take() else panic("the caller has checked that there's a cut")
  @details.bar_count += bars.count()
  @changes.push(restore_of(bars))
}

// Takes an open cut's bars out for good.
fn Song.close_cut(edit self) {
  if @open_cut is none { return }
  (sections, rewrites, reversals) = (@current_sections(), @current_rewrites(), @current_reversals())
  (@sections, @rewrites, @reversals, @open_cut) = (sections, rewrites, reversals, none)
}

// ## Rewrites

pub fn Song.current_rewrites(self) -> List<Rewrite> {
  claim never panics
  claim every rewrite in result { rewrite.revision <= @revision }

  cut = @open_cut else return @rewrites
  @rewrites.map(rewrite => rewrite.after(cut_of(cut)))
}

pub fn Song.current_reversals(self) -> List<Reversal> {
  claim never panics
  claim every reversal in result { reversal.revision <= @revision }

  cut = @open_cut else return @reversals
  @reversals.map(reversal => reversal.after(cut_of(cut)))
}

// Records that the arranger has passed these bars on, as the next revision.
pub fn Song.rewrite(edit self, giver: Part, receiver: Part, bars: Bars, note: Note) {
  claim @current_rewrites().last() is some(made)
    and (made.revision, made.giver, made.receiver) == (old @revision + 1, giver, receiver)
    and (every bar in 1..=@details.bar_count { cover(made.ranges, bar) == bars.has(bar) })

  ranges = @saved_ranges(bars)
  @revision += 1
  @rewrites.push(Rewrite { revision: @revision, giver, receiver, ranges, note })
}

// Records that the music is as it was, as the next revision. A second call changes nothing.
pub fn Song.take_back(edit self, revision: Int) {
  claim every rewrite in (old self).current_rewrites() {
    if rewrite.revision == revision {
      @current_reversals().last() is some(made)
        and made.rewrite == rewrite
        and made.revision == old @revision + 1
    }
  }

  place = @rewrites.find_where(rewrite => rewrite.revision == revision) else return
  @revision += 1
  @reversals.push(Reversal { rewrite: @rewrites.remove(place), revision: @revision })
}

// ## Sections

pub fn Song.current_sections(self) -> List<Section> {
  claim never panics
  claim if are_in_order(@sections) { are_in_order(result) }
  claim every shown in result {
    shown.first_bar <= @details.bar_count or any it in @sections {
      it.id == shown.id and it.first_bar > @details.bar_count + (@open_cut?.count() else 0)
    }
  }

  claim every it in @sections {
    it.first_bar <= @details.bar_count + (@open_cut?.count() else 0)
      or any shown in result { it.id == shown.id and shown.first_bar > @details.bar_count }
  }

  cut = @open_cut else return @sections
  after_cut(@sections, cut, @details.bar_count)
}

// Sections that are edited during an open cut will move at Restore as they would for an insertion.
pub fn Song.set_sections(edit self, sections: List<Section>) {
  if sections == @current_sections() { return }
  @sections = if @open_cut is some(cut) { after_insertion(sections, cut) } else { sections }
}
