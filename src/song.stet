// A song, as the arranger has described it.
import server/store
import ../share/bars { Bar, Bars, cover, max_bars }
import ../share/occasions { Occasion }
import ../share/parts { Part }
import ./following { has_rewrites_after, is_rewrite_after }
import ./marks { Note }
import ./numbering { BarChange }

pub type Title = Text
  where not it.is_blank() and it.char_count() <= 100, "Enter a title of up to 100 characters."

pub type Composer = Text where it.char_count() <= 100, "Keep the name to 100 characters."

pub data Details {
  title: Title,
  composer: Composer = "",
  occasion: Occasion = :any_time,
  bar_count: Bar,
}

pub type SectionName = Text
  where not it.is_blank() and it.char_count() <= 16, "Enter a name of up to 16 characters."

// A rehearsal letter, or a name such as "Chorus". It lasts until the next section begins.
pub data Section { key id: Int, name: SectionName, first_bar: Bar }

// The arranger has passed these bars from one part to another, which made this revision. They
// were one range then, but an insertion can split it, and a cut can leave none.
pub data Rewrite { key revision: Int, giver: Part, receiver: Part, ranges: List<Bars>, note: Note }

pub Rewrite is store.Row {
  version = 2
  fn upgrade(take old: RewriteV1) -> Rewrite {
    Rewrite {
      revision: old.revision,
      giver: old.giver,
      receiver: old.receiver,
      ranges: [old.bars],
      note: old.note,
    }
  }
}

// This is how a rewrite was saved before bars could be inserted.
data RewriteV1 { revision: Int, giver: Part, receiver: Part, bars: Bars, note: Note }

pub RewriteV1 is store.Row

// The arranger has taken this rewrite back, which made this revision. So the marks that were made
// while it stood have its own revision or a later one, but not yet this.
pub data Reversal { rewrite: Rewrite, revision: Int }

// `revision` goes up with each rewrite and reversal and never goes back, so it orders them and the
// marks.
//
// An `open_cut` is one that can still be restored. It only hides its bars, so the sections, the
// rewrites and everyone's marks are saved as if they were there, and Restore has nothing to put
// back. The methods whose names begin with `current` give what the quartet sees.
pub type Song {
  pub readonly details: Details,
  pub readonly sections: List<Section> = [],
  pub readonly revision: Int = 0,
  pub readonly rewrites: List<Rewrite> = [],
  pub readonly reversals: List<Reversal> = [],
  pub readonly changes: List<BarChange> = [],  // oldest first
  pub readonly open_cut: Bars? = none,
}
  // Neither is ahead of the song, or a fresh mark would still show as "Try again".
  claim every rewrite in @rewrites { rewrite.revision <= @revision }
  claim every reversal in @reversals { reversal.revision <= @revision }
  // No two have the same revision, so taking one back leaves the others.
  claim every i in 1..@rewrites.size { @rewrites[i - 1].revision < @rewrites[i].revision }
  // An open cut is the latest change, and its bars would fit back in.
  claim if @open_cut is some(cut) {
    @changes.last() == BarChange { kind: :cut, bars: cut }
      and cut.first <= @details.bar_count + 1
      and @details.bar_count + cut.count() <= max_bars
  }

pub Song is store.Row

pub fn Song.new(details: Details) -> Song { Song { details } }

pub fn Song.set_details(edit self, details: Details) {
  if details.bar_count != @details.bar_count { @close_cut() }
  @details = details
}

// ## Numbering

// Each change to the bars begins a new numbering.
pub fn Song.numbering(self) -> Size { @changes.size }

// The numbering that things are saved in.
pub fn Song.saved_numbering(self) -> Size {
  if @open_cut is none { @changes.size } else { @changes.size - 1 }
}

// The number that this bar is saved under.
pub spec fn Song.saved_number(self, bar: Bar) -> Bar? {
  bars = @open_cut else return bar
  BarChange { kind: :cut, bars }.former_number(bar)
}

// The same for a range, in which an open cut may lie between two bars.
pub fn Song.saved_ranges(self, bars: Bars) -> List<Bars> {
  claim every bar: Bar {
    if @saved_number(bar) is some(saved) { cover(result, saved) == bars.has(bar) }
  }

  claim if @open_cut is some(cut) {
    every bar in cut.first..=cut.last { not cover(result, bar) }
  }

  cut = @open_cut else return [bars]
  BarChange { kind: :restored, bars: cut }.move([bars])
}

// The bar that's saved under this number, unless an open cut hides it.
pub fn Song.current_number(self, saved: Bar) -> Bar? {
  claim every bar: Bar { (result == bar) == (@saved_number(bar) == saved) }

  cut = @open_cut else return saved
  BarChange { kind: :restored, bars: cut }.former_number(saved)
}

// Adds bars, which get these numbers.
pub fn Song.insert(edit self, added: Bars) {
  require added.first <= @details.bar_count + 1 and @details.bar_count + added.count() <= max_bars

  claim @changes.last() is some(change)
    and change.bars == added
    and change.kind is :inserted | :inserted_at_end
    and @changes == old @changes + [change]
    and has_rewrites_after(old self, self, change)
  claim hides_no_section(old self, self)

  @close_cut()
  is_at_end = added.first > @details.bar_count
  change = BarChange { kind: if is_at_end { :inserted_at_end } else { :inserted }, bars: added }
  @sections = after_insertion(@sections, added)
  @rewrites = @rewrites.map(rewrite => rewrite.after(change))
  @reversals = @reversals.map(reversal => reversal.after(change))
  @details.bar_count += added.count()
  @changes.push(change)
}

pub fn Song.cut(edit self, bars: Bars) {
  require bars.last <= @details.bar_count and bars.count() < @details.bar_count
  claim has_rewrites_after(old self, self, BarChange { kind: :cut, bars })
  claim hides_no_section(old self, self)

  @close_cut()
  @open_cut = bars
  @details.bar_count -= bars.count()
  @changes.push(BarChange { kind: :cut, bars })
}

pub fn Song.restore(edit self) {
  require @open_cut is not none
  claim old @open_cut is some(cut)
    and has_rewrites_after(self, old self, BarChange { kind: :cut, bars: cut })
  claim hides_no_section(old self, self)

  bars = @open_cut.take() else panic("the caller has checked that there's a cut")
  @details.bar_count += bars.count()
  @changes.push(BarChange { kind: :restored, bars })
}

// Takes an open cut's bars out for good.
fn Song.close_cut(edit self) {
  if @open_cut is none { return }
  (sections, rewrites, reversals) = (@current_sections(), @current_rewrites(), @current_reversals())
  (@sections, @rewrites, @reversals, @open_cut) = (sections, rewrites, reversals, none)
}

// ## Rewrites

pub fn Song.current_rewrites(self) -> List<Rewrite> {
  claim never panics
  claim every rewrite in result { rewrite.revision <= @revision }

  bars = @open_cut else return @rewrites
  @rewrites.map(rewrite => rewrite.after(BarChange { kind: :cut, bars }))
}

pub fn Song.current_reversals(self) -> List<Reversal> {
  claim never panics
  claim every reversal in result { reversal.revision <= @revision }

  bars = @open_cut else return @reversals
  @reversals.map(reversal => reversal.after(BarChange { kind: :cut, bars }))
}

fn Rewrite.after(self, change: BarChange) -> Rewrite {
  claim never panics
  claim is_rewrite_after(self, result, change)

  Rewrite { ..self, ranges: change.move(@ranges) }
}

fn Reversal.after(self, change: BarChange) -> Reversal {
  Reversal { ..self, rewrite: @rewrite.after(change) }
}

// Records that the arranger has passed these bars on, as the next revision.
pub fn Song.rewrite(edit self, giver: Part, receiver: Part, bars: Bars, note: Note) {
  claim @current_rewrites().last() is some(made)
    and (made.revision, made.giver, made.receiver) == (old @revision + 1, giver, receiver)
    and (every bar in 1..=@details.bar_count { cover(made.ranges, bar) == bars.has(bar) })

  ranges = @saved_ranges(bars)
  @revision += 1
  @rewrites.push(Rewrite { revision: @revision, giver, receiver, ranges, note })
}

// Records that the music is as it was, as the next revision. A second call changes nothing.
pub fn Song.take_back(edit self, revision: Int) {
  claim every rewrite in (old self).current_rewrites() {
    if rewrite.revision == revision {
      @current_reversals().last() is some(made)
        and made.rewrite == rewrite
        and made.revision == old @revision + 1
    }
  }

  place = @rewrites.find_where(rewrite => rewrite.revision == revision) else return
  @revision += 1
  @reversals.push(Reversal { rewrite: @rewrites.remove(place), revision: @revision })
}

// ## Sections

pub fn Song.current_sections(self) -> List<Section> {
  claim never panics
  claim if are_in_order(@sections) { are_in_order(result) }
  claim every shown in result {
    shown.first_bar <= @details.bar_count or any it in @sections {
      it.id == shown.id and it.first_bar > @details.bar_count + (@open_cut?.count() else 0)
    }
  }

  claim every it in @sections {
    it.first_bar <= @details.bar_count + (@open_cut?.count() else 0)
      or any shown in result { it.id == shown.id and shown.first_bar > @details.bar_count }
  }

  cut = @open_cut else return @sections
  @sections.filter_map(section => {
    if section.first_bar < cut.first { return section }
    if section.first_bar > cut.last {
      return Section { ..section, first_bar: section.first_bar - cut.count() }
    }

    // It goes, unless it lasts into the bar after the cut.
    if cut.first > @details.bar_count { return none }
    if @sections.any(next => section.first_bar < next.first_bar <= cut.last + 1) { return none }
    Section { ..section, first_bar: cut.first }
  })
}

// Sections that are edited during an open cut will move at Restore as they would for an insertion.
pub fn Song.set_sections(edit self, sections: List<Section>) {
  if sections == @current_sections() { return }
  @sections = if @open_cut is some(cut) { after_insertion(sections, cut) } else { sections }
}

// Bars that are added just before a section belong to the one before it.
fn after_insertion(sections: [Section], added: Bars) -> List<Section> {
  claim if are_in_order(sections) { are_in_order(result) }

  sections.filter_map(section => {
    if section.first_bar < added.first { return section }
    Section { ..section, first_bar: try Bar.of(section.first_bar + added.count()) }
  })
}

// Whether the sections are in order, and share neither a bar nor an id.
pub fn are_in_order(sections: [Section]) -> Bool {
  claim result == (every i in 0..sections.size {
    every j in 0..i {
      sections[j].first_bar < sections[i].first_bar and sections[j].id != sections[i].id
    }
  })

  for i, section in sections {
    for earlier in sections[..i] {
      if earlier.first_bar >= section.first_bar or earlier.id == section.id { return false }
    }
  }

  true
}

// Whether each section that begins past the song's end did so before.
pub fn hides_no_section(was: Song, now: Song) -> Bool {
  earlier = was.current_sections()
  now.current_sections().all(section => {
    section.first_bar <= now.details.bar_count
      or earlier.any(it => it.id == section.id and it.first_bar > was.details.bar_count)
  })
}

// Whether the sections are in order, begin within the song, and share neither a bar nor an id.
pub fn are_sound(sections: [Section], bar_count: Int) -> Bool {
  claim result == (every i in 0..sections.size {
    sections[i].first_bar <= bar_count
      and (every j in 0..i {
        sections[j].first_bar < sections[i].first_bar and sections[j].id != sections[i].id
      })
  })

  are_in_order(sections) and sections.all(section => section.first_bar <= bar_count)
}

test "a rewrite that an earlier release saved has its one range" {
  range = bars.between(5, 12)
  saved = RewriteV1 { revision: 3, giver: :cello, receiver: :viola, bars: range, note: "Up" }
  expect Rewrite.upgrade(saved)
    == Rewrite { revision: 3, giver: :cello, receiver: :viola, ranges: [range], note: "Up" }
}
