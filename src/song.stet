// A song, as the arranger has described it.
import server/store
import ../share/bars { Bar, Bars, max_bars }
import ../share/occasions { Occasion }
import ../share/parts { Part }
import ./marks { Note }
import ./numbering { BarChange }

pub type Title = Text
  where not it.is_blank() and it.char_count() <= 100, "Enter a title of up to 100 characters."

pub type Composer = Text where it.char_count() <= 100, "Keep the name to 100 characters."

pub data Details {
  title: Title,
  composer: Composer = "",
  occasion: Occasion = :any_time,
  bar_count: Bar,
}

pub type SectionName = Text
  where not it.is_blank() and it.char_count() <= 16, "Enter a name of up to 16 characters."

// A rehearsal letter, or a name such as "Chorus". It lasts until the next section begins.
pub data Section { key id: Int, name: SectionName, first_bar: Bar }

// The arranger has passed these bars from one part to another, which made this revision. They
// were one range then, but an insertion can split it, and a cut can leave none.
pub data Rewrite { key revision: Int, giver: Part, receiver: Part, ranges: List<Bars>, note: Note }

pub Rewrite is store.Row {
  version = 2
  fn upgrade(take old: RewriteV1) -> Rewrite {
    Rewrite {
      revision: old.revision,
      giver: old.giver,
      receiver: old.receiver,
      ranges: [old.bars],
      note: old.note,
    }
  }
}

// This is how a rewrite was saved before bars could be inserted.
data RewriteV1 { revision: Int, giver: Part, receiver: Part, bars: Bars, note: Note }

pub RewriteV1 is store.Row

// The arranger has taken this rewrite back, which made this revision. So the marks that were made
// while it stood have its own revision or a later one, but not yet this.
pub data Reversal { rewrite: Rewrite, revision: Int }

// `revision` goes up with each rewrite and reversal and never goes back, so it orders them and the
// marks.
pub type Song {
  pub details: Details,
  pub sections: List<Section> = [],
  pub readonly revision: Int = 0,
  pub readonly rewrites: List<Rewrite> = [],
  pub readonly reversals: List<Reversal> = [],
  pub readonly changes: List<BarChange> = [],  // oldest first
}
  // Neither is ahead of the song, or a fresh mark would still show as "Try again".
  claim every rewrite in @rewrites { rewrite.revision <= @revision }
  claim every reversal in @reversals { reversal.revision <= @revision }
  // No two have the same revision, so taking one back leaves the others.
  claim every i in 1..@rewrites.size { @rewrites[i - 1].revision < @rewrites[i].revision }

pub Song is store.Row

pub fn Song.new(details: Details) -> Song { Song { details } }

// Records that the arranger has passed these bars on, as the next revision.
pub fn Song.rewrite(edit self, giver: Part, receiver: Part, bars: Bars, note: Note) {
  @revision += 1
  @rewrites.push(Rewrite { revision: @revision, giver, receiver, ranges: [bars], note })
}

// Records that the music is as it was, as the next revision. A second call changes nothing.
pub fn Song.take_back(edit self, revision: Int) {
  place = @rewrites.find_where(rewrite => rewrite.revision == revision) else return
  @revision += 1
  @reversals.push(Reversal { rewrite: @rewrites.remove(place), revision: @revision })
}

// Each change to the bars begins a new numbering.
pub fn Song.numbering(self) -> Int { @changes.size }

// Adds bars, which get these numbers.
pub fn Song.insert(edit self, added: Bars) {
  require added.first <= @details.bar_count + 1 and @details.bar_count + added.count() <= max_bars

  is_at_end = added.first > @details.bar_count
  change = BarChange { kind: if is_at_end { :inserted_at_end } else { :inserted }, bars: added }
  @sections = after_insertion(@sections, added)
  @rewrites = @rewrites.map(rewrite => rewrite.after(change))
  @reversals = @reversals.map(it => Reversal { ..it, rewrite: it.rewrite.after(change) })
  @details.bar_count += added.count()
  @changes.push(change)
}

fn Rewrite.after(self, change: BarChange) -> Rewrite {
  Rewrite { ..self, ranges: change.move(@ranges) }
}

// Bars that are added just before a section belong to the one before it.
fn after_insertion(sections: [Section], added: Bars) -> List<Section> {
  sections.filter_map(section => {
    if section.first_bar < added.first { return section }
    Section { ..section, first_bar: try Bar.of(section.first_bar + added.count()) }
  })
}

// Whether the sections are in order, and share neither a bar nor an id.
pub fn are_in_order(sections: [Section]) -> Bool {
  claim result == (every i in 0..sections.size {
    every j in 0..i {
      sections[j].first_bar < sections[i].first_bar and sections[j].id != sections[i].id
    }
  })

  for i, section in sections {
    for earlier in sections[..i] {
      if earlier.first_bar >= section.first_bar or earlier.id == section.id { return false }
    }
  }

  true
}

// The ids of the sections that begin past the song's end.
pub fn Song.hidden_sections(self) -> List<Int> {
  @sections.filter(section => section.first_bar > @details.bar_count).map(section => section.id)
}

// Whether the sections are in order, begin within the song, and share neither a bar nor an id.
pub fn Song.has_sound_sections(self) -> Bool {
  claim result == (every i in 0..@sections.size {
    @sections[i].first_bar <= @details.bar_count
      and (every j in 0..i {
        @sections[j].first_bar < @sections[i].first_bar and @sections[j].id != @sections[i].id
      })
  })

  are_in_order(@sections) and @sections.all(section => section.first_bar <= @details.bar_count)
}
