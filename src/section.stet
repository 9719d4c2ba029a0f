// A song's sections, the rules that they keep, and how they follow their music.
import ../share/bars { Bar, Bars }
import ./song { Song }

pub type SectionName = Text
  where not it.is_blank() and it.char_count() <= 16, "Enter a name of up to 16 characters."

// A rehearsal letter, or a name such as "Chorus". It lasts until the next section begins.
pub data Section { key id: Int, name: SectionName, first_bar: Bar }

// A section whose first bar is cut begins at its first remaining bar. `bars_left` is the song's new
// length.
pub fn after_cut(sections: [Section], cut: Bars, bars_left: Int) -> List<Section> {
  sections.filter_map(section => {
    if section.first_bar < cut.first { return section }
    if section.first_bar > cut.last {
      return Section { ..section, first_bar: section.first_bar - cut.count() }
    }

    // It goes, unless it lasts into the bar after the cut.
    if cut.first > bars_left { return none }
    if sections.any(next => section.first_bar < next.first_bar <= cut.last + 1) { return none }
    Section { ..section, first_bar: cut.first }
  })
}

// Bars that are added just before a section belong to the one before it.
pub fn after_insertion(sections: [Section], added: Bars) -> List<Section> {
  claim if are_in_order(sections) { are_in_order(result) }

  sections.filter_map(section => {
    if section.first_bar < added.first { return section }
    Section { ..section, first_bar: try Bar.of(section.first_bar + added.count()) }
  })
}

// Whether the sections are in order, and share neither a bar nor an id.
pub fn are_in_order(sections: [Section]) -> Bool {
  claim result == (every i in 0..sections.size {
    every j in 0..i {
      sections[j].first_bar < sections[i].first_bar and sections[j].id != sections[i].id
    }
  })

  for i, section in sections {
    for earlier in sections[..i] {
      if earlier.first_bar >= section.first_bar or earlier.id == section.id { return false }
    }
  }

  true
}

// Whether each section that begins past the song's end did so before.
pub fn hides_no_section(was: Song, now: Song) -> Bool {
  earlier = was.current_sections()
  now.current_sections().all(section => {
    section.first_bar <= now.details.bar_count
      or earlier.any(it => it.id == section.id and it.first_bar > was.details.bar_count)
  })
}

// Whether the sections are in order, begin within the song, and share neither a bar nor an id.
pub fn are_sound(sections: [Section], bar_count: Int) -> Bool {
  claim result == (every i in 0..sections.size {
    sections[i].first_bar <= bar_count
      and (every j in 0..i {
        sections[j].first_bar < sections[i].first_bar and sections[j].id != sections[i].id
      })
  })

  are_in_order(sections) and sections.all(section => section.first_bar <= bar_count)
}
