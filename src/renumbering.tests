// The ticket's cases, as calls to the server.
import calls { Edit, ExportCall }
import server/scenarios { kill, start }
import ../share/bars { between, label_all }
import ../share/parts { Part }
import ./account { joined }
import ./main { play }
import ./marking { Rehearsal, rehearse }
import ./numbering { change_of }
import ./players { chair, seat }
import ./rewrites { passing, suggestions, taking_back }
import ./song { Section }
import ./songs { Report, details_of }

pub fn inserting(song: Rehearsal, count: Int, before: Bar?) -> ExportCall<()> {
  Server.renumbering.insert(song.quartet_id, song.song_id, before, count, song.numbering)
}

pub fn cutting(song: Rehearsal, first: Int, last: Int) -> ExportCall<()> {
  Server.renumbering.cut(song.quartet_id, song.song_id, between(first, last), song.numbering)
}

pub fn restoring(song: Rehearsal) -> ExportCall<()> {
  Server.renumbering.restore(song.quartet_id, song.song_id, song.numbering)
}

// Each section is given as its name, which is a letter, and its first bar.
pub fn setting_sections(song: Rehearsal, starts: [(Str, Int)]) -> ExportCall<List<Section>> {
  sections = starts.map(((name, first_bar)) => Section { id: name[0], name, first_bar })
  change = Edit.of(song.report().sections, sections)
  Server.songs.set_sections(song.quartet_id, song.song_id, change, song.numbering)
}

pub fn section_starts(song: Rehearsal) -> Text {
  song.report().sections.map(it => "{it.name}{it.first_bar}").join(" ")
}

pub fn passed_on(song: Rehearsal) -> List<Text> {
  song.report().rewrites.map(it => label_all(it.rewrite.ranges))
}

// Where each of the ticket's cases starts.
pub fn lettered_canon() -> Rehearsal {
  canon = rehearse(16)
  _ = canon.ann.send(setting_sections(canon, [("A", 1), ("B", 9), ("C", 13)]))
  canon.mark(:first_violin, 5, 12, :awkward, "High")
  canon.mark(:viola, 1, 16, :idle)
  canon
}

test "inserted bars are unmarked, and the rest keep their marks, notes and sections"
    with scenarios {
  play(() => {
    var canon = lettered_canon()
    canon.renumber(inserting(canon, 4, 9))
    for _ in 0..2 {
      expect section_starts(canon) == "A1 B13 C17"
      expect canon.letters(:first_violin) == "....aaaa....aaaa...."
      expect canon.letters(:viola) == "iiiiiiii....iiiiiiii"
      expect canon.report().strips[0].stretches.map(it => it.note) == ["", "High", "", "High", ""]
      expect suggestions(canon) == ["5-8 Vn I to Va", "13-16 Vn I to Va"]
      expect canon.report().changes == [change_of(:inserted, 9, 12)]
      kill()
      start([])
    }
  })
}

test "a handover that's split stays one, and Take back leaves the inserted bars" with scenarios {
  play(() => {
    var canon = lettered_canon()
    canon.ann.send(passing(canon, :first_violin, :viola, 5, 12))
    canon.renumber(inserting(canon, 2, 9))
    expect passed_on(canon) == ["Bars 5–8 and 11–14"]
    canon.mark(:viola, 7, 12, :awkward)
    canon.mark(:cello, 1, 18, :idle)
    canon.ann.send(taking_back(canon, 1))
    expect canon.letters(:viola) == "iiiiiittaattiiiiii"
    expect suggestions(canon) == [
      "5-8 Vn I to Vc",
      "11-14 Vn I to Vc",
      "5-6 Vn I to Va",
      "9-10 Va to Vc",
      "13-14 Vn I to Va",
    ]

    canon.renumber(inserting(canon, 1, 1))
    expect canon.letters(:viola) == ".iiiiiittaattiiiiii"
    expect suggestions(canon) == [
      "6-9 Vn I to Vc",
      "12-15 Vn I to Vc",
      "6-7 Vn I to Va",
      "10-11 Va to Vc",
      "14-15 Vn I to Va",
    ]
  })
}

test "a former player's marks, their Undo and what's past the end all follow" with scenarios {
  play(() => {
    var canon = lettered_canon()
    Rehearsal { ann, quartet_id, .. } = copy canon
    vi = canon.player(:viola)
    canon.mark(:viola, 13, 16, :comfortable)
    vi.send(Server.players.remove(quartet_id, chair(ann, quartet_id, :viola).player?.id else ""))
    canon.resize_song(12)
    canon.renumber(inserting(canon, 2, 1))
    canon.renumber(inserting(canon, 1, none))
    expect canon.report().listing.details.bar_count == 15
    canon.resize_song(19)
    expect section_starts(canon) == "A3 B11 C16"
    seat(ann, quartet_id, :viola, vi)
    expect canon.letters(:viola) == "..iiiiiiiiiiii.cccc"
    vi.send(canon.undoing(:viola))
    expect canon.letters(:viola) == "..iiiiiiiiiiii.iiii"
  })
}

test "an insertion has to fit, and only the arranger can make one" with scenarios {
  play(() => {
    var canon = lettered_canon()
    before = canon.report()
    too_long = "A song can have up to 999 bars, and this one has 16."
    for (call, message) in [
      (inserting(canon, 0, 1), "Insert at least one bar."),
      (inserting(canon, 984, 1), too_long),
      (inserting(canon, Int.max_value(), none), too_long),
      (inserting(canon, 1, 18), "This song ends at bar 16."),
    ] {
      expect canon.ann.send(call) fails e and e.message == message
    }

    expect canon.player(:viola).send(inserting(canon, 1, 1)) fails e and e.kind is :forbidden
    expect joined("mal").send(inserting(canon, 1, 1)) fails e and e.kind is :not_found
    expect canon.report() == before

    canon.renumber(inserting(canon, 983, 1))
    expect canon.letters(:first_violin) == "{".".repeat(987)}aaaaaaaa...."
  })
}

test "what's hidden is dropped for good once it's pushed past bar 999" with scenarios {
  play(() => {
    var canon = lettered_canon()
    for (first, last) in [(7, 10), (12, 12)] {
      canon.ann.send(passing(canon, :first_violin, :viola, first, last))
    }

    canon.resize_song(4)
    canon.renumber(inserting(canon, 990, 1))
    expect section_starts(canon) == "A991 B999" and passed_on(canon) == ["Bars 997–999"]
    canon.renumber(cutting(canon, 1, 990))
    canon.resize_song(16)
    expect section_starts(canon) == "A1 B9" and passed_on(canon) == ["Bars 7–9"]
    expect canon.letters(:viola) == "iiiiiittt......."
  })
}

// ## Cutting and restoring

const no_cut = "Only the latest cut can be restored, until the song's length next changes."

test "a cut closes up the music, and a longer song doesn't bring it back" with scenarios {
  play(() => {
    var canon = lettered_canon()
    canon.renumber(cutting(canon, 7, 10))
    expect canon.letters(:first_violin) == "....aaaa...."
      and canon.letters(:viola) == "i".repeat(12)
    expect suggestions(canon) == ["5-8 Vn I to Va"] and section_starts(canon) == "A1 B7 C9"
    for length in [16, 12] {
      canon.resize_song(length)
      expect canon.letters(:viola) == "iiiiiiiiiiii...."[..length]
      expect canon.report().open_cut is none and section_starts(canon) == "A1 B7 C9"
      expect canon.ann.send(restoring(canon)) fails e and e.message == no_cut
    }
  })
}

test "Restore brings back a section and its marks, and leaves later marks on their music"
    with scenarios {
  play(() => {
    var canon = lettered_canon()
    canon.renumber(cutting(canon, 9, 12))
    expect section_starts(canon) == "A1 C9"
    canon.mark(:viola, 7, 10, :comfortable)
    kill()
    start([])
    canon.renumber(restoring(canon))
    expect section_starts(canon) == "A1 B9 C13" and canon.letters(:viola) == "iiiiiicciiiiccii"
    expect suggestions(canon) == ["9-12 Vn I to Va", "5-6 Vn I to Va"]
    canon.player(:viola).send(canon.undoing(:viola))
    expect canon.letters(:viola) == "i".repeat(16)
  })
}

test "a cut trims a handover, and Restore puts back only the latest cut" with scenarios {
  play(() => {
    var canon = lettered_canon()
    canon.ann.send(passing(canon, :first_violin, :viola, 5, 12))
    canon.renumber(cutting(canon, 3, 6))
    expect passed_on(canon) == ["Bars 3–8"]
    canon.renumber(cutting(canon, 3, 8))
    expect passed_on(canon) == [] and canon.letters(:viola) == "iiiiii"
    canon.renumber(restoring(canon))
    expect passed_on(canon) == ["Bars 3–8"]
    expect canon.report().rewrites[0].yet_to_try == [Part.first_violin, Part.viola]
    expect canon.letters(:first_violin) == "..tttttt...."
      and canon.letters(:viola) == "iittttttiiii"
    expect canon.ann.send(restoring(canon)) fails e and e.message == no_cut
  })
}

test "restored bars aren't in a later handover, but are in a later Take back" with scenarios {
  play(() => {
    var canon = lettered_canon()
    canon.mark(:second_violin, 1, 16, :awkward)
    canon.mark(:cello, 1, 16, :idle)
    canon.ann.send(passing(canon, :first_violin, :viola, 7, 8))
    canon.mark(:viola, 7, 8, :awkward)
    canon.renumber(cutting(canon, 7, 8))
    canon.ann.send(passing(canon, :second_violin, :cello, 5, 8))
    expect passed_on(canon) == ["Bars 5–8"]
    canon.ann.send(taking_back(canon, 1))  // from a screen that still lists it
    canon.renumber(restoring(canon))
    expect passed_on(canon) == ["Bars 5–6 and 9–10"]
    expect canon.letters(:cello) == "iiiittiittiiiiii"
      and canon.letters(:viola) == "iiiiiittiiiiiiii"
    expect canon.letters(:first_violin) == "....aaaaaaaa...."
  })
}

test "sections go back as they were at Restore, unless they've really been edited" with scenarios {
  (b_start, restored) = each((7, "A1 B9 C13"), (6, "A1 B6 C13"), (8, "A1 B12 C13"))
  play(() => {
    var canon = lettered_canon()
    canon.renumber(cutting(canon, 7, 10))
    _ = canon.ann.send(setting_sections(canon, [("A", 1), ("B", b_start), ("C", 9)]))
    expect section_starts(canon) == "A1 B{b_start} C9"
    canon.resize_song(12)  // The length that it has isn't a change.
    canon.renumber(restoring(canon))
    expect section_starts(canon) == restored
  })
}

test "restoring a cut straight away changes nothing but the list of changes" with scenarios {
  play(() => {
    var canon = lettered_canon()
    canon.ann.send(passing(canon, :first_violin, :viola, 7, 10))
    canon.resize_song(12)
    before = canon.report()
    for first in 1..=12 {
      for last in first..=min(12, first + 10) {
        canon.renumber(cutting(canon, first, last))
        canon.renumber(restoring(canon))
        expect Report { ..canon.report(), changes: [], numbering: 0 } == before
      }
    }
  })
}

test "Undo reaches into a cut, but doesn't bring its marks back" with scenarios {
  play(() => {
    var canon = lettered_canon()
    canon.mark(:viola, 3, 6, :awkward)
    canon.renumber(cutting(canon, 5, 8))
    canon.player(:viola).send(canon.undoing(:viola))
    expect canon.letters(:viola) == "i".repeat(12)
    canon.renumber(restoring(canon))
    expect canon.letters(:viola) == "i".repeat(16)
  })
}

test "a cut has to leave a bar, and only the arranger can make or restore one" with scenarios {
  play(() => {
    var canon = lettered_canon()
    before = canon.report()
    for (call, message) in [
      (cutting(canon, 1, 16), "A cut has to leave at least one bar."),
      (cutting(canon, 15, 17), "This song ends at bar 16."),
      (restoring(canon), no_cut),
    ] {
      expect canon.ann.send(call) fails e and e.message == message
    }

    expect canon.report() == before
    canon.renumber(cutting(canon, 2, 2))
    (after, mal) = (canon.report(), joined("mal"))
    for call in [cutting(canon, 1, 2), restoring(canon)] {
      expect canon.player(:viola).send(call) fails e and e.kind is :forbidden
      expect mal.send(call) fails e and e.kind is :not_found
    }

    expect canon.report() == after
  })
}

// ## Old numbers

pub const renumbered = "The bars have been renumbered, so check the chart and start again."

test "nothing that was chosen before an insertion is saved, apart from a title" with scenarios {
  play(() => {
    var canon = lettered_canon()
    (stale, sections, resizing) =
      (copy canon, setting_sections(canon, [("A", 2)]), canon.resizing(12))
    canon.renumber(inserting(canon, 1, 1))
    before = canon.report()
    expect stale.mark(:viola, 1, 2, :awkward) fails e and e.message == renumbered
    for call in [passing(stale, :first_violin, :viola, 6, 8), inserting(stale, 1, 1)] {
      expect canon.ann.send(call) fails e and e.message == renumbered
    }

    for call in [sections, setting_sections(stale, [("A", 2)])] {
      expect canon.ann.send(call) fails e and e.message == renumbered
    }

    for call in [resizing, stale.resizing(12)] {
      expect canon.ann.send(call) fails e and e.message == renumbered
    }

    expect canon.report() == before
    renaming = Edit.of(details_of("Canon", 17), details_of("Air", 17))
    expect canon.ann.send(Server.songs.update(canon.quartet_id, canon.song_id, renaming, 0)).title
      == "Air"
  })
}

test "old numbers are refused even when the song has its old length again" with scenarios {
  play(() => {
    var canon = lettered_canon()
    stale = copy canon
    canon.renumber(inserting(canon, 4, 1))
    canon.renumber(cutting(canon, 17, 20))
    before = canon.report()
    expect suggestions(canon) == ["9-16 Vn I to Va"]
    for call in [
      cutting(stale, 1, 2),
      restoring(stale),
      passing(stale, :first_violin, :viola, 9, 12),
    ] {
      expect canon.ann.send(call) fails e and e.message == renumbered
    }

    expect stale.resize_song(12) fails e and e.message == renumbered
    expect canon.report() == before
  })
}
