// The arranger inserts, cuts and restores bars, by calls to the server.
import calls { Edit }
import server/scenarios { kill, start }
import ../share/parts { Part }
import ./account { joined }
import ./main { play }
import ./numbering { change_of }
import ./rehearsal {
  Rehearsal, details_of, lettered_canon, renumbered, seat, song_with_verses, verse,
}
import ./songs { Report }

test "inserted bars are unmarked, and the rest keep their marks, notes and sections"
    with scenarios {
  play(() => {
    var canon = lettered_canon()
    canon.renumber(canon.inserting(4, 9))
    for _ in 0..2 {
      expect canon.section_starts() == "A1 B13 C17"
      expect canon.letters(:first_violin) == "....aaaa....aaaa...."
      expect canon.letters(:viola) == "iiiiiiii....iiiiiiii"
      expect canon.report().strips[0].stretches.map(it => it.note) == ["", "High", "", "High", ""]
      expect canon.suggestions() == ["5-8 Vn I to Va", "13-16 Vn I to Va"]
      expect canon.report().changes == [change_of(:inserted, 9, 12)]
      kill()
      start([])
    }
  })
}

test "a handover that's split stays one, and Take back leaves the inserted bars" with scenarios {
  play(() => {
    var canon = lettered_canon()
    canon.ann.send(canon.passing(:first_violin, :viola, 5, 12))
    canon.renumber(canon.inserting(2, 9))
    expect canon.passed_on() == ["Bars 5–8 and 11–14"]
    canon.mark(:viola, 7, 12, :awkward)
    canon.mark(:cello, 1, 18, :idle)
    canon.ann.send(canon.taking_back(1))
    expect canon.letters(:viola) == "iiiiiittaattiiiiii"
    expect canon.suggestions() == [
      "5-8 Vn I to Vc",
      "11-14 Vn I to Vc",
      "5-6 Vn I to Va",
      "9-10 Va to Vc",
      "13-14 Vn I to Va",
    ]

    canon.renumber(canon.inserting(1, 1))
    expect canon.letters(:viola) == ".iiiiiittaattiiiiii"
    expect canon.suggestions() == [
      "6-9 Vn I to Vc",
      "12-15 Vn I to Vc",
      "6-7 Vn I to Va",
      "10-11 Va to Vc",
      "14-15 Vn I to Va",
    ]
  })
}

test "a former player's marks, their Undo and what's past the end all follow" with scenarios {
  play(() => {
    var canon = lettered_canon()
    Rehearsal { ann, quartet_id, .. } = copy canon
    vi = canon.player(:viola)
    canon.mark(:viola, 13, 16, :comfortable)
    vi.send(canon.removing(:viola))
    canon.resize_song(12)
    canon.renumber(canon.inserting(2, 1))
    canon.renumber(canon.inserting(1, none))
    expect canon.report().listing.details.bar_count == 15
    canon.resize_song(19)
    expect canon.section_starts() == "A3 B11 C16"
    seat(ann, quartet_id, :viola, vi)
    expect canon.letters(:viola) == "..iiiiiiiiiiii.cccc"
    vi.send(canon.undoing(:viola))
    expect canon.letters(:viola) == "..iiiiiiiiiiii.iiii"
  })
}

test "an insertion has to fit, and only the arranger can make one" with scenarios {
  play(() => {
    var canon = lettered_canon()
    before = canon.report()
    too_long = "A song can have up to 999 bars, and this one has 16."
    for (call, message) in [
      (canon.inserting(0, 1), "Insert at least one bar."),
      (canon.inserting(984, 1), too_long),
      (canon.inserting(Int.max_value(), none), too_long),
      (canon.inserting(1, 18), "This song ends at bar 16."),
    ] {
      expect canon.ann.send(call) fails e and e.message == message
    }

    expect canon.player(:viola).send(canon.inserting(1, 1)) fails e and e.kind is :forbidden
    expect joined("mal").send(canon.inserting(1, 1)) fails e and e.kind is :not_found
    expect canon.report() == before

    canon.renumber(canon.inserting(983, 1))
    expect canon.letters(:first_violin) == "{".".repeat(987)}aaaaaaaa...."
  })
}

test "what's hidden is dropped for good once it's pushed past bar 999" with scenarios {
  play(() => {
    var canon = lettered_canon()
    for (first, last) in [(7, 10), (12, 12)] {
      canon.ann.send(canon.passing(:first_violin, :viola, first, last))
    }

    canon.resize_song(4)
    canon.renumber(canon.inserting(990, 1))
    expect canon.section_starts() == "A991 B999" and canon.passed_on() == ["Bars 997–999"]
    canon.renumber(canon.cutting(1, 990))
    canon.resize_song(16)
    expect canon.section_starts() == "A1 B9" and canon.passed_on() == ["Bars 7–9"]
    expect canon.letters(:viola) == "iiiiiittt......."
  })
}

// ## Cutting and restoring

const no_cut = "Only the latest cut can be restored, until the song's length next changes."

test "a cut closes up the music, and a longer song doesn't bring it back" with scenarios {
  play(() => {
    var canon = lettered_canon()
    canon.renumber(canon.cutting(7, 10))
    expect canon.letters(:first_violin) == "....aaaa...."
      and canon.letters(:viola) == "i".repeat(12)
    expect canon.suggestions() == ["5-8 Vn I to Va"] and canon.section_starts() == "A1 B7 C9"
    for length in [16, 12] {
      canon.resize_song(length)
      expect canon.letters(:viola) == "iiiiiiiiiiii...."[..length]
      expect canon.report().open_cut is none and canon.section_starts() == "A1 B7 C9"
      expect canon.ann.send(canon.restoring()) fails e and e.message == no_cut
    }
  })
}

test "Restore brings back a section and its marks, and leaves later marks on their music"
    with scenarios {
  play(() => {
    var canon = lettered_canon()
    canon.renumber(canon.cutting(9, 12))
    expect canon.section_starts() == "A1 C9"
    canon.mark(:viola, 7, 10, :comfortable)
    kill()
    start([])
    canon.renumber(canon.restoring())
    expect canon.section_starts() == "A1 B9 C13" and canon.letters(:viola) == "iiiiiicciiiiccii"
    expect canon.suggestions() == ["9-12 Vn I to Va", "5-6 Vn I to Va"]
    canon.undo(:viola)
    expect canon.letters(:viola) == "i".repeat(16)
  })
}

test "a cut trims a handover, and Restore puts back only the latest cut" with scenarios {
  play(() => {
    var canon = lettered_canon()
    canon.ann.send(canon.passing(:first_violin, :viola, 5, 12))
    canon.renumber(canon.cutting(3, 6))
    expect canon.passed_on() == ["Bars 3–8"]
    canon.renumber(canon.cutting(3, 8))
    expect canon.passed_on() == [] and canon.letters(:viola) == "iiiiii"
    canon.renumber(canon.restoring())
    expect canon.passed_on() == ["Bars 3–8"]
    expect canon.report().rewrites[0].yet_to_try == [Part.first_violin, Part.viola]
    expect canon.letters(:first_violin) == "..tttttt...."
      and canon.letters(:viola) == "iittttttiiii"
    expect canon.ann.send(canon.restoring()) fails e and e.message == no_cut
  })
}

test "restored bars aren't in a later handover, but are in a later Take back" with scenarios {
  play(() => {
    var canon = lettered_canon()
    canon.mark(:second_violin, 1, 16, :awkward)
    canon.mark(:cello, 1, 16, :idle)
    canon.ann.send(canon.passing(:first_violin, :viola, 7, 8))
    canon.mark(:viola, 7, 8, :awkward)
    canon.renumber(canon.cutting(7, 8))
    canon.ann.send(canon.passing(:second_violin, :cello, 5, 8))
    expect canon.passed_on() == ["Bars 5–8"]
    canon.ann.send(canon.taking_back(1))  // from a screen that still lists it
    canon.renumber(canon.restoring())
    expect canon.passed_on() == ["Bars 5–6 and 9–10"]
    expect canon.letters(:cello) == "iiiittiittiiiiii"
      and canon.letters(:viola) == "iiiiiittiiiiiiii"
    expect canon.letters(:first_violin) == "....aaaaaaaa...."
  })
}

test "a handover and a mark that span a cut leave its bars as they were" with scenarios {
  play(() => {
    var song = song_with_verses()
    song.renumber(song.cutting(5, 12))
    song.ann.send(song.passing(:first_violin, :viola, 3, 4))
    song.mark(:first_violin, 4, 5, :idle)
    song.renumber(song.restoring())
    expect song.marked(:first_violin)
      == ["1-2 comfortable", "3-3 try_again", "4-4 idle", "5-6 awkward High", "13-13 idle"]
    expect song.passed_on() == ["Bars 3–4"] and song.suggestions() == ["5-6 Vn I to Va"]
    song.undo(:first_violin)
    expect song.marked(:first_violin) == ["1-2 comfortable", "3-4 try_again", "5-6 awkward High"]
  })
}

test "a new title during a cut keeps the sections and the Take back inside it" with scenarios {
  play(() => {
    var song = song_with_verses()
    song.ann.send(song.passing(:first_violin, :viola, 3, 6))
    song.mark(:viola, 3, 6, :awkward)
    song.ann.send(song.taking_back(1))
    song.renumber(song.cutting(1, 8))
    renaming = Edit.of(details_of("Canon", 24), details_of("Air", 24))
    _ = song.ann.send(Server.songs.update(song.quartet_id, song.song_id, renaming, song.numbering))
    song.renumber(song.restoring())
    expect song.report().listing.details == details_of("Air", 32)
    expect song.report().sections.map(it => it.first_bar) == [1, 9, 17]
    expect song.marked(:first_violin) == verse and song.suggestions().is_empty()
    expect song.marked(:viola) == ["1-2 idle", "3-6 try_again", "7-32 idle"]
  })
}

test "sections go back as they were at Restore, unless they've really been edited" with scenarios {
  (b_start, restored) = each((7, "A1 B9 C13"), (6, "A1 B6 C13"), (8, "A1 B12 C13"))
  play(() => {
    var canon = lettered_canon()
    canon.renumber(canon.cutting(7, 10))
    _ = canon.ann.send(canon.setting_sections([("A", 1), ("B", b_start), ("C", 9)]))
    expect canon.section_starts() == "A1 B{b_start} C9"
    canon.resize_song(12)  // The length that it has isn't a change.
    canon.renumber(canon.restoring())
    expect canon.section_starts() == restored
  })
}

test "restoring a cut straight away changes nothing but the list of changes" with scenarios {
  play(() => {
    var canon = lettered_canon()
    canon.ann.send(canon.passing(:first_violin, :viola, 7, 10))
    canon.resize_song(12)
    before = canon.report()
    for first in 1..=12 {
      for last in first..=min(12, first + 10) {
        canon.renumber(canon.cutting(first, last))
        canon.renumber(canon.restoring())
        expect Report { ..canon.report(), changes: [], numbering: 0 } == before
      }
    }
  })
}

test "Undo reaches into a cut, but doesn't bring its marks back" with scenarios {
  play(() => {
    var canon = lettered_canon()
    canon.mark(:viola, 3, 6, :awkward)
    canon.renumber(canon.cutting(5, 8))
    canon.undo(:viola)
    expect canon.letters(:viola) == "i".repeat(12)
    canon.renumber(canon.restoring())
    expect canon.letters(:viola) == "i".repeat(16)
  })
}

test "a cut has to leave a bar, and only the arranger can make or restore one" with scenarios {
  play(() => {
    var canon = lettered_canon()
    before = canon.report()
    for (call, message) in [
      (canon.cutting(1, 16), "A cut has to leave at least one bar."),
      (canon.cutting(15, 17), "This song ends at bar 16."),
      (canon.restoring(), no_cut),
    ] {
      expect canon.ann.send(call) fails e and e.message == message
    }

    expect canon.report() == before
    canon.renumber(canon.cutting(2, 2))
    (after, mal) = (canon.report(), joined("mal"))
    for call in [canon.cutting(1, 2), canon.restoring()] {
      expect canon.player(:viola).send(call) fails e and e.kind is :forbidden
      expect mal.send(call) fails e and e.kind is :not_found
    }

    expect canon.report() == after
  })
}

// ## Old numbers

test "nothing that was chosen before an insertion is saved, apart from a title" with scenarios {
  play(() => {
    var canon = lettered_canon()
    (stale, sections, resizing) =
      (copy canon, canon.setting_sections([("A", 2)]), canon.resizing(12))
    canon.renumber(canon.inserting(1, 1))
    before = canon.report()
    expect stale.mark(:viola, 1, 2, :awkward) fails e and e.message == renumbered
    for call in [stale.passing(:first_violin, :viola, 6, 8), stale.inserting(1, 1)] {
      expect canon.ann.send(call) fails e and e.message == renumbered
    }

    for call in [sections, stale.setting_sections([("A", 2)])] {
      expect canon.ann.send(call) fails e and e.message == renumbered
    }

    for call in [resizing, stale.resizing(12)] {
      expect canon.ann.send(call) fails e and e.message == renumbered
    }

    expect canon.report() == before
    renaming = Edit.of(details_of("Canon", 17), details_of("Air", 17))
    expect canon.ann.send(Server.songs.update(canon.quartet_id, canon.song_id, renaming, 0)).title
      == "Air"
  })
}

test "old numbers are refused even when the song has its old length again" with scenarios {
  play(() => {
    var canon = lettered_canon()
    stale = copy canon
    canon.renumber(canon.inserting(4, 1))
    canon.renumber(canon.cutting(17, 20))
    before = canon.report()
    expect canon.suggestions() == ["9-16 Vn I to Va"]
    for call in [
      stale.cutting(1, 2),
      stale.restoring(),
      stale.passing(:first_violin, :viola, 9, 12),
    ] {
      expect canon.ann.send(call) fails e and e.message == renumbered
    }

    expect stale.resize_song(12) fails e and e.message == renumbered
    expect canon.report() == before
  })
}
