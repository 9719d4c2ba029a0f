// The ticket's cases, as calls to the server.
import calls { Edit, ExportCall }
import server/scenarios { kill, start }
import ../share/bars { between, label_all }
import ./account { joined }
import ./main { play }
import ./marking { Rehearsal, rehearse }
import ./numbering { change_of }
import ./players { chair, seat }
import ./rewrites { passing, suggestions, taking_back }
import ./song { Section }
import ./songs { details_of }

pub fn inserting(song: Rehearsal, count: Int, before: Bar?) -> ExportCall<()> {
  Server.renumbering.insert(song.quartet_id, song.song_id, before, count, song.numbering)
}

// Each section is given as its name, which is a letter, and its first bar.
pub fn setting_sections(song: Rehearsal, starts: [(Str, Int)]) -> ExportCall<List<Section>> {
  sections = starts.map(((name, first_bar)) => Section { id: name[0], name, first_bar })
  change = Edit.of(song.report().sections, sections)
  Server.songs.set_sections(song.quartet_id, song.song_id, change, song.numbering)
}

pub fn section_starts(song: Rehearsal) -> Text {
  song.report().sections.map(it => "{it.name}{it.first_bar}").join(" ")
}

pub fn passed_on(song: Rehearsal) -> List<Text> {
  song.report().rewrites.map(it => label_all(it.rewrite.ranges))
}

// Where each of the ticket's cases starts.
pub fn lettered_canon() -> Rehearsal {
  canon = rehearse(16)
  _ = canon.ann.send(setting_sections(canon, [("A", 1), ("B", 9), ("C", 13)]))
  canon.mark(:first_violin, 5, 12, :awkward, "High")
  canon.mark(:viola, 1, 16, :idle)
  canon
}

test "inserted bars are unmarked, and the rest keep their marks, notes and sections"
    with scenarios {
  play(() => {
    var canon = lettered_canon()
    canon.renumber(inserting(canon, 4, 9))
    for _ in 0..2 {
      expect section_starts(canon) == "A1 B13 C17"
      expect canon.letters(:first_violin) == "....aaaa....aaaa...."
      expect canon.letters(:viola) == "iiiiiiii....iiiiiiii"
      expect canon.report().strips[0].stretches.map(it => it.note) == ["", "High", "", "High", ""]
      expect suggestions(canon) == ["5-8 Vn I to Va", "13-16 Vn I to Va"]
      expect canon.report().changes == [change_of(:inserted, 9, 12)]
      kill()
      start([])
    }
  })
}

test "a handover that's split stays one, and Take back leaves the inserted bars" with scenarios {
  play(() => {
    var canon = lettered_canon()
    canon.ann.send(passing(canon, :first_violin, :viola, 5, 12))
    canon.renumber(inserting(canon, 2, 9))
    expect passed_on(canon) == ["Bars 5–8 and 11–14"]
    canon.mark(:viola, 7, 12, :awkward)
    canon.mark(:cello, 1, 18, :idle)
    canon.ann.send(taking_back(canon, 1))
    expect canon.letters(:viola) == "iiiiiittaattiiiiii"
    expect suggestions(canon) == [
      "5-8 Vn I to Vc",
      "11-14 Vn I to Vc",
      "5-6 Vn I to Va",
      "9-10 Va to Vc",
      "13-14 Vn I to Va",
    ]

    canon.renumber(inserting(canon, 1, 1))
    expect canon.letters(:viola) == ".iiiiiittaattiiiiii"
    expect suggestions(canon) == [
      "6-9 Vn I to Vc",
      "12-15 Vn I to Vc",
      "6-7 Vn I to Va",
      "10-11 Va to Vc",
      "14-15 Vn I to Va",
    ]
  })
}

test "a former player's marks, their Undo and what's past the end all follow" with scenarios {
  play(() => {
    var canon = lettered_canon()
    Rehearsal { ann, quartet_id, .. } = copy canon
    vi = canon.player(:viola)
    canon.mark(:viola, 13, 16, :comfortable)
    vi.send(Server.players.remove(quartet_id, chair(ann, quartet_id, :viola).player?.id else ""))
    canon.resize_song(12)
    canon.renumber(inserting(canon, 2, 1))
    canon.renumber(inserting(canon, 1, none))
    expect canon.report().listing.details.bar_count == 15
    canon.resize_song(19)
    expect section_starts(canon) == "A3 B11 C16"
    seat(ann, quartet_id, :viola, vi)
    expect canon.letters(:viola) == "..iiiiiiiiiiii.cccc"
    vi.send(canon.undoing(:viola))
    expect canon.letters(:viola) == "..iiiiiiiiiiii.iiii"
  })
}

test "an insertion has to fit, and only the arranger can make one" with scenarios {
  play(() => {
    var canon = lettered_canon()
    before = canon.report()
    too_long = "A song can have up to 999 bars, and this one has 16."
    for (call, message) in [
      (inserting(canon, 0, 1), "Insert at least one bar."),
      (inserting(canon, 984, 1), too_long),
      (inserting(canon, Int.max_value(), none), too_long),
      (inserting(canon, 1, 18), "This song ends at bar 16."),
    ] {
      expect canon.ann.send(call) fails e and e.message == message
    }

    expect canon.player(:viola).send(inserting(canon, 1, 1)) fails e and e.kind is :forbidden
    expect joined("mal").send(inserting(canon, 1, 1)) fails e and e.kind is :not_found
    expect canon.report() == before

    canon.renumber(inserting(canon, 983, 1))
    expect canon.letters(:first_violin) == "{".".repeat(987)}aaaaaaaa...."
  })
}

// ## Old numbers

pub const renumbered = "The bars have been renumbered, so check the chart and start again."

test "nothing that was chosen before an insertion is saved, apart from a title" with scenarios {
  play(() => {
    var canon = lettered_canon()
    (stale, sections, resizing) =
      (copy canon, setting_sections(canon, [("A", 2)]), canon.resizing(12))
    canon.renumber(inserting(canon, 1, 1))
    before = canon.report()
    expect stale.mark(:viola, 1, 2, :awkward) fails e and e.message == renumbered
    for call in [passing(stale, :first_violin, :viola, 6, 8), inserting(stale, 1, 1)] {
      expect canon.ann.send(call) fails e and e.message == renumbered
    }

    for call in [sections, setting_sections(stale, [("A", 2)])] {
      expect canon.ann.send(call) fails e and e.message == renumbered
    }

    for call in [resizing, stale.resizing(12)] {
      expect canon.ann.send(call) fails e and e.message == renumbered
    }

    expect canon.report() == before
    renaming = Edit.of(details_of("Canon", 17), details_of("Air", 17))
    expect canon.ann.send(Server.songs.update(canon.quartet_id, canon.song_id, renaming, 0)).title
      == "Air"
  })
}
