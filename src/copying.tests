// A player copies their marks to a repeat, by calls to the server.
import server/scenarios { kill, start }
import ../share/parts { Part }
import ./account { joined }
import ./main { play }
import ./rehearsal { renumbered, song_with_verses, verse }

pub const outside = "The repeat has to lie wholly within the song, from bar 1 to bar 32."
pub const in_place = "The repeat can't begin where the selection does."

pub const nothing_to_copy =
  "There's nothing to copy. The selection is unmarked, or to be tried again."

test "copies are ordinary marks, and marking either passage leaves the other" with scenarios {
  play(() => {
    song = song_with_verses()
    song.copy_marks(:first_violin, 1, 8, 17)
    expect song.marked(:first_violin) == verse + ["17-18 comfortable", "19-22 awkward High"]
    expect song.suggestions() == ["3-6 Vn I to Va", "19-22 Vn I to Va"]
    song.mark(:first_violin, 3, 6, :comfortable)
    song.mark(:first_violin, 17, 17, :idle)
    for _ in 0..2 {
      expect song.marked(:first_violin)
        == ["1-6 comfortable", "17-17 idle", "18-18 comfortable", "19-22 awkward High"]
      expect song.suggestions() == ["19-22 Vn I to Va"] and song.letters(:viola) == "i".repeat(32)
      kill()
      start([])
    }
  })
}

test "an unmarked bar leaves the repeat's as it was, and one Undo takes back the rest"
    with scenarios {
  times = each(1, 2)  // The second changes nothing, and nor does its Undo.
  play(() => {
    song = song_with_verses()
    song.mark(:first_violin, 16, 25, :idle, "Rest")
    for _ in 0..times { song.copy_marks(:first_violin, 1, 8, 17) }
    expect song.marked(:first_violin)
      == verse + ["16-16 idle Rest", "17-18 comfortable", "19-22 awkward High", "23-25 idle Rest"]
    copied = song.marked(:first_violin)
    song.undo(:first_violin)
    expect song.marked(:first_violin)
      == (if times == 1 { verse + ["16-25 idle Rest"] } else { copied })
  })
}

test "Undo after a copy that changes nothing changes no bar, and is used up" with scenarios {
  play(() => {
    song = song_with_verses()
    song.copy_marks(:first_violin, 1, 8, 17)
    song.mark(:first_violin, 9, 12, :awkward)
    song.copy_marks(:first_violin, 1, 8, 17)
    song.undo(:first_violin)
    expect song.marked(:first_violin)
      == verse + ["9-12 awkward", "17-18 comfortable", "19-22 awkward High"]
    expect song.undo(:first_violin) fails e and e.message == "There's nothing left to undo."
  })
}

test "a repeat that overlaps the selection gets what that had beforehand" with scenarios {
  play(() => {
    song = song_with_verses()
    song.copy_marks(:first_violin, 1, 6, 3)
    expect song.marked(:first_violin) == ["1-4 comfortable", "5-8 awkward High"]
    expect song.suggestions() == ["5-8 Vn I to Va"]
    song.undo(:first_violin)
    song.copy_marks(:first_violin, 3, 6, 1)
    expect song.marked(:first_violin) == ["1-6 awkward High"]
      and song.suggestions() == ["1-6 Vn I to Va"]
  })
}

test "a refused copy says why, and changes neither the marks nor Undo" with scenarios {
  play(() => {
    song = song_with_verses()
    for to in [26, 0, -1, 33, 1000] {
      expect song.copy_marks(:first_violin, 1, 8, to) fails e and e.message == outside
    }

    expect song.copy_marks(:first_violin, 1, 8, 1) fails e and e.message == in_place
    expect song.copy_marks(:first_violin, 9, 16, 17) fails e and e.message == nothing_to_copy
    expect song.marked(:first_violin) == verse
    song.undo(:first_violin)
    expect song.marked(:first_violin) == ["1-2 comfortable"]
  })
}

test "a repeat can end at the song's last bar" with scenarios {
  play(() => {
    song = song_with_verses()
    song.copy_marks(:first_violin, 1, 8, 25)
    expect song.marked(:first_violin) == verse + ["25-26 comfortable", "27-30 awkward High"]
  })
}

test "marks past a shortened song's end aren't copied, or lost" with scenarios {
  play(() => {
    song = song_with_verses()
    song.resize_song(4)
    expect song.copy_marks(:first_violin, 4, 5, 1) fails e
      and e.message == "This song ends at bar 4."
    song.copy_marks(:first_violin, 1, 2, 3)
    song.resize_song(32)
    expect song.marked(:first_violin) == ["1-4 comfortable", "5-6 awkward High"]
  })
}

test "a copy onto bars that were passed on counts as trying them" with scenarios {
  play(() => {
    song = song_with_verses()
    song.mark(:first_violin, 17, 22, :awkward)
    song.ann.send(song.passing(:first_violin, :viola, 17, 22))
    song.copy_marks(:first_violin, 1, 8, 17)
    expect song.marked(:first_violin) == verse + ["17-18 comfortable", "19-22 awkward High"]
    expect song.report().rewrites.map(it => it.yet_to_try) == [[Part.viola]]
    expect song.suggestions() == ["3-6 Vn I to Va"]

    song.ann.send(song.taking_back(1))
    expect song.marked(:first_violin) == verse + ["17-22 try_again"]
  })
}

test "a bar that's to be tried again isn't copied" with scenarios {
  is_taken_back = each(false, true)
  play(() => {
    song = song_with_verses()
    song.mark(:first_violin, 17, 24, :idle, "Rest")
    song.ann.send(song.passing(:first_violin, :viola, 3, 4))
    if is_taken_back {
      song.mark(:first_violin, 3, 4, :awkward, "Worse")
      song.ann.send(song.taking_back(1))
    }

    expect song.copy_marks(:first_violin, 3, 4, 19) fails e and e.message == nothing_to_copy
    song.copy_marks(:first_violin, 1, 8, 17)
    expect song.letters(:first_violin) == "ccttaa..........cciiaaii........"
    expect song.suggestions() == ["5-6 Vn I to Va", "21-22 Vn I to Va"]
  })
}

test "a copy that was chosen before a renumbering is refused" with scenarios {
  play(() => {
    var song = song_with_verses()
    out_of_date = song.copying(:first_violin, 1, 8, 17)
    song.renumber(song.inserting(2, 1))
    expect song.player(:first_violin).send(out_of_date) fails e and e.message == renumbered
    song.copy_marks(:first_violin, 3, 10, 19)
    expect song.letters(:first_violin) == "..ccaaaa..........ccaaaa.........."
  })
}

test "a copy doesn't cover the bars of a cut that's restored" with scenarios {
  play(() => {
    var song = song_with_verses()
    song.renumber(song.cutting(19, 20))
    song.copy_marks(:first_violin, 1, 8, 17)
    song.renumber(song.restoring())
    expect song.marked(:first_violin) == verse + ["17-18 comfortable", "21-24 awkward High"]
  })
}

test "cut bars aren't copied, and keep their own marks" with scenarios {
  play(() => {
    var song = song_with_verses()
    song.renumber(song.cutting(2, 3))
    song.copy_marks(:first_violin, 1, 4, 15)
    song.renumber(song.restoring())
    expect song.marked(:first_violin) == verse + ["17-17 comfortable", "18-20 awkward High"]
  })
}

test "nobody else can copy in a player's part" with scenarios {
  play(() => {
    song = song_with_verses()
    (call, before) = (song.copying(:first_violin, 1, 8, 17), song.report())
    for other in [copy song.ann, song.player(:viola)] {
      expect other.send(call) fails e and e.kind is :forbidden
    }

    expect joined("mal").send(call) fails e and e.kind is :not_found
    expect song.report() == before
  })
}

test "a copy is saved whole or not at all, even if the server crashes or its disk fails"
    with scenarios {
  play(() => {
    song = song_with_verses()
    same_call = song.player(:first_violin).with_header("idempotency-key", "first-copy")
    _ = simulate(() => same_call.post_call(song.copying(:first_violin, 1, 6, 3)))
    copied: List<Text> = ["1-4 comfortable", "5-8 awkward High"]
    expect song.marked(:first_violin) == copied or song.marked(:first_violin) == verse

    // The page sends it again, since it may have had no answer.
    same_call.send(song.copying(:first_violin, 1, 6, 3))
    expect song.marked(:first_violin) == copied
    song.undo(:first_violin)
    expect song.marked(:first_violin) == verse
  })
}
