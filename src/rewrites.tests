import test_tabs { css }
import server/scenarios { becomes_true, kill, start }
import ../share/bars { between }
import ../share/parts { Part }
import ./handovers
import ./main { play }
import ./rehearsal { Rehearsal, rehearse, seat }
import ./screens { listed_handovers, strip_labels }

// The first violin struggles in bars 1 to 8, while the viola and the cello are idle in 3 to 10.
fn lopsided_canon() -> Rehearsal {
  canon = rehearse(10)
  canon.mark(:first_violin, 1, 8, :awkward, "Too high")
  canon.mark(:viola, 3, 10, :idle)
  canon.mark(:cello, 3, 10, :idle)
  canon
}

test "passing bars on sets aside just those two players' marks on them" with scenarios {
  play(() => {
    canon = lopsided_canon()
    canon.ann.send(canon.passing(:first_violin, :viola, 3, 6))
    expect canon.letters(:first_violin) == "aattttaa.."
    expect canon.letters(:viola) == "..ttttiiii" and canon.letters(:cello) == "..iiiiiiii"
    expect canon.report().handovers.map(it => it.bars) == [between(7, 8), between(7, 8)]

    // The viola now finds some of it awkward, which the cello could take in turn.
    canon.mark(:viola, 3, 5, :awkward)
    expect canon.report().handovers[0]
      == Handover { giver: :viola, receiver: :cello, bars: between(3, 5) }
    expect canon.report().rewrites[0].yet_to_try == [Part.first_violin, Part.viola]
    canon.mark(:viola, 6, 6, :idle)
    expect canon.report().rewrites[0].yet_to_try == [Part.first_violin]
  })
}

test "bars can't be passed on twice, or once a player has changed their mind" with scenarios {
  play(() => {
    canon = lopsided_canon()
    canon.ann.send(canon.passing(:first_violin, :viola, 3, 4))
    canon.mark(:viola, 8, 8, :comfortable)
    for call in [
      canon.passing(:first_violin, :viola, 3, 4),
      canon.passing(:first_violin, :cello, 4, 5),
      canon.passing(:first_violin, :viola, 5, 8),
      canon.passing(:viola, :first_violin, 5, 6),
    ] {
      expect canon.ann.send(call) fails e and e.message.starts_with("Those bars aren't all in")
    }
  })
}

test "a rewrite after one that was taken back still outdates every earlier mark" with scenarios {
  play(() => {
    canon = lopsided_canon()
    canon.ann.send(canon.passing(:first_violin, :viola, 3, 4))
    canon.mark(:viola, 5, 6, :idle)
    canon.ann.send(canon.taking_back(1))
    canon.ann.send(canon.passing(:first_violin, :viola, 5, 6))
    canon.ann.send(canon.taking_back(1))  // An old screen.
    expect canon.letters(:viola) == "..iittiiii"
  })
}

test "a player can't pass bars on, or take that back" with scenarios {
  play(() => {
    canon = lopsided_canon()
    for call in [canon.passing(:first_violin, :viola, 3, 4), canon.taking_back(1)] {
      expect canon.player(:viola).send(call) fails e and e.kind is :forbidden
    }
  })
}

test "the arranger passes on a phrase, and the players are asked to try it"
    with scenarios, test_tabs {
  play(() => {
    canon = lopsided_canon()
    (desk, tab) =
      (canon.ann.open_tab(canon.address()), canon.player(:viola).open_tab(canon.address()))
    desk.click("Pass on bars 3–8 from Violin I to Viola")
    desk.type("To bar", "9")
    desk.type("Note to the players", "Down an octave")
    desk.click("I've passed it on")
    expect desk.is_visible("Choose a range from bar 3 to bar 8.")
    desk.type("To bar", "7")
    desk.click("I've passed it on")
    expect listed_handovers(desk)
      == ["1 bar Bar 8 Violin I to Viola", "1 bar Bar 8 Violin I to Cello"]
    expect desk.is_visible("Waiting for Violin I and Viola")

    expect becomes_true(2s, () => tab.is_visible("Try these bars, and mark them again"))
    expect tab.texts(css(".rewrites p")) == ["Bars 3–7, Violin I to Viola", "“Down an octave”"]
    expect tab.count(css(".rewrites button, .handovers .small")) == 0

    desk.click("Take back Bars 3–7, Violin I to Viola")
    desk.click(css("dialog button", text: "Take back"))
    expect listed_handovers(desk)[0] == "6 bars Bars 3–8 Violin I to Viola"
  })
}

// ## Taking a handover back

// Bars 1 to 8 of 16 have gone from the first violin to the viola, which made revision 1.
fn rewritten_canon() -> Rehearsal {
  canon = rehearse(16)
  canon.mark(:first_violin, 1, 8, :awkward)
  canon.mark(:viola, 1, 8, :idle)
  canon.ann.send(canon.passing(:first_violin, :viola, 1, 8))
  canon
}

test "marks of a rewrite that's taken back have to be tried again" with scenarios {
  play(() => {
    canon = rewritten_canon()
    canon.mark(:first_violin, 1, 4, :idle)
    canon.mark(:viola, 1, 4, :awkward)
    canon.ann.send(canon.taking_back(1))
    for _ in 0..2 {
      expect canon.suggestions() == ["5-8 Vn I to Va"] and canon.report().rewrites.is_empty()
      expect canon.letters(:first_violin) == "ttttaaaa........"
      expect canon.letters(:viola) == "ttttiiii........"
      expect canon.ann.send(canon.passing(:viola, :first_violin, 1, 4)) fails e
        and e.message.starts_with("Those bars aren't all in")
      kill()
      start([])
    }

    canon.mark(:first_violin, 1, 4, :awkward)
    canon.mark(:viola, 1, 4, :idle)
    expect canon.suggestions() == ["1-8 Vn I to Va"]
    canon.undo(:viola)
    expect canon.letters(:viola) == "ttttiiii........" and canon.suggestions() == ["5-8 Vn I to Va"]
  })
}

test "Take back leaves marks on other bars, and in other parts" with scenarios {
  play(() => {
    canon = rewritten_canon()
    canon.mark(:viola, 7, 12, :awkward)
    canon.mark(:cello, 1, 16, :idle)
    canon.ann.send(canon.taking_back(1))
    expect canon.letters(:viola) == "iiiiiittaaaa...." and canon.letters(:cello) == "i".repeat(16)
    expect canon.suggestions() == ["1-8 Vn I to Vc", "1-6 Vn I to Va", "9-12 Va to Vc"]
  })
}

test "bars that were passed on twice are taken back one handover at a time" with scenarios {
  play(() => {
    canon = rewritten_canon()
    canon.mark(:viola, 1, 8, :awkward)
    canon.mark(:cello, 1, 8, :idle)
    canon.ann.send(canon.passing(:viola, :cello, 1, 8))
    canon.ann.send(canon.taking_back(2))
    expect canon.suggestions() == ["1-8 Va to Vc"]
    canon.ann.send(canon.taking_back(1))
    expect canon.letters(:viola) == "tttttttt........" and canon.suggestions() == ["1-8 Vn I to Vc"]
  })
}

test "a mark that was hidden at Take back comes back as \"Try again\", without its note"
    with scenarios {
  is_away = each(false, true)
  play(() => {
    canon = rewritten_canon()
    Rehearsal { ann, quartet_id, .. } = canon
    canon.mark(:viola, 5, 9, :awkward, "Leaps")
    leaving = canon.removing(:viola)
    if is_away { canon.player(:viola).send(leaving) } else { canon.resize_song(4) }
    ann.send(canon.taking_back(1))
    if is_away {
      seat(ann, quartet_id, :viola, canon.player(:viola))
    } else {
      canon.resize_song(16)
    }

    expect canon.letters(:viola) == "iiiitttta......."
    expect canon.report().strips[Int(Part.viola)].stretches.map(it => it.note)
      == ["", "", "Leaps", ""]
  })
}

test "a Take back that's sent again leaves the marks that were made since" with scenarios {
  play(() => {
    canon = rewritten_canon()
    canon.mark(:viola, 1, 4, :awkward)
    canon.ann.send(canon.taking_back(1))
    canon.mark(:viola, 1, 2, :awkward)
    canon.ann.send(canon.taking_back(1))
    expect canon.letters(:viola) == "aattiiii........"
  })
}

test "Take back asks first, and the players then have those bars to mark"
    with scenarios, test_tabs {
  play(() => {
    canon = rewritten_canon()
    canon.mark(:first_violin, 1, 4, :idle)
    canon.mark(:viola, 1, 3, :awkward)
    (before, desk) = (canon.report(), canon.ann.open_tab(canon.address()))
    tab = canon.player(:viola).open_tab("/quartets/{canon.quartet_id}")
    expect tab.texts(css("td .badge.primary")) == ["13 bars"]  // 4 to 16
    desk.click("Take back Bars 1–8, Violin I to Viola")
    expect desk.is_visible(
      "The music goes back to how it was, and marks made of the rewritten bars will have to be tried again."
    )
    desk.click("Cancel")
    expect canon.report() == before

    desk.click("Take back Bars 1–8, Violin I to Viola")
    desk.click(css("dialog button", text: "Take back"))
    expect listed_handovers(desk) == ["4 bars Bars 5–8 Violin I to Viola"]
    expect strip_labels(desk, :first_violin)[..2]
      == ["Violin I, bars 1–4: try again", "Violin I, bars 5–8: awkward"]
    expect strip_labels(desk, :viola)[..2]
      == ["Viola, bars 1–3: try again", "Viola, bars 4–8: idle"]
    expect not desk.is_visible("Passed on")
    expect becomes_true(2s, () => tab.texts(css("td .badge.primary")) == ["11 bars"])
  })
}
