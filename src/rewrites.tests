import calls { ExportCall }
import test_tabs { css }
import server/scenarios { becomes_true }
import ../share/bars { between }
import ../share/parts { Part }
import ./main { play }
import ./marking { Rehearsal, rehearse }
import ./song_screen { listed_handovers }

pub fn passing(
  song: Rehearsal,
  giver: Part,
  receiver: Part,
  first: Int,
  last: Int,
) -> ExportCall<()> {
  handover = Handover { giver, receiver, bars: between(first, last) }
  Server.rewrites.pass_on(song.quartet_id, song.song_id, handover, "")
}

// The first violin struggles in bars 1 to 8, while the viola and the cello are idle in 3 to 10.
fn lopsided_canon() -> Rehearsal {
  canon = rehearse(10)
  canon.mark(:first_violin, 1, 8, :awkward, "Too high")
  canon.mark(:viola, 3, 10, :idle)
  canon.mark(:cello, 3, 10, :idle)
  canon
}

test "passing bars on sets aside just those two players' marks on them" with scenarios {
  play(() => {
    canon = lopsided_canon()
    canon.ann.send(passing(canon, :first_violin, :viola, 3, 6))
    expect canon.letters(:first_violin) == "aattttaa.."
    expect canon.letters(:viola) == "..ttttiiii" and canon.letters(:cello) == "..iiiiiiii"
    expect canon.report().handovers.map(it => it.bars) == [between(7, 8), between(7, 8)]

    // The viola now finds some of it awkward, which the cello could take in turn.
    canon.mark(:viola, 3, 5, :awkward)
    expect canon.report().handovers[0]
      == Handover { giver: :viola, receiver: :cello, bars: between(3, 5) }
    expect canon.report().rewrites[0].yet_to_try == [Part.first_violin, Part.viola]
    canon.mark(:viola, 6, 6, :idle)
    expect canon.report().rewrites[0].yet_to_try == [Part.first_violin]
  })
}

test "bars can't be passed on twice, or once a player has changed their mind" with scenarios {
  play(() => {
    canon = lopsided_canon()
    canon.ann.send(passing(canon, :first_violin, :viola, 3, 4))
    canon.mark(:viola, 8, 8, :comfortable)
    for call in [
      passing(canon, :first_violin, :viola, 3, 4),
      passing(canon, :first_violin, :cello, 4, 5),
      passing(canon, :first_violin, :viola, 5, 8),
      passing(canon, :viola, :first_violin, 5, 6),
    ] {
      expect canon.ann.send(call) fails e and e.message.starts_with("Those bars aren't all in")
    }
  })
}

test "a rewrite after one that was taken back still outdates every earlier mark" with scenarios {
  play(() => {
    canon = lopsided_canon()
    canon.ann.send(passing(canon, :first_violin, :viola, 3, 4))
    canon.mark(:viola, 5, 6, :idle)
    canon.ann.send(Server.rewrites.take_back(canon.quartet_id, canon.song_id, 1))
    canon.ann.send(passing(canon, :first_violin, :viola, 5, 6))
    canon.ann.send(Server.rewrites.take_back(canon.quartet_id, canon.song_id, 1))  // An old screen.
    expect canon.letters(:viola) == "..iittiiii"
  })
}

// NOTES.md asks the owner whether this should be so.
test "marks of a rewrite still count once it has been taken back" with scenarios {
  play(() => {
    canon = lopsided_canon()
    canon.ann.send(passing(canon, :first_violin, :viola, 3, 8))
    canon.mark(:first_violin, 3, 8, :idle)
    canon.mark(:viola, 3, 8, :awkward)
    canon.ann.send(Server.rewrites.take_back(canon.quartet_id, canon.song_id, 1))
    expect canon.report().handovers[0]
      == Handover { giver: :viola, receiver: :first_violin, bars: between(3, 8) }
  })
}

test "a player can't pass bars on, or take that back" with scenarios {
  play(() => {
    canon = lopsided_canon()
    taking_back = Server.rewrites.take_back(canon.quartet_id, canon.song_id, 1)
    for call in [passing(canon, :first_violin, :viola, 3, 4), taking_back] {
      expect canon.player(:viola).send(call) fails e and e.kind is :forbidden
    }
  })
}

test "the arranger passes on a phrase, and the players are asked to try it"
    with scenarios, test_tabs {
  play(() => {
    canon = lopsided_canon()
    (desk, tab) =
      (canon.ann.open_tab(canon.address()), canon.player(:viola).open_tab(canon.address()))
    desk.click("Pass on bars 3–8 from Violin I to Viola")
    desk.type("To bar", "9")
    desk.type("Note to the players", "Down an octave")
    desk.click("I've passed it on")
    expect desk.is_visible("Choose a range from bar 3 to bar 8.")
    desk.type("To bar", "7")
    desk.click("I've passed it on")
    expect listed_handovers(desk)
      == ["1 bar Bar 8 Violin I to Viola", "1 bar Bar 8 Violin I to Cello"]
    expect desk.is_visible("Waiting for Violin I and Viola")

    expect becomes_true(2s, () => tab.is_visible("Try these bars, and mark them again"))
    expect tab.texts(css(".rewrites p")) == ["Bars 3–7, Violin I to Viola", "“Down an octave”"]
    expect tab.count(css(".rewrites button, .handovers .small")) == 0

    desk.click("Take back Bars 3–7, Violin I to Viola")
    expect listed_handovers(desk)[0] == "6 bars Bars 3–8 Violin I to Viola"
  })
}
