// Two calls that touch the same rows at the same time. Whichever is saved first, the other has to
// go by what it saved.
import calls { ExportCall }
import tasks
import server/scenarios { TestClient, wait }
import ../share/parts { Part }
import ./account { joined }
import ./main { play }
import ./players
import ./quartets
import ./rehearsal { ann_and_her_quartet, chair, new_code, rehearse, seat }

// How long the first call starts before the second, or after it if that's negative. A scene is only
// tried in a few orders, and each of these gets its own. A call takes about 8 ms.
fn each_lead() -> Duration { 2ms * each(-5..=5) }

// Makes both calls, and returns whether each was accepted.
fn race<A: Owned, B: Owned>(
  lead: Duration,
  first: (TestClient, ExportCall<A>),
  second: (TestClient, ExportCall<B>),
) -> (Bool, Bool) {
  simulate(
    only: [],
    () => tasks.all(
      () => is_accepted_after(max(0ms, 0ms - lead), first.0, first.1),
      () => is_accepted_after(max(0ms, lead), second.0, second.1),
    ),
  )
}

fn is_accepted_after<T: Owned>(delay: Duration, client: TestClient, call: ExportCall<T>) -> Bool {
  wait(delay)
  status = client.post_call(call).status()
  expect status < 500
  status == 200
}

test "two overlapping ranges from two devices are saved one after the other" with scenarios {
  lead = each_lead()
  play(() => {
    canon = rehearse(4)
    vi = canon.player(:viola)
    expect race(
      lead,
      (vi, canon.marking(:viola, 1, 3, :awkward)),
      (vi, canon.marking(:viola, 2, 4, :idle)),
    ) == (true, true)
    both = canon.letters(:viola)
    vi.send(canon.undoing(:viola))
    expect (both, canon.letters(:viola)) is ("aiii", "aaa.") | ("aaai", ".iii")
  })
}

test "a mark that races a handover either stops it, or counts as trying it" with scenarios {
  lead = each_lead()
  play(() => {
    canon = rehearse(4)
    canon.mark(:cello, 1, 4, :awkward)
    canon.mark(:viola, 1, 4, :idle)
    (is_passed, is_marked) = race(
      lead,
      (canon.ann, canon.passing(:cello, :viola, 1, 4)),
      (canon.player(:viola), canon.marking(:viola, 1, 2, :comfortable)),
    )
    expect is_marked
    if is_passed {
      expect canon.letters(:viola) == "cctt" and canon.letters(:cello) == "tttt"
    } else {
      expect canon.letters(:viola) == "ccii" and canon.letters(:cello) == "aaaa"
    }
  })
}

test "a mark that races Take back is set aside whole, or counts whole" with scenarios {
  lead = each_lead()
  play(() => {
    canon = rehearse(4)
    canon.mark(:cello, 1, 4, :awkward)
    canon.mark(:viola, 1, 4, :idle)
    canon.ann.send(canon.passing(:cello, :viola, 1, 4))
    expect race(
      lead,
      (canon.ann, canon.taking_back(1)),
      (canon.player(:viola), canon.marking(:viola, 1, 2, :comfortable)),
    ) == (true, true)
    expect canon.letters(:viola) is "ttii" | "ccii"
    expect canon.letters(:cello) == "aaaa"
  })
}

test "the same bars aren't passed to two players at once" with scenarios {
  lead = each_lead()
  play(() => {
    canon = rehearse(4)
    canon.mark(:first_violin, 1, 4, :awkward)
    for part in [Part.viola, Part.cello] { canon.mark(part, 1, 4, :idle) }
    (to_viola, to_cello) = race(
      lead,
      (canon.ann, canon.passing(:first_violin, :viola, 1, 4)),
      (canon.ann, canon.passing(:first_violin, :cello, 1, 4)),
    )
    expect to_viola != to_cello
    expect canon.report().rewrites.map(it => it.rewrite.receiver)
      == [if to_viola { Part.viola } else { Part.cello }]
  })
}

test "a mark that races the shortening of its song is saved whole, or refused" with scenarios {
  lead = each_lead()
  play(() => {
    canon = rehearse(4)
    (is_shortened, is_marked) = race(
      lead,
      (canon.ann, canon.resizing(2)),
      (canon.player(:viola), canon.marking(:viola, 2, 4, :idle)),
    )
    expect is_shortened
    canon.resize_song(4)
    if is_marked {
      expect canon.letters(:viola) == ".iii"
    } else {
      expect canon.letters(:viola) == "...."
    }
  })
}

test "a mark that races a renumbering stays with its music, or is refused" with scenarios {
  lead = each_lead()
  is_restore = each(false, true)
  play(() => {
    var canon = rehearse(6)
    canon.renumber(canon.cutting(2, 3))
    (is_renumbered, is_marked) = race(
      lead,
      (canon.ann, if is_restore { canon.restoring() } else { canon.inserting(2, 2) }),
      (canon.player(:viola), canon.marking(:viola, 1, 2, :idle)),
    )
    expect is_renumbered
    if is_marked {
      expect canon.letters(:viola) == "i..i.."
    } else {
      expect canon.letters(:viola) == "......"
    }
  })
}

test "a copy that races a mark from another device is made before it or after it" with scenarios {
  lead = each_lead()
  play(() => {
    canon = rehearse(6)
    canon.mark(:viola, 1, 3, :awkward)
    vi = canon.player(:viola)
    expect race(
      lead,
      (vi, canon.copying(:viola, 1, 3, 4)),
      (vi, canon.marking(:viola, 3, 4, :idle)),
    ) == (true, true)
    both = canon.letters(:viola)
    vi.send(canon.undoing(:viola))
    expect (both, canon.letters(:viola)) is ("aaiiaa", "aaaaaa") | ("aaiaai", "aaii..")
  })
}

test "a copy that races a renumbering stays with its music, or is refused" with scenarios {
  lead = each_lead()
  is_restore = each(false, true)
  play(() => {
    var canon = rehearse(6)
    canon.renumber(canon.cutting(4, 5))
    canon.mark(:viola, 1, 2, :idle)
    (is_renumbered, is_copied) = race(
      lead,
      (canon.ann, if is_restore { canon.restoring() } else { canon.inserting(2, 4) }),
      (canon.player(:viola), canon.copying(:viola, 1, 2, 3)),
    )
    expect is_renumbered
    expect canon.letters(:viola) == (if is_copied { "iii..i" } else { "ii...." })
  })
}

test "the same cut from two devices is made once" with scenarios {
  lead = each_lead()
  play(() => {
    canon = rehearse(6)
    canon.mark(:viola, 3, 4, :idle)
    (one, other) = race(lead, (canon.ann, canon.cutting(1, 2)), (canon.ann, canon.cutting(1, 2)))
    expect one != other and canon.letters(:viola) == "ii.."
  })
}

test "a chair goes to its guest or to the arranger, and never to both" with scenarios {
  lead = each_lead()
  play(() => {
    ((ann, id), bo) = (ann_and_her_quartet(), joined("bo"))
    accepting = Server.players.accept(new_code(ann, id, :viola))
    (is_bos, is_anns) = race(lead, (bo, accepting), (ann, Server.players.take_chair(id, :viola)))
    expect is_bos != is_anns
    viola = chair(ann, id, :viola)
    expect viola.link is none
    if is_bos { expect viola.player?.name == "bo" } else { expect viola.player?.name == "ann" }
  })
}

test "a player who opens another chair's link as they're removed doesn't get it" with scenarios {
  lead = each_lead()
  play(() => {
    ((ann, id), bo) = (ann_and_her_quartet(), joined("bo"))
    removal = Server.players.remove(id, seat(ann, id, :viola, bo))
    accepting = Server.players.accept(new_code(ann, id, :cello))
    expect race(lead, (ann, removal), (bo, accepting)) == (true, false)
    expect bo.send(Server.quartets.mine()).is_empty()
  })
}
