import calls
import tasks
import server/scenarios { kill, start, wait }
import ./account { joined }
import ./main { play }
import ./players
import ./rehearsal { Rehearsal, details_of, rehearse, seat }
import ./songs

test "a new range replaces just the bars it covers, in just that part and song" with scenarios {
  play(() => {
    canon = rehearse(10)
    air_id = canon.ann.send(Server.songs.add(canon.quartet_id, details_of("Air", 4)))
    canon.mark(:cello, 1, 10, :idle)
    canon.mark(:viola, 2, 9, :awkward)
    canon.mark(:viola, 4, 5, :comfortable)
    canon.mark(:viola, 8, 8, none)
    expect canon.letters(:viola) == ".aaccaa.a." and canon.letters(:cello) == "iiiiiiiiii"
    expect Rehearsal { ..canon, song_id: air_id }.letters(:viola) == "...."
  })
}

test "nobody else can mark a part, or undo its marks" with scenarios {
  play(() => {
    canon = rehearse(4)
    canon.mark(:viola, 1, 4, :idle)
    for call in [canon.marking(:viola, 1, 2, :awkward), canon.undoing(:viola)] {
      for other in [copy canon.ann, canon.player(:cello)] {
        expect other.send(call) fails e
          and e.message == "You can only mark your own part, and you don't play the viola."
      }
    }

    expect joined("mal").send(canon.marking(:viola, 1, 2, :awkward)) fails e
      and e.kind is :not_found
    expect canon.letters(:viola) == "iiii"
  })
}

test "shortening a song hides marks, and lengthening it brings them back" with scenarios {
  play(() => {
    canon = rehearse(8)
    canon.mark(:viola, 3, 8, :idle)
    canon.mark(:cello, 6, 8, :awkward)
    canon.resize_song(5)
    expect canon.letters(:viola) == "..iii" and canon.report().handovers.is_empty()
    expect canon.player(:viola).send(canon.marking(:viola, 5, 6, :awkward)) fails e
      and e.message == "This song ends at bar 5."
    canon.resize_song(9)
    expect canon.letters(:viola) == "..iiiiii." and canon.report().handovers.size == 1
  })
}

test "marks that Undo brings back past a shortened song's end stay hidden" with scenarios {
  play(() => {
    canon = rehearse(8)
    canon.mark(:cello, 1, 8, :awkward)
    canon.mark(:viola, 7, 8, :idle)
    canon.mark(:viola, 7, 8, none)
    canon.resize_song(5)
    canon.undo(:viola)
    expect canon.letters(:viola) == "....." and canon.report().handovers.is_empty()
    canon.resize_song(8)
    expect canon.letters(:viola) == "......ii"
  })
}

test "a stand-in starts afresh, and the usual player's marks come back with them" with scenarios {
  play(() => {
    (canon, dee) = (rehearse(4), joined("dee"))
    Rehearsal { ann, quartet_id, .. } = canon
    canon.mark(:viola, 1, 4, :idle)
    ann.send(canon.removing(:viola))
    expect canon.mark(:viola, 1, 1, :awkward) fails e and e.kind is :not_found

    dee_id = seat(ann, quartet_id, :viola, dee)
    dee.send(canon.marking(:viola, 1, 2, :awkward))
    expect canon.letters(:viola) == "aa.."
    dee.send(Server.players.remove(quartet_id, dee_id))
    seat(ann, quartet_id, :viola, canon.player(:viola))
    expect canon.letters(:viola) == "iiii"
  })
}

test "Undo takes back the latest change that the player has seen, once" with scenarios {
  play(() => {
    canon = rehearse(4)
    canon.mark(:viola, 1, 4, :idle)
    out_of_date = canon.undoing(:viola)
    canon.mark(:viola, 2, 3, :awkward)
    expect canon.player(:viola).send(out_of_date) fails e and e.code == "changed_elsewhere"
    canon.undo(:viola)
    expect canon.letters(:viola) == "iiii"
    expect canon.undo(:viola) fails e and e.message == "There's nothing left to undo."
  })
}

test "no mark is lost when everyone marks at once, on two devices each" with scenarios {
  gap = 1ms * each(0..8)  // between one call's start and the next's
  play(() => {
    canon = rehearse(4)
    simulate(only: [], () => {
      _ = tasks.map_index(8, i => {
        wait(gap * i)
        part = Part.all[i / 2]
        if i % 2 == 0 { canon.mark(part, 1, 2, :awkward) } else { canon.mark(part, 3, 4, :idle) }
      })

      for part in Part.all { expect canon.letters(part) == "aaii" }
    })
  })
}

test "a mark that's sent again after a restart doesn't replace a later one" with scenarios {
  play(() => {
    canon = rehearse(4)
    same_call = canon.player(:viola).with_header("idempotency-key", "first-mark")
    same_call.send(canon.marking(:viola, 1, 4, :idle))
    canon.mark(:viola, 2, 2, :awkward)
    kill()
    start([])
    same_call.send(canon.marking(:viola, 1, 4, :idle))
    expect canon.letters(:viola) == "iaii"
  })
}

test "a mark is saved whole or not at all, even if the server crashes or its disk fails"
    with scenarios {
  play(() => {
    canon = rehearse(6)
    canon.mark(:viola, 1, 6, :idle)
    same_call = canon.player(:viola).with_header("idempotency-key", "second-mark")
    _ = simulate(() => same_call.post_call(canon.marking(:viola, 3, 4, :awkward)))
    letters = canon.letters(:viola)
    expect letters == "iiaaii" or letters == "iiiiii"

    // The page sends it again, since it may have had no answer.
    same_call.send(canon.marking(:viola, 3, 4, :awkward))
    expect canon.letters(:viola) == "iiaaii"
  })
}

test "a mark that arrives after its song was deleted is refused" with scenarios {
  play(() => {
    canon = rehearse(4)
    canon.mark(:viola, 1, 4, :idle)
    canon.ann.send(Server.songs.delete(canon.quartet_id, Seen.of(canon.report().listing)))
    expect canon.mark(:viola, 1, 2, :awkward) fails e and e.message == "That song has been deleted."
  })
}
