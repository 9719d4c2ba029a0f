// Each of these plays a scene twice, changing only one of a quartet's secrets, and fails if any
// route then sends an outsider something different.
import server/scenarios { Reply, TestClient, anonymous }
import server/two_worlds
import ./account { joined }
import ./main { play }
import ./rehearsal { Rehearsal, ann_and_her_quartet, details_of, new_code, seat }

// Ann plays the second violin, and Vi the viola. Cleo played the cello until she was removed. Lou
// has a link to that chair, and a quartet of his own.
data Cast { canon: Rehearsal, cleo: TestClient, lou: TestClient }

fn set_up() -> Cast {
  (ann, quartet_id) = ann_and_her_quartet()
  (vi, cleo, lou) = (joined("vi"), joined("cleo"), joined("lou"))
  song_id = ann.send(Server.songs.add(quartet_id, details_of("Canon", 8)))
  canon = Rehearsal { ann, players: [anonymous(), ann, vi, cleo], quartet_id, song_id }
  ann.send(Server.players.take_chair(quartet_id, :second_violin))
  seat(ann, quartet_id, :viola, vi)
  cleo_id = seat(ann, quartet_id, :cello, cleo)
  canon.mark(:second_violin, 1, 8, :awkward)
  for part in [Part.viola, Part.cello] { canon.mark(part, 1, 8, :idle) }
  ann.send(Server.players.remove(quartet_id, cleo_id))
  expect lou.send(Server.players.invitation(new_code(ann, quartet_id, :cello))).part is :cello
  _ = lou.send(Server.songs.add(lou.send(Server.quartets.start("Elm")), details_of("Jig", 8)))
  Cast { canon, cleo, lou }
}

type Secret = new_song | title | sections | rewrite | cut | mark

fn save_secret(canon: Rehearsal, secret: Secret) -> Reply {
  Rehearsal { ann, quartet_id, song_id, .. } = canon
  air = details_of("Air", 9)
  match secret {
    :new_song => ann.post_call(Server.songs.add(quartet_id, air))
    :title => ann.post_call(
      Server.songs.update(quartet_id, song_id, Edit.of(details_of("Canon", 8), air), 0)
    )
    :sections => ann.post_call(canon.setting_sections([("A", 3)]))
    :rewrite => ann.post_call(canon.passing(:second_violin, :viola, 1, 4))
    :cut => ann.post_call(canon.cutting(3, 4))
    :mark => ann.post_call(canon.marking(:second_violin, 1, 2, :idle, "Bored"))
  }
}

// two_worlds can't try every pair of ids, so this asks about the song under each quartet that the
// outsider knows of.
fn ask_about(outsider: TestClient, canon: Rehearsal) {
  own_ids = outsider.send(Server.quartets.mine()).map(it => it.id)
  for quartet_id in own_ids + [canon.quartet_id] {
    _ = outsider.post_call(Server.songs.one(quartet_id, canon.song_id))
    _ = outsider.post_call(Server.songs.next(quartet_id, canon.song_id))
    _ = outsider.post_call(Server.marking.can_undo(quartet_id, canon.song_id))
    for numbering in 0..2 {
      guess = Rehearsal { ..canon, quartet_id, numbering }
      _ = outsider.post_call(guess.restoring())
      _ = outsider.post_call(guess.copying(:cello, 1, 2, 5))
      _ = outsider.post_call(guess.passing(:second_violin, :viola, 1, 2))
    }
  }
}

test "neither a removed player nor someone with a link can tell what a quartet has saved"
    with scenarios {
  set_time_limit(5m)
  secret = Secret.all[each(0..Secret.all.size)]
  two_worlds.run(play, worlds => {
    Cast { canon, cleo, lou } = set_up()
    _ = worlds.secretly(owner: canon.ann, outsiders: [cleo, lou], () => save_secret(canon, secret))
    for outsider in [cleo, lou] { ask_about(outsider, canon) }
  })
}

// Outsiders try every word that the secret's owner is sent, and a code is meant to work for whoever
// has it. So Ann never reads this one, and Dee stands in as the owner by starting a quartet in the
// same step.
test "only the arranger can tell what an invitation's code is, or that there is one"
    with scenarios {
  set_time_limit(5m)
  replaces_a_code = each(false, true)
  two_worlds.run(play, worlds => {
    (Cast { canon, cleo, lou }, dee) = (set_up(), joined("dee"))
    inviting = Server.players.invite(canon.quartet_id, :first_violin)
    if replaces_a_code { canon.ann.send(inviting) }
    _ = worlds.secretly(owner: dee, outsiders: [canon.player(:viola), cleo, lou], () => {
      canon.ann.send(inviting)
      dee.post_call(Server.quartets.start("Ash"))
    })

    canon.undo(:viola)  // two_worlds doesn't get this far by itself.
  })
}
