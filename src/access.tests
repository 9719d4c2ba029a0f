import server/access_test { Customer }
import server/scenarios { TestClient, anonymous, checkpoint }
import server/two_worlds
import ../share/parts { Part }
import ./account { joined, mailed_code, signed_in }
import ./main { play }
import ./marking
import ./people { invited }
import ./players
import ./quartets
import ./rehearsal { Rehearsal, details_of, rehearse, seat }
import ./reset
import ./songs

// This fails if a user can see or change what's another's, or use what's only for staff. It finds
// each export by itself.
test "each route keeps users apart" with scenarios {
  set_time_limit(5m)
  access_test.run(play, set_up_users, [
    :shared("/_calls/account/join"),
    :shared("/_calls/reset/*"),
    // An invitation works for whoever has its link.
    :shared_input("/_calls/players/invitation", "code"),
    :shared_input("/_calls/players/accept", "code"),
  ])
}

// The test above lets a `:shared` route send anything. These play a scene twice, changing only a
// secret, and fail if any route then sends an outsider something different.
test "only staff can tell what a member's email address is" with scenarios {
  set_time_limit(5m)
  two_worlds.run(play, worlds => {
    (admin, (bo, _)) = (signed_in("admin"), invited("bo"))
    _ = worlds.secretly_either(
      owner: admin,
      outsiders: [bo, anonymous()],
      () => admin.post_call(Server.people.invite("Ann", "ann@example.com", :member)),
      () => admin.post_call(Server.people.invite("Ann", "amy@example.com", :member)),
    )

    // two_worlds can't work out a copy, a Pass on or a Restore by itself.
    play_second_violin(bo, "bo")
    waltz = set_up_quartet(bo, "bo")
    bo.send(waltz.passing(:cello, :viola, 1, 2))
    renumber_a_song(waltz, "bo")
  })
}

test "a stranger or a site admin can't tell what a player has marked" with scenarios {
  set_time_limit(5m)
  two_worlds.run(play, worlds => {
    (rehearsal, outsiders) = (rehearse(32), [joined("mal"), signed_in("admin")])
    (visitor, _) = (anonymous(), joined("rae"))
    _ = worlds.secretly(
      owner: rehearsal.player(:viola),
      outsiders: outsiders + [visitor],
      () => rehearsal.player(:viola).post_call(rehearsal.marking(:viola, 1, 8, :idle, "Bored")),
    )

    Rehearsal { quartet_id, song_id, .. } = rehearsal
    for outsider in outsiders {
      expect outsider.send(Server.songs.one(quartet_id, song_id)) fails e and e.kind is :not_found
      expect outsider.send(Server.songs.next(quartet_id, song_id)) fails e and e.kind is :not_found
      expect outsider.send(Server.marking.can_undo(quartet_id, song_id)) fails e
        and e.kind is :not_found
    }

    // two_worlds can't guess a mailed code, so the visitor resets a password by hand.
    since = checkpoint()
    visitor.send(Server.reset.send_link("rae@example.com"))
    visitor.send(Server.reset.set_password(mailed_code("rae", since), "another-password"))
  })
}

// List what a lower role may use after `except`, so that a route that's added later is refused too.
const only_for_admins = """
  /_calls/people/* except /_calls/people/list /_calls/people/invite /_calls/people/withdraw
  /_calls/people/set_disabled
  """

// This is called for each of two users, on one server. If the test can't make an export work, it
// prints a line to add here, and a release waits for that.
fn set_up_users(name: Str) -> Customer {
  (user, signed_out, admin) = (joined(name), joined("old-{name}"), signed_in("admin"))
  expect signed_out.post("/_calls/sign_out", "").status() == 204
  ((clerk, _), (leaver, leaver_id)) =
    (invited("clerk-{name}", :staff), invited("left-{name}", :staff))
  (waltz, former_player) = (set_up_quartet(user, name), joined("former-{name}"))
  former_id = seat(user, waltz.quartet_id, :second_violin, former_player)
  play_second_violin(user, name)

  // Each of these works only once, so the test has the others try it first.
  waltz.undo(:cello)
  user.send(waltz.passing(:cello, :viola, 1, 2))
  for part in [Part.viola, Part.cello] { waltz.player(part).send(waltz.copying(part, 3, 8, 17)) }
  renumber_a_song(waltz, name)
  Customer {
    people: [copy user, waltz.player(:viola), waltz.player(:cello)],
    staff: [copy admin, copy clerk],
    staff_only: ["/_calls/people/*"],
    refused: [(signed_out, "/_calls/account/my_name"), (clerk, only_for_admins)],
    leavers: [
      (leaver, admin.new_call(Server.people.set_disabled(leaver_id, true))),
      (former_player, user.new_call(Server.players.remove(waltz.quartet_id, former_id))),
    ],
  }
}

// A quartet with two players, an open invitation and a song that has a handover.
fn set_up_quartet(arranger: TestClient, name: Str) -> Rehearsal {
  quartet_id = arranger.send(Server.quartets.start("{name} Quartet"))
  song_id = arranger.send(Server.songs.add(quartet_id, details_of("{name} Waltz", 32)))
  _ = arranger.send(Server.songs.add(quartet_id, details_of("{name} Polka", 16)))
  players = [anonymous(), anonymous(), joined("viola-{name}"), joined("cello-{name}")]
  for part in [Part.viola, Part.cello] { seat(arranger, quartet_id, part, players[Int(part)]) }
  arranger.send(Server.players.invite(quartet_id, :first_violin))

  waltz = Rehearsal { ann: arranger, players, quartet_id, song_id }
  waltz.mark(:viola, 1, 8, :idle, name)
  waltz.mark(:cello, 1, 8, :awkward, name)
  waltz.mark(:cello, 9, 12, :comfortable, name)
  waltz
}

// These have to name the song's numbering, so each works only once too.
fn renumber_a_song(waltz: Rehearsal, name: Str) {
  song_id = waltz.ann.send(Server.songs.add(waltz.quartet_id, details_of("{name} March", 16)))
  var march = Rehearsal { ..waltz, song_id }
  _ = march.ann.send(march.setting_sections([(name, 5)]))
  march.resize_song(20)
  march.renumber(march.inserting(2, 3))
  march.renumber(march.cutting(7, 8))
  march.renumber(march.restoring())
}

// The first quartet has no chair to spare, so the arranger marks this part in another.
fn play_second_violin(arranger: TestClient, name: Str) {
  quartet_id = arranger.send(Server.quartets.start("{name} Strings"))
  song_id = arranger.send(Server.songs.add(quartet_id, details_of("{name} Tango", 32)))
  arranger.send(Server.players.take_chair(quartet_id, :second_violin))
  tango = Rehearsal { ann: arranger, players: List.filled(4, arranger), quartet_id, song_id }
  tango.mark(:second_violin, 5, 12, :idle, name)
  arranger.send(tango.copying(:second_violin, 5, 12, 21))
}
