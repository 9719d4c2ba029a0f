// A quartet's four chairs, and how players come to sit in them.
import calls
import server/backend { Now, Tx, User }
import ../share/parts { Part }
import ../share/requests { RequestId }
import ./access { Viewer }
import ./account
import ./saved { plays }
import ./state { Invitation, State }

const invitation_lifetime = 14 * 24h

pub data Player { id: Text, name: Text, is_you: Bool, may_remove: Bool }
pub data Link { code: Text, expires: Moment }
pub data Chair { key part: Part, player: Player?, link: Link? }

pub fn chairs_of(db: State, viewer: Viewer) -> List<Chair> {
  claim every chair in result {
    chair.link is none or viewer.quartet.arranger_id == viewer.user_id
  }

  Part.all.map(part => Chair {
    part,
    player: viewer.player_id(db, part).map(id => Player {
      id,
      name: account.name_of(db, id),
      is_you: id == viewer.user_id,
      may_remove: viewer.may_remove(id),
    }),
    link: viewer.invitation(db, part).map(it => Link { code: it.code, expires: it.expires }),
  })
}

// This replaces any earlier invitation for the chair.
export mutation invite(
  user: User,
  edit db: State,
  edit tx: Tx,
  quartet_id: Text,
  part: Part,
  _request: RequestId = 0,
) {
  check_empty(db, access.arranger(db, user, quartet_id), part)
  invitation = Invitation { part, code: tx.new_id(), expires: tx.now + invitation_lifetime }
  db.invitations.put((quartet_id, part.name), invitation)
}

export mutation withdraw(
  user: User,
  edit db: State,
  quartet_id: Text,
  part: Part,
  _request: RequestId = 0,
) {
  claim if succeeds { db.invitations.row((quartet_id, part.name)) is none }

  check_empty(db, access.arranger(db, user, quartet_id), part)
  db.invitations.remove((quartet_id, part.name))
}

pub data Welcome { quartet_name: Text, arranger: Text, part: Part, own_part: Part? }

export query invitation(user: User, db: State, now: Now, code: Text) -> Welcome {
  offer = access.offer(db, user, code, now)
  Welcome {
    quartet_name: offer.quartet.name,
    arranger: account.name_of(db, offer.quartet.arranger_id),
    part: offer.part,
    own_part: offer.own_part,
  }
}

// Returns the quartet's id.
export mutation accept(user: User, edit db: State, edit tx: Tx, code: Text) -> Text {
  // It takes an unexpired invitation's own code, seats the caller in that chair, and uses it up.
  claim if succeeds {
    any part: Part {
      (old db).invitations.row((result, part.name)) is some(used)
        and used.code == code
        and (old tx).now < used.expires
        and plays(db, result, user.id, part)
        and db.invitations.row((result, part.name)) is none
    }
  }

  offer = access.offer(db, user, code, tx.now)
  sit_down(edit db, offer.quartet_id, user.id, offer.part)
  offer.quartet_id
}

// For an arranger who also plays.
export mutation take_chair(
  user: User,
  edit db: State,
  quartet_id: Text,
  part: Part,
  _request: RequestId = 0,
) {
  check_empty(db, access.arranger(db, user, quartet_id), part)
  sit_down(edit db, quartet_id, user.id, part)
}

export mutation remove(
  user: User,
  edit db: State,
  quartet_id: Text,
  player_id: Text,
  _request: RequestId = 0,
) {
  // That player loses their chair, and nobody else does.
  claim if succeeds { db.players.row((quartet_id, player_id)) is none }
  claim every key: (Text, Text) {
    key == (quartet_id, player_id) or db.players.row(key) == (old db).players.row(key)
  }

  // A link ends just if it's that quartet's, and someone other than the caller has lost a chair.
  spec ends_links =
    player_id != user.id and (old db).players.row((quartet_id, player_id)) is not none
  claim if succeeds {
    every key: (Text, Text) {
      db.invitations.row(key)
        == (if ends_links and key.0 == quartet_id { none } else { (old db).invitations.row(key) })
    }
  }

  if not access.viewer(db, user, quartet_id).may_remove(player_id) {
    fail calls.forbidden("Only the quartet's arranger can remove another player.")
  }

  if player_id != user.id and db.players.has((quartet_id, player_id)) {
    _ = db.invitations.remove_range(:under(quartet_id))
  }

  db.players.remove((quartet_id, player_id))
}

fn check_empty(db: State, viewer: Viewer, part: Part) {
  if viewer.player_id(db, part) is some(id) {
    fail calls.invalid("{account.name_of(db, id)} already plays the {part.in_words}.")
  }
}

fn sit_down(edit db: State, quartet_id: Str, user_id: Str, part: Part) {
  if db.players.get((quartet_id, user_id)) is some(own) {
    fail calls.invalid("You already play the {own.in_words} in this quartet.")
  }

  db.invitations.remove((quartet_id, part.name))
  db.players.insert((quartet_id, user_id), part)
}
