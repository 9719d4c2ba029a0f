// The quartets that someone belongs to. Whoever starts one is its arranger.
import calls { Edit, Seen }
import server/backend { Tx, User }
import ../share/parts { Part }
import ../share/requests { RequestId }
import ./access { Viewer }
import ./account
import ./players { Chair }
import ./saved { arranges }
import ./state { Quartet, State }

pub type QuartetName = state.QuartetName

// A quartet, and the user's place in it.
pub data Membership {
  key id: Text,
  name: QuartetName,
  arranger: Text,
  is_arranger: Bool,
  part: Part?,
  chairs: List<Chair>,
}

// Whether the user is in this quartet, and is shown its links only if they're its arranger.
spec fn is_fit_to_show(db: State, user_id: Str, shown: Membership) -> Bool {
  access.belongs(db, user_id, shown.id)
    and (every chair in shown.chairs { chair.link is none or arranges(db, shown.id, user_id) })
}

fn membership(db: State, viewer: Viewer) -> Membership {
  Membership {
    id: viewer.quartet_id,
    name: viewer.quartet.name,
    arranger: account.name_of(db, viewer.quartet.arranger_id),
    is_arranger: viewer.is_arranger(),
    part: viewer.part,
    chairs: players.chairs_of(db, viewer),
  }
}

export query mine(user: User, db: State) -> List<Membership> {
  claim if succeeds {
    every shown in result { is_fit_to_show(db, user.id, shown) }
  }

  access.viewers(db, user).map(viewer => membership(db, viewer))
}

export query one(user: User, db: State, quartet_id: Text) -> Membership {
  claim if succeeds { is_fit_to_show(db, user.id, result) }

  membership(db, access.viewer(db, user, quartet_id))
}

export mutation start(
  user: User,
  edit db: State,
  edit tx: Tx,
  name: QuartetName,
  _request: RequestId = 0,
) -> Text {
  id = tx.new_id()
  db.quartets.insert(id, Quartet { name, arranger_id: user.id })
  id
}

export mutation rename(
  user: User,
  edit db: State,
  quartet_id: Text,
  change: Edit<QuartetName>,
  _request: RequestId = 0,
) -> QuartetName {
  quartet = access.arranger(db, user, quartet_id).quartet
  name = change.over(quartet.name)
  db.quartets.put(quartet_id, Quartet { ..quartet, name })
  name
}

export mutation delete(user: User, edit db: State, quartet_id: Text, name: Seen<QuartetName>) {
  name.check_unchanged(access.arranger(db, user, quartet_id).quartet.name)
  _ = db.feedback.remove_range(:under(quartet_id))
  _ = db.songs.remove_range(:under(quartet_id))
  _ = db.invitations.remove_range(:under(quartet_id))
  _ = db.players.remove_range(:under(quartet_id))
  db.quartets.remove(quartet_id)
}
