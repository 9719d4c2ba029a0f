// The quartets that someone belongs to. Whoever starts one is its arranger.
import server/backend { Tx, User }
import ./access
import ./state { Quartet, State }

pub type QuartetName = state.QuartetName

pub data QuartetCard { key id: Text, name: Text }

export query mine(user: User, db: State) -> List<QuartetCard> {
  access.quartets_of(db, user).map(((id, quartet)) => QuartetCard { id, name: quartet.name })
}

export mutation start(user: User, edit db: State, edit tx: Tx, name: QuartetName) -> Text {
  id = tx.new_id()
  db.quartets.insert(id, Quartet { name, arranger_id: user.id })
  id
}
