// Who may see and do what. Queries and mutations get their rows from these functions, and don't
// test the user themselves.
import server/backend { User }
import ./state { Quartet, State }

// The user's quartets, by id, oldest first.
pub fn quartets_of(db: State, user: User) -> List<(Text, Quartet)> {
  db.quartets.all_with_key(it => it.arranger, user.id).to_list()
}
