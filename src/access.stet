// Who may see and do what. Queries and mutations get their rows from these functions, and don't
// test the user themselves.
import calls
import server/backend { User }
import server/private_rows { Private, Reader }
import ../share/parts { Part }
import ./feedback { Feedback }
import ./saved { is_empty_chair, plays, saved_feedback, saved_song }
import ./song { Song }
import ./state { FeedbackKey, Invitation, Quartet, State }

// Someone who belongs to a quartet, as its arranger, as a player or as both. Only this module can
// make one, so an export can't skip the check.
pub check Viewer {
  pub readonly user_id: Text,
  pub readonly quartet_id: Text,
  pub readonly quartet: Quartet,
  pub readonly part: Part?,
  reader: Reader,
}

// A stranger gets the same answer whether or not the quartet exists.
pub fn viewer(db: State, user: User, quartet_id: Str) -> Viewer {
  claim succeeds == belongs(db, user.id, quartet_id)
  claim if succeeds { result.reader.owner == quartet_id }

  part = db.players.get((quartet_id, user.id))
  if db.quartets.get(quartet_id) is some(quartet)
      and (quartet.arranger_id == user.id or part is not none) {
    reader = private_rows.read_as(quartet_id)
    return Viewer { user_id: user.id, quartet_id, quartet, part, reader }
  }

  fail calls.not_found("You aren't in that quartet, or it has been deleted.")
}

pub spec fn belongs(db: State, user_id: Str, quartet_id: Str) -> Bool {
  db.quartets.row(quartet_id) is some(quartet)
    and (quartet.arranger_id == user_id or db.players.row((quartet_id, user_id)) is not none)
}

pub fn Viewer.is_arranger(self) -> Bool { @quartet.arranger_id == @user_id }

// Like `viewer`, for what only the arranger may do.
pub fn arranger(db: State, user: User, quartet_id: Str) -> Viewer {
  found = viewer(db, user, quartet_id)
  if not found.is_arranger() {
    fail calls.forbidden("Only the quartet's arranger can do that.")
  }

  found
}

// Like `viewer`, for what only the player of `part` may do.
pub fn player(db: State, user: User, quartet_id: Str, part: Part) -> Viewer {
  claim succeeds
    == (db.quartets.row(quartet_id) is not none and db.players.row((quartet_id, user.id)) == part)

  found = viewer(db, user, quartet_id)
  if found.part != part {
    fail calls.forbidden("You can only mark your own part, and you don't play the {part.in_words}.")
  }

  found
}

// The user's place in each of their quartets, oldest first.
pub fn viewers(db: State, user: User) -> List<Viewer> {
  var ids = db.quartets.all_with_key(it => it.arranger, user.id).keys()
  for key in db.players.all_with_key(it => it.user, user.id).keys() {
    if not ids.has(key.0) { ids.push(key.0) }
  }

  ids.sorted().map(id => viewer(db, user, id))
}

// ## Players

// The id of whoever plays this part.
pub fn Viewer.player_id(self, db: State, part: Part) -> Text? {
  claim every id: Text { (result == id) == plays(db, @quartet_id, id, part) }

  ((_, user_id), _) = try db.players.find(it => it.chair, (@quartet_id, part.name))
  user_id
}

pub fn Viewer.may_remove(self, player_id: Str) -> Bool { @is_arranger() or player_id == @user_id }

// Only the arranger sees an invitation, since its code lets anyone in.
pub fn Viewer.invitation(self, db: State, part: Part) -> Invitation? {
  if @is_arranger() { db.invitations.get((@quartet_id, part.name)) } else { none }
}

// What someone who has an invitation's code may know.
pub data Offer { quartet_id: Text, quartet: Quartet, part: Part, own_part: Part? }

pub fn offer(db: State, user: User, code: Str, now: Moment) -> Offer {
  ((quartet_id, part_name), Invitation { part, expires, .. }) =
    db.invitations.find(it => it.code, code) else fail calls.not_found(used_invitation)
  if part_name != part.name { panic("an invitation is saved under its own chair") }
  if now >= expires {
    fail calls.forbidden("That invitation has expired. Ask the arranger for a new link.")
  }

  quartet = db.quartets.get(quartet_id) else panic("invitations are deleted with their quartet")
  Offer { quartet_id, quartet, part, own_part: db.players.get((quartet_id, user.id)) }
}

const used_invitation =
  "That invitation has been used or withdrawn. Ask the arranger if you need a new link."

// ## Songs

// The quartet's songs, by id, oldest first.
pub fn Viewer.songs(self, db: State) -> List<(Text, Song)> {
  claim every found in result { saved_song(db, @quartet_id, found.0) == found.1 }
  claim every id: Text {
    if saved_song(db, @quartet_id, id) is not none {
      any found in result { found.0 == id }
    }
  }

  db.songs.all().under(@quartet_id).to_list().map(((key, stored)) => (key.1, @open(stored)))
}

pub fn Viewer.song(self, db: State, song_id: Str) -> Song {
  claim if succeeds {
    saved_song(db, @quartet_id, song_id) == result
  } else {
    saved_song(db, @quartet_id, song_id) is none
  }

  stored =
    db.songs.get((@quartet_id, song_id)) else fail calls.not_found("That song has been deleted.")
  @open(stored)
}

// What whoever now plays `part` has said about the song.
pub fn Viewer.feedback(self, db: State, song_id: Str, part: Part) -> Feedback {
  claim every id: Text {
    if plays(db, @quartet_id, id, part) {
      result == saved_feedback(db, @quartet_id, song_id, id, part)
    }
  }

  claim if is_empty_chair(db, @quartet_id, part) { result == Feedback {} }

  player_id = @player_id(db, part) else return Feedback {}
  key: FeedbackKey = (@quartet_id, song_id, player_id, part.name)
  @open(db.feedback.get(key) else return Feedback {})
}

fn Viewer.open<T: Copy + Owned>(self, stored: Private<T>) -> T {
  stored.read(@reader) else panic("a row's owner is the quartet in its key")
}
