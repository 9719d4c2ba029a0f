// A quartet's songs. Everyone in it reads them, and the arranger keeps the list.
import calls { Edit, Seen }
import server/backend { Tx, User }
import server/private_rows { Private }
import ./access { Viewer }
import ./song { Details, Song }
import ./state { State }

pub data Listing { key id: Text, details: Details }

// The songs in the order of the wedding day.
export query list(user: User, db: State, quartet_id: Text) -> List<Listing> {
  songs = access.viewer(db, user, quartet_id).songs(db)
  songs
    .map(((id, song)) => Listing { id, details: song.details })
    .sorted_by(listing => Int(listing.details.occasion))
}

export query one(user: User, db: State, quartet_id: Text, song_id: Text) -> Listing {
  Listing { id: song_id, details: access.viewer(db, user, quartet_id).song(db, song_id).details }
}

export mutation add(
  user: User,
  edit db: State,
  edit tx: Tx,
  quartet_id: Text,
  details: Details,
) -> Text {
  id = tx.new_id()
  save(edit db, access.arranger(db, user, quartet_id), id, Song { details })
  id
}

export mutation update(
  user: User,
  edit db: State,
  quartet_id: Text,
  song_id: Text,
  change: Edit<Details>,
) -> Details {
  arranger = access.arranger(db, user, quartet_id)
  var song = arranger.song(db, song_id)
  song.details = change.over(song.details)
  save(edit db, arranger, song_id, song)
  song.details
}

export mutation delete(user: User, edit db: State, quartet_id: Text, seen: Seen<Listing>) {
  id = seen.value.id
  song = access.arranger(db, user, quartet_id).song(db, id)
  seen.check_unchanged(Listing { id, details: song.details })
  db.songs.remove((quartet_id, id))
}

fn save(edit db: State, arranger: Viewer, song_id: Str, song: Song) {
  db.songs.put((arranger.quartet_id, song_id), Private(arranger.quartet_id, song))
}
