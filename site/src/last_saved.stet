// What the marking bar says of the player's latest mark, copy or Undo.
data Change { song_id: Text, numbering: Int, summary: Text }

var latest: Change? = none

pub fn record(song_id: Str, numbering: Int, summary: Str) {
  @latest = Change { song_id, numbering, summary }
}

pub fn forget() { @latest = none }

// In another song or numbering, the bars that it names would be other music.
pub fn summary_in(song_id: Str, numbering: Int) -> Text? {
  change = try @latest
  if change.song_id == song_id and change.numbering == numbering { change.summary } else { none }
}
