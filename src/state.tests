// These tests break each rule in rules.stet on purpose. The mutations never do, so nothing else
// would notice if a rule were weakened or removed.
import ../share/bars { between }
import ./marks { Marks, Remark, marks_from }
import ./rehearsal { details_of }
import ./section { Section }

// Ann arranges for the quartet "q", where Vi plays the viola. There's an invitation for the cello,
// and one for the first violin that has expired.
fn sample_state() -> State {
  var sample = State {}
  sample.quartets.insert("q", quartet_of("ann"))
  sample.players.insert(("q", "vi"), :viola)
  invite(edit sample, :cello, Moment.epoch() + 1h)
  invite(edit sample, :first_violin, Moment.epoch())
  sample.songs.insert(("q", "canon"), song_for("q"))
  mark(edit sample, "vi", :viola)
  sample
}

fn mark(edit db: State, player_id: Str, part: Part, song_id: Str = "canon", marks: Str = "aa") {
  feedback = Feedback { marks: marks_from(marks) }
  db.feedback.put(("q", song_id, player_id, part.name), Private("q", feedback))
}

fn song_for(owner: Str) -> Private<Song> { Private(owner, Song(details_of("Air", 8))) }

fn invite(edit db: State, part: Part, expires: Moment) {
  db.invitations.put(("q", part.name), Invitation { part, code: part.name, expires })
}

fn accept(edit db: State, player_id: Str, part: Part) {
  db.invitations.remove(("q", part.name))
  db.players.put(("q", player_id), part)
}

fn quartet_of(arranger_id: Str) -> Quartet { Quartet { name: "Linden", arranger_id } }

// Returns whether the rules let `user_id` make this edit to the sample.
fn is_allowed(user_id: Str, role: Int = 0, make_edit: fn(edit State)) -> Bool {
  broken_rule(sample_state(), user_id, role, make_edit) is none
}

fn broken_rule(before: State, user_id: Str, role: Int = 0, make_edit: fn(edit State)) -> Text? {
  var after = copy before, tx = saved_state.fake_tx(user_id, Moment.epoch(), role)
  make_edit(edit after)
  saved_state.run_rules(before, after, edit tx)
  tx.broken_rule.map(it => Text(it.text()))
}

test "only staff can set someone else's name" {
  expect is_allowed("ann", db => db.names.put("ann", "Ann"))
  expect not is_allowed("bo", db => db.names.put("ann", "Ann"))
  expect is_allowed("bo", Role.staff.rank(), db => db.names.put("ann", "Ann"))
}

test "only its arranger can change a quartet" {
  expect is_allowed("bo", db => db.quartets.put("new", quartet_of("bo")))
  expect not is_allowed("bo", db => db.quartets.put("new", quartet_of("ann")))
  expect not is_allowed("bo", db => db.quartets.put("q", quartet_of("bo")))
  expect not is_allowed("bo", Role.admin.rank(), db => db.quartets.remove("q"))
}

test "a player sits down themselves, by invitation" {
  expect is_allowed("bo", db => accept(edit db, "bo", :cello))
  expect is_allowed("ann", db => accept(edit db, "ann", :second_violin))
  expect not is_allowed("ann", db => accept(edit db, "bo", :cello))
  expect not is_allowed("bo", db => accept(edit db, "bo", each(:first_violin, :second_violin)))
  expect not is_allowed("vi", db => accept(edit db, "vi", :second_violin))
  expect not is_allowed("bo", db => db.players.put(("q", "bo"), :cello))  // It wasn't used up.
}

fn remove_vi(edit db: State, ended_links: [Part]) {
  db.players.remove(("q", "vi"))
  for part in ended_links { db.invitations.remove(("q", part.name)) }
}

test "only the arranger can remove another player" {
  expect is_allowed("ann", db => remove_vi(edit db, Part.all))
  expect is_allowed("vi", db => remove_vi(edit db, []))
  expect broken_rule(sample_state(), "bo", db => remove_vi(edit db, []))
    == "only the arranger can remove another player"
}

test "removing another player leaves the quartet no link" {
  ended: Part = each(:cello, :first_violin)
  expect broken_rule(sample_state(), "ann", db => remove_vi(edit db, [ended]))
    == "removing another player leaves the quartet no link"
}

test "only the arranger can invite players" {
  expect is_allowed("ann", db => invite(edit db, :second_violin, Moment.epoch()))
  expect not is_allowed("vi", db => invite(edit db, each(:second_violin, :viola), Moment.epoch()))
  expect not is_allowed("vi", db => db.invitations.remove(("q", "cello")))
}

test "an invitation is saved under its own chair" {
  misfiled = Invitation { part: :cello, code: "misfiled", expires: Moment.epoch() }
  expect broken_rule(
    sample_state(),
    "ann",
    db => db.invitations.put(("q", "second_violin"), misfiled),
  ) == "an invitation is saved under its own chair"
}

test "the store refuses a second player in one chair" {
  chairs = sample_state().players
  expect chairs.has_conflict(("q", "bo"), :viola)
  expect not chairs.has_conflict(("q", "bo"), :cello)
    and not chairs.has_conflict(("other", "bo"), :viola)
}

test "only the arranger can change the songs" {
  expect is_allowed("ann", db => db.songs.put(("q", "air"), song_for("q")))
  expect not is_allowed("ann", db => db.songs.put(("q", "air"), song_for("another quartet")))
  expect not is_allowed("vi", db => db.songs.put(("q", "air"), song_for("q")))
  expect not is_allowed("vi", db => db.songs.remove(("q", "canon")))
}

test "players can mark only their own parts" {
  expect is_allowed("vi", db => mark(edit db, "vi", :viola, marks: "ii"))
  expect not is_allowed("vi", db => mark(edit db, each("vi", "bo"), :cello))
  expect not is_allowed("vi", db => mark(edit db, "vi", :viola, song_id: "no such song"))
  expect not is_allowed(each("ann", "bo"), db => mark(edit db, "vi", :viola, marks: "ii"))
  expect not is_allowed("ann", db => mark(edit db, "ann", :viola))
}

test "the arranger can only delete marks along with their song" {
  key: FeedbackKey = ("q", "canon", "vi", "viola")
  expect not is_allowed("ann", db => db.feedback.remove(key))
  expect is_allowed("ann", db => {
    db.songs.remove(("q", "canon"))
    db.feedback.remove(key)
  })
}

test "nothing outlasts its song or its quartet" {
  expect not is_allowed("ann", db => db.songs.remove(("q", "canon")))
  expect not is_allowed("ann", db => db.quartets.remove("q"))
}

// Saves the Canon with a rewrite for each of `first_bars`, from that bar to the end.
fn pass_on(edit db: State, first_bars: [Int], taken_back: Int? = none) {
  var song = Song(details_of("Canon", 8))
  for bar in first_bars {
    song.rewrite(:cello, :viola, between(bar, 8), "")
    if taken_back == song.revision { song.take_back(song.revision) }
  }

  db.songs.put(("q", "canon"), Private("q", song))
}

// The sample at revision 3, where the second rewrite has been taken back.
fn rewritten_state() -> State {
  var sample = sample_state()
  pass_on(edit sample, [1, 2], taken_back: 2)
  sample
}

test "a song's revision never goes back" {
  expect broken_rule(rewritten_state(), "ann", db => pass_on(edit db, [1, 2, 3], taken_back: 2))
    is none
  expect broken_rule(rewritten_state(), "ann", db => pass_on(edit db, [1]))
    == "a song's revision never goes back"
}

test "a rewrite takes a revision that hasn't been used" {
  expect broken_rule(rewritten_state(), "ann", db => pass_on(edit db, [1, 3]))
    == "a rewrite takes a revision that hasn't been used"
  expect broken_rule(rewritten_state(), "ann", db => pass_on(edit db, [3, 2], taken_back: 2))
    == "a rewrite takes a revision that hasn't been used"
}

fn marks_at(revision: Int) -> Marks {
  Marks {}.replacing(between(1, 2), Remark { opinion: :idle, revision })
}

test "no mark is ahead of its song's revision, even one that Undo would bring back" {
  (revision, is_earlier) = (each(3, 4), each(false, true))
  feedback = if is_earlier {
    Feedback { earlier: marks_at(revision) }
  } else {
    Feedback { marks: marks_at(revision) }
  }

  broken = broken_rule(
    rewritten_state(),
    "vi",
    db => db.feedback.put(("q", "canon", "vi", "viola"), Private("q", feedback)),
  )
  expect if revision == 3 { broken is none } else { broken == "no mark is ahead of its song" }
}

// Saves the Canon with a bar inserted before each of these.
fn insert_bars(edit db: State, places: [Int]) {
  var song = Song(details_of("Canon", 8))
  for bar in places { song.insert(between(bar, bar)) }
  db.songs.put(("q", "canon"), Private("q", song))
}

test "a change to the bars is never forgotten" {
  var sample = sample_state()
  insert_bars(edit sample, [3])
  expect broken_rule(sample, "ann", db => insert_bars(edit db, [3, 5])) is none
  for places in [List<Int>(), [4], [5, 3]] {
    expect broken_rule(sample, "ann", db => insert_bars(edit db, places))
      == "a change to the bars is never forgotten"
  }
}

test "no marks are saved in a numbering that their song has yet to reach" {
  var sample = sample_state()
  insert_bars(edit sample, [3])
  key: FeedbackKey = ("q", "canon", "vi", "viola")
  expect broken_rule(sample, "vi", db => db.feedback.put(key, Private("q", Feedback {
    numbering: 1,
  }))) is none

  expect broken_rule(sample, "vi", db => db.feedback.put(key, Private("q", Feedback {
    numbering: 2,
  }))) == "no mark is ahead of its song"
}

// Each section is given as its id and its first bar.
fn song_with(bar_count: Int, sections: [(Int, Int)]) -> Song {
  var song = Song(details_of("Canon", bar_count))
  song.set_sections(sections.map(((id, first_bar)) => Section { id, name: "A", first_bar }))
  song
}

fn put_sections(edit db: State, song_id: Str, bar_count: Int, sections: [(Int, Int)]) {
  db.songs.put(("q", song_id), Private("q", song_with(bar_count, sections)))
}

test "sections are in order, distinct and within the song" {
  song_id = each("canon", "a new song")
  expect is_allowed("ann", db => put_sections(edit db, song_id, 8, [(7, 1), (2, 8)]))
  for last in [(3, 2), (3, 4), (3, 9), (1, 6)] {
    expect broken_rule(sample_state(), "ann", db => put_sections(edit db, song_id, 8, [
      (1, 1),
      (2, 4),
      last,
    ])) == "sections are in order, distinct and within the song"
  }
}

test "a song can be shortened past one of its sections" {
  var sample = sample_state()
  put_sections(edit sample, "canon", 8, [(1, 8)])
  expect broken_rule(sample, "ann", db => put_sections(edit db, "canon", 4, [(1, 8)])) is none
}

test "an insertion can move a hidden section, but can't hide or disorder one" {
  var sample = sample_state()
  put_sections(edit sample, "canon", 4, [(1, 2), (2, 8)])
  for (first_bars, is_sound) in [((2, 8), true), ((5, 8), false), ((3, 3), false)] {
    var song = song_with(4, [(1, first_bars.0), (2, first_bars.1)])
    song.insert(between(1, 1))
    expect broken_rule(sample, "ann", db => db.songs.put(("q", "canon"), Private("q", song)))
      == if is_sound { none } else { "sections are in order, distinct and within the song" }
  }
}
