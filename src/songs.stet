// A quartet's songs. Everyone in it reads them, and the arranger keeps the list.
import calls { Edit, Seen }
import server/backend { Tx, User }
import server/private_rows { Private }
import ../share/bars { Bars, renumbered_code, renumbered_message }
import ../share/parts { Part }
import ../share/requests { RequestId }
import ./access { Viewer }
import ./chart { Chart, Stretch, is_strip_of }
import ./handovers { Handover }
import ./numbering { BarChange }
import ./rewrite { Rewrite }
import ./saved { is_saved_chart, saved_song }
import ./section { Section, are_sound }
import ./song { Details, Song }
import ./state { FeedbackKey, State }

pub data Listing { key id: Text, details: Details }

pub data Strip { key part: Part, stretches: List<Stretch> }

pub data ListedRewrite { rewrite: Rewrite, yet_to_try: List<Part> }

// A song, with what the players think of it and what could be passed between them.
pub data Report {
  listing: Listing,
  sections: List<Section>,
  strips: List<Strip>,
  handovers: List<Handover>,
  rewrites: List<ListedRewrite>,
  changes: List<BarChange>,  // oldest first
  numbering: Int,
  open_cut: Bars?,  // what Restore would put back
}

// Whether the report has the saved song, and is drawn from its players' saved marks.
spec fn is_true_report(db: State, quartet_id: Str, shown: Report) -> Bool {
  saved_song(db, quartet_id, shown.listing.id) is some(song)
    and shown.listing.details == song.details
    and shown.sections == song.current_sections()
    and shown.changes == song.changes
    and shown.numbering == song.changes.size
    and shown.open_cut == song.open_cut
    and (any song_chart: Chart {
      is_saved_chart(db, quartet_id, shown.listing.id, song_chart)
        and is_drawn_from(song_chart, shown)
    })
}

spec fn is_drawn_from(song_chart: Chart, shown: Report) -> Bool {
  shown.strips.size == 4
    and (every part: Part {
      shown.strips[Int(part)].part == part
        and is_strip_of(song_chart, part, shown.strips[Int(part)].stretches)
    })
    and shown.handovers == handovers.suggest(song_chart)
}

pub fn chart_of(db: State, viewer: Viewer, song_id: Str, song: Song) -> Chart {
  proved require saved_song(db, viewer.quartet_id, song_id) == song
  claim is_saved_chart(db, viewer.quartet_id, song_id, result)
  claim every other: Chart {
    if is_saved_chart(db, viewer.quartet_id, song_id, other) { other == result }
  } by {
    saved.charts_agree(db, viewer.quartet_id, song_id, other, result)
  }

  Chart {
    bar_count: song.details.bar_count,
    marks: Part.all.map(part => viewer.feedback(db, song_id, part).current_marks(song)),
    rewrites: song.current_rewrites(),
    reversals: song.current_reversals(),
  }
}

fn report(db: State, viewer: Viewer, song_id: Str, song: Song) -> Report {
  proved require saved_song(db, viewer.quartet_id, song_id) == song
  claim result.listing.id == song_id and is_true_report(db, viewer.quartet_id, result)

  song_chart = chart_of(db, viewer, song_id, song)
  Report {
    listing: Listing { id: song_id, details: song.details },
    sections: song.current_sections(),
    strips: Part.all.map(part => Strip { part, stretches: song_chart.strip(part) }),
    handovers: handovers.suggest(song_chart),
    rewrites: song_chart.rewrites.reversed()
      .filter(rewrite => not rewrite.ranges.is_empty())
      .map(rewrite => ListedRewrite { rewrite, yet_to_try: song_chart.yet_to_try(rewrite) }),
    changes: song.changes,
    numbering: song.numbering(),
    open_cut: song.open_cut,
  }
}

fn in_order_of_day(db: State, viewer: Viewer) -> List<(Text, Song)> {
  viewer.songs(db).sorted_by(((_, song)) => Int(song.details.occasion))
}

export query list(user: User, db: State, quartet_id: Text) -> List<Report> {
  claim succeeds == access.belongs(db, user.id, quartet_id)
  claim if succeeds {
    every shown in result { is_true_report(db, quartet_id, shown) }
  }

  claim if succeeds {
    every id: Text {
      if saved_song(db, quartet_id, id) is not none {
        any shown in result { shown.listing.id == id }
      }
    }
  }

  viewer = access.viewer(db, user, quartet_id)
  in_order_of_day(db, viewer).map(((id, song)) => report(db, viewer, id, song))
}

// The song that follows this one, so that a player can go through them all after a rehearsal.
export query next(user: User, db: State, quartet_id: Text, song_id: Text) -> Listing? {
  ordered = in_order_of_day(db, access.viewer(db, user, quartet_id))
  place = try ordered.find_where(((id, _)) => id == song_id)
  ordered.get(place + 1).map(((id, song)) => Listing { id, details: song.details })
}

export query one(user: User, db: State, quartet_id: Text, song_id: Text) -> Report {
  claim succeeds
    == (access.belongs(db, user.id, quartet_id) and saved_song(db, quartet_id, song_id) is not none)
  claim if succeeds {
    result.listing.id == song_id and is_true_report(db, quartet_id, result)
  }

  viewer = access.viewer(db, user, quartet_id)
  report(db, viewer, song_id, viewer.song(db, song_id))
}

export mutation add(
  user: User,
  edit db: State,
  edit tx: Tx,
  quartet_id: Text,
  details: Details,
  _request: RequestId = 0,
) -> Text {
  arranger = access.arranger(db, user, quartet_id)
  id = tx.new_id()
  if db.songs.has((quartet_id, id)) { panic("a new id isn't in use") }
  save(edit db, arranger, id, Song(details))
  id
}

// A mutation that names bars is sent the `numbering` of the report that they were chosen from.
pub fn check_numbering(song: Song, numbering: Int) {
  if numbering != song.numbering() {
    fail calls.invalid(renumbered_message).with_code(renumbered_code)
  }
}

pub fn check_reaches(song: Song, bar: Int) {
  length = song.details.bar_count
  if bar > length { fail calls.invalid("This song ends at bar {length}.") }
}

// Whether the song's bars haven't been inserted, cut or restored since they had this numbering.
pub spec fn is_numbered(db: State, quartet_id: Str, song_id: Str, numbering: Int) -> Bool {
  saved_song(db, quartet_id, song_id) is some(song) and song.changes.size == numbering
}

export mutation update(
  user: User,
  edit db: State,
  quartet_id: Text,
  song_id: Text,
  change: Edit<Details>,
  numbering: Int,
  _request: RequestId = 0,
) -> Details {
  claim if succeeds and not is_numbered(old db, quartet_id, song_id, numbering) {
    result.bar_count == saved_song(old db, quartet_id, song_id)?.details.bar_count
  }

  // Even a shorter song keeps its sections, its rewrites and everyone's marks. A new length ends
  // the offer of Restore.
  claim if succeeds {
    saved_song(old db, quartet_id, song_id) is some(was)
      and saved_song(db, quartet_id, song_id) is some(now)
      and now.details == result
      and now.current_sections() == was.current_sections()
      and now.current_rewrites() == was.current_rewrites()
      and now.current_reversals() == was.current_reversals()
      and now.changes == was.changes
      and now.open_cut
        == (if result.bar_count == was.details.bar_count { was.open_cut } else { none })
  }

  claim changes_only(old db, db, (quartet_id, song_id))

  arranger = access.arranger(db, user, quartet_id)
  var song = arranger.song(db, song_id)
  details = change.over(song.details) catch conflict {
    check_numbering(song, numbering)  // If that's why the details differ, it says so.
    fail conflict
  }

  if details.bar_count != song.details.bar_count { check_numbering(song, numbering) }
  song.set_details(details)
  save(edit db, arranger, song_id, song)
  song.details
}

export mutation set_sections(
  user: User,
  edit db: State,
  quartet_id: Text,
  song_id: Text,
  change: Edit<List<Section>>,
  numbering: Int,
  _request: RequestId = 0,
) -> List<Section> {
  claim if succeeds { is_numbered(old db, quartet_id, song_id, numbering) }
  claim if succeeds {
    saved_song(old db, quartet_id, song_id) is some(was)
      and saved_song(db, quartet_id, song_id) is some(now)
      and now.details == was.details
      and now.current_sections() == result
      and now.changes == was.changes
      and now.open_cut == was.open_cut
      and now.rewrites == was.rewrites
      and now.reversals == was.reversals
  }

  claim changes_only(old db, db, (quartet_id, song_id))

  arranger = access.arranger(db, user, quartet_id)
  var song = arranger.song(db, song_id)
  check_numbering(song, numbering)
  sections = change.over(song.current_sections()).sorted_by(section => section.first_bar)
  check_sections(sections, song.details.bar_count)
  song.set_sections(sections)
  save(edit db, arranger, song_id, song)
  sections
}

fn check_sections(sections: [Section], bar_count: Int) {
  proved require every i in 1..sections.size { sections[i - 1].first_bar <= sections[i].first_bar }

  claim succeeds == are_sound(sections, bar_count)

  for i, section in sections {
    if section.first_bar > bar_count {
      fail calls.invalid("{section.name} begins after the last bar, which is {bar_count}.")
    }

    if i > 0 and sections[i - 1].first_bar == section.first_bar {
      fail calls.invalid("Two sections begin at bar {section.first_bar}.")
    }

    if sections[..i].any(other => other.id == section.id) {
      fail calls.invalid("Two sections have the same id.")
    }
  }
}

export mutation delete(user: User, edit db: State, quartet_id: Text, seen: Seen<Listing>) {
  // That song goes, and every other song keeps its marks.
  claim if succeeds { db.songs.row((quartet_id, seen.value.id)) is none }
  claim every key: (Text, Text) {
    key == (quartet_id, seen.value.id) or db.songs.row(key) == (old db).songs.row(key)
  }

  claim every key: FeedbackKey {
    (key.0 == quartet_id and key.1 == seen.value.id)
      or db.feedback.row(key) == (old db).feedback.row(key)
  }

  id = seen.value.id
  song = access.arranger(db, user, quartet_id).song(db, id)
  seen.check_unchanged(Listing { id, details: song.details })
  db.songs.remove((quartet_id, id))
  _ = db.feedback.remove_range(:under((quartet_id, id)))
}

// Whether all but this song is as it was, including everyone's marks.
pub spec fn changes_only(before: State, after: State, song_key: (Text, Text)) -> Bool {
  identical(after, State { ..before, songs: after.songs })
    and after.songs.differs_only_at(before.songs, song_key)
}

pub fn save(edit db: State, arranger: Viewer, song_id: Str, song: Song) {
  claim saved_song(db, arranger.quartet_id, song_id) == song
  claim changes_only(old db, db, (arranger.quartet_id, song_id))

  db.songs.put((arranger.quartet_id, song_id), Private(arranger.quartet_id, song))
}
