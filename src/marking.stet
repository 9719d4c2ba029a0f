// How a player records their opinion of their own part.
import calls { Seen }
import server/backend { User }
import server/private_rows { Private }
import ../share/bars { Bars }
import ../share/parts { Part }
import ../share/requests { RequestId }
import ./access { Viewer }
import ./chart { Chart, Stretch, is_outdated }
import ./copying { originals_of, repeat_of, with_copies }
import ./feedback { Feedback }
import ./marking_claims {
  OwnMarks, changes_only, has_opinion, keeps_cut_bars, still_says, undo_goes_back,
  undo_stays_within,
}
import ./marks { Note, Opinion, Remark }
import ./saved { is_saved_chart, plays, saved_song }
import ./songs
import ./state { State }

// With no opinion, the bars become unmarked. The page names the part that it's showing as the
// player's, so that their marks can't land on another if they've changed chairs since.
export mutation mark(
  user: User,
  edit db: State,
  quartet_id: Text,
  song_id: Text,
  part: Part,
  bars: Bars,
  opinion: Opinion?,
  note: Note,
  numbering: Int,
) {
  spec own = OwnMarks { quartet_id, song_id, player_id: user.id, part }
  spec was = own.row(old db)
  spec marked_song = saved_song(old db, quartet_id, song_id)

  // A player can mark any bars that the song has, in their own part and by their present numbers,
  // and nothing else.
  claim succeeds
    == ((old db).quartets.row(quartet_id) is not none
      and plays(old db, quartet_id, user.id, part)
      and songs.is_numbered(old db, quartet_id, song_id, numbering)
      and marked_song is some(it)
      and bars.last <= it.details.bar_count)

  // The range gets the new opinion, and every other bar keeps what it had.
  claim if succeeds and marked_song is some(its_song) {
    now = own.row(db)
    every bar: Int {
      every said: Remark {
        now.says(its_song, bar, said)
          == (if bars.first <= bar <= bars.last {
            said.opinion == opinion
              and said.note == note.trim()
              and said.revision == its_song.revision
          } else {
            was.says(its_song, bar, said)
          })
      }
    }
  }

  // A player who has just marked some bars isn't asked to try them again.
  claim if succeeds {
    every chart_now: Chart {
      if is_saved_chart(db, quartet_id, song_id, chart_now) {
        every bar in bars.first..=bars.last { not is_outdated(chart_now, part, bar) }
      }
    }
  }

  claim if succeeds { keeps_cut_bars(old db, db, own) }
  claim if succeeds { undo_goes_back(old db, db, own) }
  claim if succeeds { undo_stays_within(old db, db, own, bars.first, bars.last) }
  claim changes_only(old db, db, own)

  player = access.player(db, user, quartet_id, part)
  song = player.song(db, song_id)
  songs.check_numbering(song, numbering)
  songs.check_reaches(song, bars.last)
  remark = opinion.map(it => Remark { opinion: it, note: note.trim(), revision: song.revision })
  row = player.feedback(db, song_id, part)
  marked = row.changed(song, marks => marks.replacing_all(song.saved_ranges(bars), remark))
  save(edit db, player, song_id, part, marked)
}

// Gives the repeat that begins at bar `to` the marks that the player has on the selection.
export mutation copy_marks(
  user: User,
  edit db: State,
  quartet_id: Text,
  song_id: Text,
  part: Part,
  selection: Bars,
  to: Int,
  numbering: Int,
  _request: RequestId = 0,
) {
  spec own = OwnMarks { quartet_id, song_id, player_id: user.id, part }
  spec was = own.row(old db)
  spec marked_song = saved_song(old db, quartet_id, song_id)
  spec repeat_end = to + selection.last - selection.first

  // A player can copy in their own part, by the bars' present numbers, to anywhere else that the
  // repeat fits, if there's something to copy.
  claim every chart_then: Chart {
    if is_saved_chart(old db, quartet_id, song_id, chart_then) {
      succeeds
        == ((old db).quartets.row(quartet_id) is not none
          and plays(old db, quartet_id, user.id, part)
          and songs.is_numbered(old db, quartet_id, song_id, numbering)
          and selection.last <= chart_then.bar_count
          and 1 <= to
          and repeat_end <= chart_then.bar_count
          and to != selection.first
          and (any bar in selection.first..=selection.last { has_opinion(chart_then, part, bar) }))
    }
  }

  // Each bar of the repeat gets what the matching bar had beforehand, as a mark that's made now.
  // If that had nothing to copy, it keeps what it had.
  claim if succeeds and marked_song is some(its_song) {
    now = own.row(db)
    every chart_then: Chart {
      if is_saved_chart(old db, quartet_id, song_id, chart_then) {
        every bar in to..=repeat_end {
          from = bar - to + selection.first
          every said: Remark {
            if still_says(chart_then, part, from, said) {
              now.says(its_song, bar, Remark { ..said, revision: its_song.revision })
            } else if not has_opinion(chart_then, part, from) {
              now.says(its_song, bar, said) == was.says(its_song, bar, said)
            }
          }
        }
      }
    }
  }

  // Nothing changes outside the repeat, not even past the song's end, and no bar loses its mark.
  claim if succeeds and marked_song is some(its_song) {
    now = own.row(db)
    every bar: Int {
      every said: Remark {
        if bar < to or bar > repeat_end {
          now.says(its_song, bar, said) == was.says(its_song, bar, said)
        } else if was.says(its_song, bar, said) {
          any later: Remark { now.says(its_song, bar, later) }
        }
      }
    }
  }

  claim if succeeds { keeps_cut_bars(old db, db, own) }
  claim if succeeds { undo_goes_back(old db, db, own) }
  claim if succeeds { undo_stays_within(old db, db, own, to, repeat_end) }
  claim if fails { identical(db, old db) }
  claim changes_only(old db, db, own)

  player = access.player(db, user, quartet_id, part)
  song = player.song(db, song_id)
  songs.check_numbering(song, numbering)
  repeat = repeat_of(selection, to, song)
  originals = originals_of(songs.chart_of(db, player, song_id, song), part, selection)
  copied = with_copies(player.feedback(db, song_id, part), song, repeat, originals)
  save(edit db, player, song_id, part, copied)
}

export query can_undo(user: User, db: State, quartet_id: Text, song_id: Text) -> Bool {
  viewer = access.viewer(db, user, quartet_id)
  viewer.part is some(part) and viewer.feedback(db, song_id, part).earlier is not none
}

// `seen` is the player's strip, so that they can't take back a change that they haven't seen.
export mutation undo(
  user: User,
  edit db: State,
  quartet_id: Text,
  song_id: Text,
  part: Part,
  seen: Seen<List<Stretch>>,
  _request: RequestId = 0,
) {
  spec own = OwnMarks { quartet_id, song_id, player_id: user.id, part }
  claim if succeeds {
    (was, now) = (own.row(old db), own.row(db))
    now.marks == was.earlier and now.earlier is none and now.numbering == was.numbering
  }

  claim changes_only(old db, db, own)

  player = access.player(db, user, quartet_id, part)
  seen.check_unchanged(songs.chart_of(db, player, song_id, player.song(db, song_id)).strip(part))
  Feedback { earlier, numbering, .. } = player.feedback(db, song_id, part)
  marks = earlier else fail calls.invalid("There's nothing left to undo.")
  save(edit db, player, song_id, part, Feedback { marks, numbering })
}

fn save(edit db: State, player: Viewer, song_id: Str, part: Part, feedback: Feedback) {
  spec own = OwnMarks { quartet_id: player.quartet_id, song_id, player_id: player.user_id, part }
  claim own.row(db) == feedback
  claim changes_only(old db, db, own)

  db.feedback.put(
    (player.quartet_id, song_id, player.user_id, part.name),
    Private(player.quartet_id, feedback),
  )
}
