// What the server saves, and the rules that it follows. Rows are held in memory, and each change is
// synced to a log on disk before the reply is sent.
import server/members
import server/private_rows { Private }
import server/saved_state
import server/store
import ../share/bars { max_bars }
import ../share/parts { Part }
import ./marks { Marks, Remark }
import ./numbering { traced }
import ./rewrite
import ./roles { Role }
import ./saved
import ./section { are_in_order, are_sound, hides_no_section }
import ./song { Song }

// A form shows the message that follows each `where`.
pub type UserName = Text
  where not it.is_blank() and it.char_count() <= 100, "Enter a name of up to 100 characters."

pub type QuartetName = Text
  where not it.is_blank() and it.char_count() <= 60, "Enter a name of up to 60 characters."

pub data Quartet { name: QuartetName, arranger_id: Text }

pub data QuartetIndexes { arranger: store.Index<Text> }

pub QuartetIndexes is store.Indexes<Text, Quartet> {
  fn add_keys(edit self, _id: Text, quartet: Quartet) { @arranger.add(quartet.arranger_id) }
}

pub data PlayerIndexes { user: store.Index<Text>, chair: store.Index<(Text, Text)> }

pub PlayerIndexes is store.Indexes<(Text, Text), Part> {
  fn add_keys(edit self, key: (Text, Text), part: Part) {
    (quartet_id, user_id) = key
    @user.add(user_id)
    @chair.add_unique((quartet_id, part.name))  // A chair has at most one player.
  }
}

// Whoever has the code may take the chair.
pub data Invitation { part: Part, code: Text, expires: Moment }

pub data InvitationIndexes { code: store.Index<Text> }

pub InvitationIndexes is store.Indexes<(Text, Text), Invitation> {
  fn add_keys(edit self, _key: (Text, Text), invitation: Invitation) {
    @code.add_unique(invitation.code)
  }
}

// What one player thinks of their part in one song. `earlier` is what Undo goes back to. Only the
// player can change this row, so it stays in the `numbering` that it was saved in.
pub data Feedback { marks: Marks = Marks {}, earlier: Marks? = none, numbering: Size = 0 }

// Whether the player said this about the music that has this bar's number now.
pub spec fn Feedback.says(self, song: Song, bar: Int, remark: Remark) -> Bool {
  @numbering <= song.changes.size
    and 1 <= bar <= max_bars
    and traced(song.changes[@numbering..], bar) is some(saved)
    and @marks.say(saved, remark)
}

// The marks, on the numbers that their music has now.
pub fn Feedback.current_marks(self, song: Song) -> Marks {
  require @numbering <= song.saved_numbering()
  claim never panics
  claim terminates
  claim every bar: Int {
    every said: Remark { result.say(bar, said) == @says(song, bar, said) }
  }

  claim every mark in result.list {
    any saved in @marks.list { saved.remark == mark.remark }
  }

  @marks.renumbered(song.changes[@numbering..])
}

// The marks as they would be saved now, which is with those on the bars of an open cut.
pub fn Feedback.marks_to_save(self, song: Song) -> Marks {
  require @numbering <= song.saved_numbering()
  claim never panics
  claim terminates

  @marks.renumbered(song.changes[@numbering..song.saved_numbering()])
}

// Whether the song has reached the row's numbering, and the revision of every mark, including those
// that Undo would bring back.
pub fn Feedback.is_up_to(self, song: Song) -> Bool {
  @numbering <= song.saved_numbering()
    and @marks.is_up_to(song.revision)
    and @earlier?.is_up_to(song.revision) != false
}

// The quartet, the song, the player and the part's name.
pub type FeedbackKey = (Text, Text, Text, Text)

pub type State {
  // By user id. Show these to others, and not email addresses.
  pub names: store.Table<Text, UserName> = store.Table(),
  pub quartets: store.Table<Text, Quartet, store.InMemory, QuartetIndexes> = store.Table(),

  // By quartet and user, so a player has at most one chair in a quartet.
  pub players: store.Table<(Text, Text), Part, store.InMemory, PlayerIndexes> = store.Table(),

  // By quartet and the part's name, so a chair has at most one invitation.
  pub invitations: store.Table<(Text, Text), Invitation, store.InMemory, InvitationIndexes> =
    store.Table(),

  // In these two, each row's owner is its quartet.
  pub songs: store.Table<(Text, Text), Private<Song>> = store.Table(),  // by quartet and song
  pub feedback: store.Table<FeedbackKey, Private<Feedback>> = store.Table(),
}

pub State is store.Tables

pub const database = saved_state.Database<State>.new()

// Users sign in with an email address that they've shown is theirs. Their session is in a cookie.
pub const store_options: saved_state.Options = saved_state.Options {
  members: members.Options {
    token_transport: :cookie,
    names: :confirmed_emails,
    // So that an admin who leaves can be removed by another. Any admin can then demote or disable
    // the rest, so say that in your README.
    top_role: Role.admin.rank(),
  },
}

pub State is saved_state.Stored {
  keeps_members = true
  keeps_jobs = true
  staff_role = Role.staff.rank()  // The lowest rank for an export that takes `Staff`.

  // This runs after every change, whichever mutation, job or sign-up made it. If a rule is broken,
  // nothing is saved. state.tests breaks each one on purpose.
  fn rules(before: State, after: State, edit tx: saved_state.Tx) {
    // A new table won't compile until it's listed here. Give it a rule, or write `name: _`.
    State { names, quartets, players, invitations, songs, feedback } = after

    only_own_name = names.all_changes(before.names, (member_id, _, _) => member_id == tx.user_id)
    tx.guard_rule(
      "only staff can set someone else's name",
      only_own_name or tx.role >= Role.staff.rank(),
    )

    only_own_quartets = quartets.all_changes(before.quartets, (_, old_row, new_row) => {
      (old_row is none or old_row?.arranger_id == tx.user_id)
        and (new_row is none or new_row?.arranger_id == tx.user_id)
    })

    kept_quartets = tx.keeps_rule("only its arranger can change a quartet", only_own_quartets)
    proved require kept_quartets

    seated_fairly = players.all_changes(before.players, (key, _, new_part) => {
      (quartet_id, player_id) = key
      part = new_part else return true
      chair: (Text, Text) = (quartet_id, part.name)
      used_invitation = before.invitations.get(chair) is some(invitation)
        and tx.now < invitation.expires
        and not invitations.has(chair)
      player_id == tx.user_id and (used_invitation or before.is_arranger(quartet_id, tx.user_id))
    })

    kept_seating = tx.keeps_rule("a player sits down themselves, by invitation", seated_fairly)
    proved require kept_seating

    unseated_fairly = players.all_changes(before.players, (key, _, _) => {
      (quartet_id, player_id) = key
      player_id == tx.user_id or before.is_arranger(quartet_id, tx.user_id)
    })

    kept_unseating = tx.keeps_rule("only the arranger can remove another player", unseated_fairly)
    proved require kept_unseating

    // Whoever was removed may hold any of the links, as from a group chat.
    no_way_back = players.all_changes(before.players, (key, _, new_part) => {
      (quartet_id, player_id) = key
      new_part is not none or player_id == tx.user_id or invitations.count_under(quartet_id) == 0
    })

    kept_out = tx.keeps_rule("removing another player leaves the quartet no link", no_way_back)
    proved require kept_out

    only_arranger_invites = invitations.all_changes(before.invitations, (key, _, invitation) => {
      (quartet_id, part_name) = key
      is_used = invitation is none and players.get((quartet_id, tx.user_id))?.name == part_name
      is_used or before.is_arranger(quartet_id, tx.user_id)
    })

    kept_invitations = tx.keeps_rule("only the arranger can invite players", only_arranger_invites)
    proved require kept_invitations

    // Otherwise accepting it would use up another chair's invitation, and it would work again.
    under_own_chair = invitations.all_changes(before.invitations, (key, _, invitation) => {
      invitation is none or invitation?.part.name == key.1
    })

    kept_chairs = tx.keeps_rule("an invitation is saved under its own chair", under_own_chair)
    proved require kept_chairs

    only_own_songs = songs.all_changes(before.songs, (key, _, song) => {
      (quartet_id, _) = key
      before.is_arranger(quartet_id, tx.user_id) and (song is none or song?.owner == quartet_id)
    })

    kept_songs = tx.keeps_rule("only the arranger can change the songs", only_own_songs)
    proved require kept_songs

    only_own_part = feedback.all_changes(before.feedback, (key, _, row) => {
      (quartet_id, song_id, player_id, part_name) = key
      if not songs.has((quartet_id, song_id)) { return row is none }
      player_id == tx.user_id
        and before.players.get((quartet_id, player_id))?.name == part_name
        and (row is none or row?.owner == quartet_id)
    })

    kept_marks = tx.keeps_rule("players can mark only their own parts", only_own_part)
    proved require kept_marks

    rewrites_are_new = songs.all_changes(before.songs, (_, old_row, new_row) => {
      (some(old_song), some(new_song)) = (old_row, new_row) else return true
      was = old_song.read(private_rows.read_as(old_song.owner)) else return false
      now = new_song.read(private_rows.read_as(new_song.owner)) else return false
      is_renumbered = now.saved_numbering() != was.saved_numbering()
      now.rewrites.all(it => {
        it.revision > was.revision
          or was.rewrites.any(
            earlier => earlier == it or (is_renumbered and it.is_same_but_for_bars(earlier))
          )
      })
    })

    kept_rewrites =
      tx.keeps_rule("a rewrite takes a revision that hasn't been used", rewrites_are_new)
    proved require kept_rewrites

    // Shortening a song leaves its sections alone, and only hides those that are past its end.
    // A renumbering moves those along with the rest.
    sound_sections = songs.all_changes(before.songs, (_, old_row, new_row) => {
      new_song = new_row else return true
      now = new_song.read(private_rows.read_as(new_song.owner)) else return false
      shown = now.current_sections()
      is_sound = are_sound(shown, now.details.bar_count)
      old_song = old_row else return is_sound
      was = old_song.read(private_rows.read_as(old_song.owner)) else return false
      is_renumbered = now.numbering() != was.numbering()
      (are_in_order(now.sections) or not are_in_order(was.sections))
        and (is_sound
          or shown == was.current_sections()
          or (is_renumbered and hides_no_section(was, now)))
    })

    kept_sections =
      tx.keeps_rule("sections are in order, distinct and within the song", sound_sections)
    proved require kept_sections

    // `invariants` guards this, and here it's proved that no mutation trips that guard.
    if not tx.skips_proof {
      proved require if saved.no_mark_is_ahead(before) { saved.no_mark_is_ahead(after) }
    }
  }

  fn invariants(before: State, after: State, edit checks: saved_state.Checks) {
    State { quartets, players, invitations, songs, feedback, .. } = after

    no_marks_left = songs.all_changes(before.songs, (key, _, song) => {
      song is not none or feedback.count_under(key) == 0
    })

    kept_no_marks = checks.keeps_rule("a deleted song leaves no marks behind", no_marks_left)
    proved require kept_no_marks

    nothing_left = quartets.all_changes(before.quartets, (id, _, quartet) => {
      quartet is not none
        or players.count_under(id) + invitations.count_under(id) + songs.count_under(id) == 0
    })

    kept_nothing = checks.keeps_rule("a deleted quartet leaves nothing behind", nothing_left)
    proved require kept_nothing

    // With the next rule, this makes a new rewrite newer than every mark, as "Try again" needs.
    never_back = songs.all_changes(before.songs, (_, old_row, new_row) => {
      (some(old_song), some(new_song)) = (old_row, new_row) else return true
      was = old_song.read(private_rows.read_as(old_song.owner)) else return false
      now = new_song.read(private_rows.read_as(new_song.owner)) else return false
      now.revision >= was.revision
    })

    kept_revisions = checks.keeps_rule("a song's revision never goes back", never_back)
    proved require kept_revisions

    // Marks are read through this list, so altering it would move them to other music.
    only_added_to = songs.all_changes(before.songs, (_, old_row, new_row) => {
      (some(old_song), some(new_song)) = (old_row, new_row) else return true
      was = old_song.read(private_rows.read_as(old_song.owner)) else return false
      now = new_song.read(private_rows.read_as(new_song.owner)) else return false
      now.numbering() >= was.numbering()
        and now.changes[..was.numbering()] == was.changes
        and now.saved_numbering() >= was.saved_numbering()
    })

    kept_changes = checks.keeps_rule("a change to the bars is never forgotten", only_added_to)
    proved require kept_changes

    none_ahead = feedback.all_changes(before.feedback, (key, _, new_row) => {
      (quartet_id, song_id, _, _) = key
      row = new_row else return true
      stored = songs.get((quartet_id, song_id)) else return false
      song = stored.read(private_rows.read_as(stored.owner)) else return false
      said = row.read(private_rows.read_as(row.owner)) else return false
      said.is_up_to(song)
    })

    checks.guard_rule("no mark is ahead of its song", none_ahead)
    proved require if saved.no_mark_is_ahead(before) and checks.have_passed() {
      saved.no_mark_is_ahead(after)
    }
  }
}

fn State.is_arranger(self, quartet_id: Str, user_id: Str) -> Bool {
  @quartets.get(quartet_id) is some(quartet) and quartet.arranger_id == user_id
}
