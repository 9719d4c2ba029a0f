// The rules on saved data. They run after every change, whichever mutation, job or sign-up made it,
// and if one is broken, nothing is saved. state.tests breaks each one on purpose.
import server/private_rows { Private }
import server/saved_state { Checks, Tx }
import ./roles { Role }
import ./section { are_in_order, are_sound, hides_no_section }
import ./song { Song }
import ./state { State }

// ## Who may make a change, and how

pub fn check_names(before: State, after: State, edit tx: Tx) {
  only_own = after.names.all_changes(before.names, (member_id, _, _) => member_id == tx.user_id)
  tx.guard_rule("only staff can set someone else's name", only_own or tx.role >= Role.staff.rank())
}

pub fn check_quartets(before: State, after: State, edit tx: Tx) {
  only_own = after.quartets.all_changes(before.quartets, (_, old_row, new_row) => {
    (old_row is none or old_row?.arranger_id == tx.user_id)
      and (new_row is none or new_row?.arranger_id == tx.user_id)
  })

  kept_quartets = tx.keeps_rule("only its arranger can change a quartet", only_own)
  proved require kept_quartets
}

pub fn check_seating(before: State, after: State, edit tx: Tx) {
  State { players, invitations, .. } = after

  seated_fairly = players.all_changes(before.players, (key, _, new_part) => {
    (quartet_id, player_id) = key
    part = new_part else return true
    chair: (Text, Text) = (quartet_id, part.name)
    used_invitation = before.invitations.get(chair) is some(invitation)
      and tx.now < invitation.expires
      and not invitations.has(chair)
    player_id == tx.user_id and (used_invitation or is_arranger(before, quartet_id, tx.user_id))
  })

  kept_seating = tx.keeps_rule("a player sits down themselves, by invitation", seated_fairly)
  proved require kept_seating

  unseated_fairly = players.all_changes(before.players, (key, _, _) => {
    (quartet_id, player_id) = key
    player_id == tx.user_id or is_arranger(before, quartet_id, tx.user_id)
  })

  kept_unseating = tx.keeps_rule("only the arranger can remove another player", unseated_fairly)
  proved require kept_unseating

  // Whoever was removed may hold any of the links, as from a group chat.
  no_way_back = players.all_changes(before.players, (key, _, new_part) => {
    (quartet_id, player_id) = key
    new_part is not none or player_id == tx.user_id or invitations.count_under(quartet_id) == 0
  })

  kept_out = tx.keeps_rule("removing another player leaves the quartet no link", no_way_back)
  proved require kept_out
}

pub fn check_links(before: State, after: State, edit tx: Tx) {
  State { players, invitations, .. } = after

  only_arranger_invites = invitations.all_changes(before.invitations, (key, _, invitation) => {
    (quartet_id, part_name) = key
    is_used = invitation is none and players.get((quartet_id, tx.user_id))?.name == part_name
    is_used or is_arranger(before, quartet_id, tx.user_id)
  })

  kept_invitations = tx.keeps_rule("only the arranger can invite players", only_arranger_invites)
  proved require kept_invitations

  // Otherwise accepting it would use up another chair's invitation, and it would work again.
  under_own_chair = invitations.all_changes(before.invitations, (key, _, invitation) => {
    invitation is none or invitation?.part.name == key.1
  })

  kept_chairs = tx.keeps_rule("an invitation is saved under its own chair", under_own_chair)
  proved require kept_chairs
}

pub fn check_songs(before: State, after: State, edit tx: Tx) {
  only_own_songs = after.songs.all_changes(before.songs, (key, _, song) => {
    (quartet_id, _) = key
    is_arranger(before, quartet_id, tx.user_id) and (song is none or song?.owner == quartet_id)
  })

  kept_songs = tx.keeps_rule("only the arranger can change the songs", only_own_songs)
  proved require kept_songs
}

pub fn check_marks(before: State, after: State, edit tx: Tx) {
  only_own_part = after.feedback.all_changes(before.feedback, (key, _, row) => {
    (quartet_id, song_id, player_id, part_name) = key
    if not after.songs.has((quartet_id, song_id)) { return row is none }
    player_id == tx.user_id
      and before.players.get((quartet_id, player_id))?.name == part_name
      and (row is none or row?.owner == quartet_id)
  })

  kept_marks = tx.keeps_rule("players can mark only their own parts", only_own_part)
  proved require kept_marks
}

pub fn check_rewrites(before: State, after: State, edit tx: Tx) {
  are_new = all_edited_songs(before, after, (was, now) => {
    is_renumbered = now.saved_numbering() != was.saved_numbering()
    now.rewrites.all(it => {
      it.revision > was.revision or was.rewrites.any(earlier => {
        earlier == it or (is_renumbered and it.is_same_but_for_bars(earlier))
      })
    })
  })

  kept_rewrites = tx.keeps_rule("a rewrite takes a revision that hasn't been used", are_new)
  proved require kept_rewrites
}

// Shortening a song leaves its sections alone, and only hides those that are past its end.
// A renumbering moves those along with the rest.
pub fn check_sections(before: State, after: State, edit tx: Tx) {
  stay_sound = after.songs.all_changes(before.songs, (_, old_row, new_row) => {
    now = open(new_row else return true)
    shown = now.current_sections()
    is_sound = are_sound(shown, now.details.bar_count)
    was = open(old_row else return is_sound)
    is_renumbered = now.numbering() != was.numbering()
    (are_in_order(now.sections) or not are_in_order(was.sections))
      and (is_sound
        or shown == was.current_sections()
        or (is_renumbered and hides_no_section(was, now)))
  })

  kept_sections = tx.keeps_rule("sections are in order, distinct and within the song", stay_sound)
  proved require kept_sections
}

// ## How the rows agree with one another, which a new release also checks as it starts

pub fn check_deletions(before: State, after: State, edit checks: Checks) {
  State { quartets, players, invitations, songs, feedback, .. } = after

  no_marks_left = songs.all_changes(before.songs, (key, _, song) => {
    song is not none or feedback.count_under(key) == 0
  })

  kept_no_marks = checks.keeps_rule("a deleted song leaves no marks behind", no_marks_left)
  proved require kept_no_marks

  nothing_left = quartets.all_changes(before.quartets, (id, _, quartet) => {
    quartet is not none
      or players.count_under(id) + invitations.count_under(id) + songs.count_under(id) == 0
  })

  kept_nothing = checks.keeps_rule("a deleted quartet leaves nothing behind", nothing_left)
  proved require kept_nothing
}

pub fn check_history(before: State, after: State, edit checks: Checks) {
  // With `check_no_mark_is_ahead`, this makes a new rewrite newer than every mark, as "Try again"
  // needs.
  never_back = all_edited_songs(before, after, (was, now) => now.revision >= was.revision)
  kept_revisions = checks.keeps_rule("a song's revision never goes back", never_back)
  proved require kept_revisions

  // Marks are read through this list, so altering it would move them to other music.
  only_added_to = all_edited_songs(before, after, (was, now) => {
    now.numbering() >= was.numbering()
      and now.changes[..was.numbering()] == was.changes
      and now.saved_numbering() >= was.saved_numbering()
  })

  kept_changes = checks.keeps_rule("a change to the bars is never forgotten", only_added_to)
  proved require kept_changes
}

pub fn check_no_mark_is_ahead(before: State, after: State, edit checks: Checks) {
  none_ahead = after.feedback.all_changes(before.feedback, (key, _, new_row) => {
    (quartet_id, song_id, _, _) = key
    row = new_row else return true
    stored = after.songs.get((quartet_id, song_id)) else return false

    // With `open` here, it isn't proved that a release starts only on rows that keep this rule.
    song = stored.read(private_rows.read_as(stored.owner)) else return false
    said = row.read(private_rows.read_as(row.owner)) else return false
    said.is_up_to(song)
  })

  checks.guard_rule("no mark is ahead of its song", none_ahead)
}

// ## Reading the rows

// Whether this holds of each song that the change edited, as it was and as it is now.
fn all_edited_songs(before: State, after: State, holds: fn(Song, Song) -> Bool) -> Bool {
  after.songs.all_changes(before.songs, (_, old_row, new_row) => {
    (some(was), some(now)) = (old_row, new_row) else return true
    holds(open(was), open(now))
  })
}

// This opens anyone's row. The claim in main.stet keeps every query and mutation from reaching it.
fn open<T>(row: Private<T>) -> read T {
  claim never panics

  row.read(private_rows.read_as(row.owner)) else panic("its owner can read it")
}

fn is_arranger(db: State, quartet_id: Str, user_id: Str) -> Bool {
  db.quartets.get(quartet_id) is some(quartet) and quartet.arranger_id == user_id
}
