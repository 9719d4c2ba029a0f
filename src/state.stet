// The tables that the server saves, whose rules are in rules.stet. Rows are held in memory, and
// each change is synced to a log on disk before the reply is sent.
import server/members
import server/private_rows { Private }
import server/saved_state
import server/store
import ../share/parts { Part }
import ./feedback { Feedback }
import ./roles { Role }
import ./rules
import ./saved
import ./song { Song }

// A form shows the message that follows each `where`.
pub type UserName = Text
  where not it.is_blank() and it.char_count() <= 100, "Enter a name of up to 100 characters."

pub type QuartetName = Text
  where not it.is_blank() and it.char_count() <= 60, "Enter a name of up to 60 characters."

pub data Quartet { name: QuartetName, arranger_id: Text }

pub data QuartetIndexes { arranger: store.Index<Text> }

pub QuartetIndexes is store.Indexes<Text, Quartet> {
  fn add_keys(edit self, _id: Text, quartet: Quartet) { @arranger.add(quartet.arranger_id) }
}

pub data PlayerIndexes { user: store.Index<Text>, chair: store.Index<(Text, Text)> }

pub PlayerIndexes is store.Indexes<(Text, Text), Part> {
  fn add_keys(edit self, key: (Text, Text), part: Part) {
    (quartet_id, user_id) = key
    @user.add(user_id)
    @chair.add_unique((quartet_id, part.name))  // A chair has at most one player.
  }
}

// Whoever has the code may take the chair.
pub data Invitation { part: Part, code: Text, expires: Moment }

pub data InvitationIndexes { code: store.Index<Text> }

pub InvitationIndexes is store.Indexes<(Text, Text), Invitation> {
  fn add_keys(edit self, _key: (Text, Text), invitation: Invitation) {
    @code.add_unique(invitation.code)
  }
}

// The quartet, the song, the player and the part's name.
pub type FeedbackKey = (Text, Text, Text, Text)

pub type State {
  // By user id. Show these to others, and not email addresses.
  pub names: store.Table<Text, UserName> = store.Table(),
  pub quartets: store.Table<Text, Quartet, store.InMemory, QuartetIndexes> = store.Table(),

  // By quartet and user, so a player has at most one chair in a quartet.
  pub players: store.Table<(Text, Text), Part, store.InMemory, PlayerIndexes> = store.Table(),

  // By quartet and the part's name, so a chair has at most one invitation.
  pub invitations: store.Table<(Text, Text), Invitation, store.InMemory, InvitationIndexes> =
    store.Table(),

  // In these two, each row's owner is its quartet.
  pub songs: store.Table<(Text, Text), Private<Song>> = store.Table(),  // by quartet and song
  pub feedback: store.Table<FeedbackKey, Private<Feedback>> = store.Table(),
}

pub State is store.Tables

pub const database = saved_state.Database<State>.new()

// Users sign in with an email address that they've shown is theirs. Their session is in a cookie.
pub const store_options: saved_state.Options = saved_state.Options {
  members: members.Options {
    token_transport: :cookie,
    names: :confirmed_emails,
    // So that an admin who leaves can be removed by another. Any admin can then demote or disable
    // the rest.
    top_role: Role.admin.rank(),
  },
}

pub State is saved_state.Stored {
  keeps_members = true
  keeps_jobs = true
  staff_role = Role.staff.rank()  // The lowest rank for an export that takes `Staff`.

  fn rules(before: State, after: State, edit tx: saved_state.Tx) {
    // A new table won't compile until it's listed here. Give it a rule in rules.stet.
    State { names: _, quartets: _, players: _, invitations: _, songs: _, feedback: _ } = after

    rules.check_names(before, after, edit tx)
    rules.check_quartets(before, after, edit tx)
    rules.check_seating(before, after, edit tx)
    rules.check_links(before, after, edit tx)
    rules.check_songs(before, after, edit tx)
    rules.check_marks(before, after, edit tx)
    rules.check_rewrites(before, after, edit tx)
    rules.check_sections(before, after, edit tx)

    // `invariants` guards this, and here it's proved that no mutation trips that guard.
    if not tx.skips_proof {
      proved require if saved.no_mark_is_ahead(before) { saved.no_mark_is_ahead(after) }
    }
  }

  fn invariants(before: State, after: State, edit checks: saved_state.Checks) {
    rules.check_deletions(before, after, edit checks)
    rules.check_history(before, after, edit checks)
    rules.check_no_mark_is_ahead(before, after, edit checks)
    proved require if saved.no_mark_is_ahead(before) and checks.have_passed() {
      saved.no_mark_is_ahead(after)
    }
  }
}
