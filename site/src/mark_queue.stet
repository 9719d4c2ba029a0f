// A player's marks on their way to the server, which are saved in order. One that fails is offered
// again. None of this is in a view, or Stet would show a failure too once they had left the song.
import calls { CallError }
import widgets/toasts
import ../../share/bars { Bars, renumbered_code }
import ../../share/parts { Part }
import ../../src/marking
import ../../src/marks { Note, Opinion }
import ../../src/songs { Listing }
import ./last_saved

// What the player said with one press. With no opinion, they're unmarking the bars.
pub data Entry {
  quartet_id: Text,
  song: Listing,
  part: Part,
  range: Bars,
  numbering: Int,
  opinion: Opinion?,
  note: Note,
}

fn Entry.summary(self) -> Text { "{@range.label()}: {@opinion?.name else "unmarked"}." }

pub live is_saving = save.running

pub action save(entry: Entry) {
  queue if running

  // This parts the call from the press. Otherwise Stet takes it for a save of the fields, and if it
  // fails, quotes what they had in a second notice.
  await sleep(0s)
  Entry { quartet_id, song, part, range, numbering, opinion, note } = entry
  await Server.marking.mark(
    quartet_id, song.id, part, range, opinion, note, numbering,
  ) catch error {
    offer_again(entry, error)
    return
  }

  last_saved.record(song.id, numbering, entry.summary())
}

// ## Offers

pub live has_offers = offer_again.running

pub fn drop_offers() { offer_again.stop() }

action offer_again(entry: Entry, error: CallError) {
  overlap if running

  text = failure_text(entry, error)
  if error.code == renumbered_code {
    toasts.show(text, kind: :error, duration: 0s)  // Sending it again could never work.
  } else if await toasts.show_with_button(text, "Send again", kind: :error, duration: 0s) {
    save(entry)
  }
}

// It has all that they said, since they may be at another range or another song by now.
fn failure_text(entry: Entry, error: CallError) -> Text {
  outcome = if error.kind is :uncertain { "Perhaps not saved" } else { "Not saved" }
  quote = if entry.note.is_blank() { "" } else { " “{entry.note}”" }
  "{outcome} in {entry.song.details.title}. {entry.summary()}{quote} {error.message}"
}
