// The bar at the foot of a song's screen, with which a player marks their own part.
import calls
import icons { Icon }
import notices { Notices }
import widgets/shortcuts { Command }
import ../../share/bars
import ../../share/requests { new_request }
import ../../src/marking
import ../../src/marks { Note, Opinion }
import ../../src/songs { Listing, Strip }
import ./copy_dialog { CopyDialog, CopySource }
import ./last_saved
import ./mark_queue { Entry }
import ./selecting { bar_selection }

type Shortcut = mark(Opinion) | deselect

const commands: List<Command<Shortcut>> = [
  Command { id: :mark(:awkward), label: "Awkward", keys: "a" },
  Command { id: :mark(:comfortable), label: "Comfortable", keys: "c" },
  Command { id: :mark(:idle), label: "Idle", keys: "i" },
  Command { id: :deselect, label: "Deselect", keys: "escape" },
]

// It goes round the chart, which is its `children`, so that it hears the keys pressed there.
pub view Marking(
  quartet_id: Text,
  song: Listing,
  numbering: Int,
  strip: Strip,
  can_undo: Bool,
  selection: bar_selection,
  children: view(),
) {
  live bar_count = song.details.bar_count
  var listener = shortcuts.Listener()
  var note = ""
  var copying: CopySource? = none

  task start_afresh { last_saved.forget() }

  fn mark(opinion: Opinion?) {
    range = selection.range else return
    typed = Note.of(@note) else fail calls.invalid("Keep the note to 140 characters.")

    // The player may begin their next range before this one has been saved.
    selection.clear()
    @note = ""
    last_saved.forget()
    entry = Entry { quartet_id, song, part: strip.part, range, numbering, opinion, note: typed }
    mark_queue.save(entry)
  }

  fn begin_copy() {
    range = selection.range else return
    @copying = CopySource { quartet_id, song_id: song.id, part: strip.part, range }
  }

  fn finish_copy() {
    selection.clear()
    @copying = none
  }

  fn hint() -> Text {
    if selection.range is some(range) {
      if selection.anchor is none { return "{range.label()}: how did it feel?" }
      return "{range.label()}. Press another for a range."
    }

    if not selection.is_empty { return "Enter a range of bars from 1 to {@bar_count}." }
    if mark_queue.is_saving { return "Saving…" }
    last_saved.summary_in(song.id, numbering)
      else "Press a range's first and last bars in your strip."
  }

  <div
    class="stack"
    on.keydown={match @listener.press(event, commands) {
      some(:mark(opinion)) => mark(opinion)
      some(:deselect) => selection.clear()
      none => {}
    }}
  >
    children()
    <div class="marking" role="group" aria-label="Mark your part">
      // At the foot of the window, Stet's errors and messages would cover the buttons.
      <div class="messages">
        <Notices class="notices"/>
        <Notices status class="notices"/>
      </div>
      <div class="hint">
        <strong class="wide-only">{strip.part.title}</strong>
        <p role="status">{hint()}</p>
        <button class="small ghost" on.click={selection.select(bars.between(1, @bar_count))}>
          "All bars"
        </button>
        // Until a mark has been saved, Undo would take back the one before it.
        // The key starts it afresh, or a renumbering would pass for a change to the player's marks.
        <UndoButton
          key={numbering}
          quartet_id={quartet_id}
          song_id={song.id}
          strip={strip}
          is_ready={can_undo and not mark_queue.is_saving}
          on.undo={last_saved.record(song.id, numbering, "Your last change has been undone.")}
        />
      </div>
      <div class="fields">
        <input
          aria-label="First bar"
          placeholder="From"
          inputmode="numeric"
          value={selection.first_text}
          on.input={selection.enter(value, selection.last_text)}
        />
        "–"
        <input
          aria-label="Last bar"
          placeholder="To"
          inputmode="numeric"
          value={selection.last_text}
          on.input={selection.enter(selection.first_text, value)}
        />
        <input
          class="note"
          aria-label="Note"
          placeholder="A note, if you like"
          maxlength="140"
          value={edit @note}
        />
        // Until a mark has been saved, the player can't see what they would be copying.
        <button
          class="ghost"
          disabled={selection.range is none or mark_queue.is_saving}
          on.click={begin_copy()}
        >
          "Copy to…"
        </button>
      </div>
      <div class="opinions">
        for command in commands key command.label {
          :mark(opinion) = command.id else continue
          <button
            class="shade-{opinion.name}"
            aria-keyshortcuts={command.keys}
            data-tip="Mark as {opinion.name}"
            data-tip-keys={command.keys.upper_ascii()}
            disabled={selection.range is none}
            on.click={mark(opinion)}
          >
            {command.label}
          </button>
        }
        <button class="ghost" disabled={selection.range is none} on.click={mark(none)}>
          "Unmark"
        </button>
      </div>
    </div>
  </div>

  // This is outside the chart's box, so that a key pressed in it marks nothing.
  if @copying is some(source) {
    <CopyDialog
      source={source}
      numbering={numbering}
      on.copied={finish_copy()}
      on.close={@copying = none}
    />
  }
}

view UndoButton(quartet_id: Text, song_id: Text, strip: Strip, is_ready: Bool, on.undo) {
  live decision = calls.deciding_on(strip.stretches)

  // With the key, it's another button after each mark, so that an earlier Undo whose replies were
  // lost doesn't get this one stopped.
  <button
    key={is_ready}
    class="small ghost"
    disabled={not is_ready}
    on.click={
      await Server.marking.undo(quartet_id, song_id, strip.part, @decision.seen, new_request())
      await on.undo()
    }
  >
    <Icon name={icons.undo_2}/>
    "Undo"
  </button>
}
