// The handovers that the arranger has made.
import calls
import widgets/dialog
import ../../share/bars { Bar }
import ../../share/parts { Part }
import ../../share/requests { new_request }
import ../../src/handovers { Handover }
import ../../src/marks { Note }
import ../../src/quartets { Membership }
import ../../src/rewrites
import ../../src/songs { Report }
import ./form_dialog { FormDialog }
import ./layout { Field }
import ./old_numbers { OldNumbersAlert, dialog_numbering }

// The arranger may pass on just some of the suggested bars, such as a whole phrase.
pub view PassOnDialog(
  quartet_id: Text,
  song_id: Text,
  handover: Handover,
  numbering: Int,
  on.close,
) {
  live numbers = dialog_numbering(numbering)
  var request = new_request()

  action save(first: Bar, last: Bar, note: Note) {
    skip if running

    suggested = handover.bars
    if not (suggested.first <= first <= last <= suggested.last) {
      fail calls.invalid("Choose a range from bar {suggested.first} to bar {suggested.last}.")
    }

    chosen = Handover { ..handover, bars: bars.between(first, last) }
    await Server.rewrites.pass_on(quartet_id, song_id, chosen, note, @numbers.at_opening, @request)
    await on.close()
  }

  <FormDialog
    label="Pass on"
    accept="I've passed it on"
    on.submit={save(form)}
    on.close={on.close()}
  >
    <hgroup>
      <h2>"From the {handover.giver.in_words} to the {handover.receiver.in_words}"</h2>
      <p>
        "Once you've changed the parts, record it here. Both players will be asked to try these bars again."
      </p>
    </hgroup>
    <OldNumbersAlert numbers={@numbers}/>
    <div class="columns" style.--column-width="7rem">
      <Field
        label="From bar"
        name="first"
        inputmode="numeric"
        value="{handover.bars.first}"
        required
      />
      <Field label="To bar" name="last" inputmode="numeric" value="{handover.bars.last}" required/>
    </div>
    <Field label="Note to the players" name="note" maxlength="140" autocomplete="off" autofocus/>
  </FormDialog>
}

pub view RewriteList(quartet: Membership, report: Report) {
  if not report.rewrites.is_empty() {
    <section aria-label="Passed on">
      <h2>"Passed on"</h2>
      <ul class="list rewrites" tabindex="-1">
        for listed in report.rewrites key listed.rewrite.revision {
          rewrite = listed.rewrite
          place = bars.label_all(rewrite.ranges)
          summary = "{place}, {rewrite.giver.title} to {rewrite.receiver.title}"
          <li>
            <div>
              <p>{summary}</p>
              if not rewrite.note.is_empty() { <p class="muted">"“{rewrite.note}”"</p> }
              if not listed.yet_to_try.is_empty() {
                <span class="chip shade-try_again">
                  {waiting_text(listed.yet_to_try, quartet.part)}
                </span>
              }
            </div>
            if quartet.is_arranger {
              <button
                class="small ghost"
                aria-label="Take back {summary}"
                on.click={await take_back(quartet.id, report.listing.id, rewrite.revision, summary)}
              >
                "Take back"
              </button>
            }
          </li>
        }
      </ul>
    </section>
  }
}

fn take_back(quartet_id: Text, song_id: Text, revision: Int, summary: Text) {
  question = "Take back {summary}?"
  detail = "The music goes back to how it was, and marks made of the rewritten bars will have to be tried again."
  if await dialog.confirm(question, detail, accept: "Take back", is_destructive: true) {
    await Server.rewrites.take_back(quartet_id, song_id, revision)
  }
}

fn waiting_text(parts: [Part], own_part: Part?) -> Text {
  if parts.any(part => part == own_part) { return "Try these bars, and mark them again" }
  "Waiting for {parts.map(part => Text(part.title)).join(" and ")}"
}
