// The dialog in which a player copies their marks to where the music repeats.
import notices { Notices }
import ../../share/bars { Bars }
import ../../share/parts { Part }
import ../../share/requests { new_request }
import ../../src/marking
import ./form_dialog { FormDialog }
import ./last_saved
import ./layout { Field }
import ./old_numbers { OldNumbersAlert, dialog_numbering }

// The selected bars, as they were when the player pressed "Copy to…".
pub data CopySource { quartet_id: Text, song_id: Text, part: Part, range: Bars }

pub view CopyDialog(source: CopySource, numbering: Int, on.copied, on.close) {
  live numbers = dialog_numbering(numbering)
  var request = new_request()

  action save(to: Int) {
    skip if running

    CopySource { quartet_id, song_id, part, range } = source
    await Server.marking.copy_marks(
      quartet_id, song_id, part, range, to, @numbers.at_opening, @request,
    )
    summary = "{range.label()} copied to {range.starting_at(to).numbers()}."
    last_saved.record(song_id, @numbers.at_opening, summary)
    await on.copied()
  }

  // Closing it wouldn't stop a copy that's on its way, and a failure has to be shown here.
  <FormDialog
    label="Copy marks"
    accept="Copy"
    dismissible={not save.running}
    class="copying"
    on.submit={save(form)}
    on.close={on.close()}
  >
    <hgroup>
      <h2>"Copy {source.range.label().lower_ascii()}"</h2>
      <p>"The repeat gets your opinions and notes. Unmarked and “Try again” bars are skipped."</p>
    </hgroup>
    <OldNumbersAlert numbers={@numbers}/>
    <Field
      label="The repeat begins at bar"
      name="to"
      inputmode="numeric"
      autocomplete="off"
      required
      autofocus
    />
    <Notices status class="notices"/>
  </FormDialog>
}
