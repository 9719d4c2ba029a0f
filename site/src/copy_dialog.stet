// The dialog in which a player copies their marks to where the music repeats.
import notices { Notices }
import ../../share/bars { Bars }
import ../../share/parts { Part }
import ../../share/requests { new_request }
import ../../src/marking
import ./form_dialog { FormDialog }
import ./layout { Field }
import ./old_numbers { OldNumbersAlert }

// The selected bars, as they were when the player pressed "Copy to…".
pub data Passage { quartet_id: Text, song_id: Text, part: Part, range: Bars, numbering: Int }

// `on.copied` is sent the repeat's bars.
pub view CopyDialog(passage: Passage, numbering: Int, on.copied: Bars, on.close) {
  var request = new_request()

  action save(to: Int) {
    skip if running

    Passage { quartet_id, song_id, part, range, .. } = passage
    await Server.marking.copy_marks(
      quartet_id, song_id, part, range, to, passage.numbering, @request,
    )
    await on.copied(range.starting_at(to))
  }

  // Closing it wouldn't stop a copy that's on its way, and a failure has to be shown here.
  <FormDialog
    label="Copy marks"
    accept="Copy"
    dismissible={not save.running}
    class="copying"
    on.submit={save(form)}
    on.close={on.close()}
  >
    <hgroup>
      <h2>"Copy {passage.range.label().lower_ascii()}"</h2>
      <p>"The repeat gets your opinions and notes. Unmarked and “Try again” bars are skipped."</p>
    </hgroup>
    <OldNumbersAlert opened_in={passage.numbering} numbering={numbering}/>
    <Field
      label="The repeat begins at bar"
      name="to"
      inputmode="numeric"
      autocomplete="off"
      required
      autofocus
    />
    <Notices status class="notices"/>
  </FormDialog>
}
