// The dialog in which the arranger names a song's sections.
import editing { Draft }
import icons { Icon }
import ../../share/ids { random_id }
import ../../share/requests { new_request }
import ../../src/section { Section }
import ../../src/songs
import ./form_dialog { FormDialog }
import ./old_numbers { OldNumbersAlert, dialog_numbering }

pub view SectionsDialog(
  quartet_id: Text,
  song_id: Text,
  sections: List<Section>,
  numbering: Int,
  on.close,
) {
  var draft = Draft.of(sections)
  live numbers = dialog_numbering(numbering)
  var request = new_request()

  <FormDialog
    label="Sections"
    accept="Save"
    edits={edit @draft}
    key={song_id}
    on.submit={
      await Server.songs.set_sections(quartet_id, song_id, form, @numbers.at_opening, @request)
      on.close()
    }
    on.close={on.close()}
  >
    <hgroup>
      <h2>"Sections"</h2>
      <p>
        "Add the rehearsal letters from the parts, or names such as Chorus. A player can then select a whole section at once."
      </p>
    </hgroup>
    <OldNumbersAlert numbers={@numbers}/>
    if not @draft.is_empty() {
      <div class="section-row headings" aria-hidden="true">
        <span>"Name"</span><span>"First bar"</span>
      </div>
    }
    for i, row in @draft {
      <div class="section-row">
        <div>
          <input
            aria-label="Name of section {i + 1}"
            value={edit @draft[i].name}
            required
            autofocus={row.name.text().is_empty()}
          />
        </div>
        <div>
          <input
            aria-label="First bar of section {i + 1}"
            inputmode="numeric"
            value={edit @draft[i].first_bar}
            required
          />
        </div>
        <button
          type="button"
          class="icon ghost"
          aria-label="Remove section {i + 1}"
          on.click={_ = @draft.remove(i)}
        >
          <Icon name={icons.x}/>
        </button>
      </div>
    }
    <div>
      <button type="button" on.click={@draft.add().id.set(random_id())}>
        <Icon name={icons.plus}/>"Add a section"
      </button>
    </div>
  </FormDialog>
}
