// The dialogs in which the arranger adds a song or edits one.
import editing { Draft }
import ../../share/occasions { Occasion }
import ../../share/requests { new_request }
import ../../src/song { Details }
import ../../src/songs { Listing }
import ./form_dialog { FormDialog }
import ./layout { Field }
import ./old_numbers { OldNumbersAlert, dialog_numbering }

pub view NewSongDialog(quartet_id: Text, on.close) {
  var draft = Draft<Details>.blank()
  var request = new_request()

  // A form that edits has to give its record's key. A new song has none yet, so any constant does.
  <FormDialog
    label="New song"
    accept="Add"
    edits={edit @draft}
    key={1}
    on.submit={
      _ = await Server.songs.add(quartet_id, form, _request: @request)
      on.close()
    }
    on.close={on.close()}
  >
    <h2>"New song"</h2>
    <SongFields song={edit @draft}/>
  </FormDialog>
}

pub view EditSongDialog(quartet_id: Text, listing: Listing, numbering: Int, on.close) {
  var draft = Draft.of(listing.details)
  live numbers = dialog_numbering(numbering)
  var request = new_request()

  <FormDialog
    label="Edit the song"
    accept="Save"
    edits={edit @draft}
    key={listing.id}
    on.submit={
      await Server.songs.update(quartet_id, listing.id, form, @numbers.at_opening, @request)
      on.close()
    }
    on.close={on.close()}
  >
    <h2>"Edit the song"</h2>
    <OldNumbersAlert numbers={@numbers}/>
    <SongFields song={edit @draft}/>
    <p class="muted">
      "The length changes at the song's end. For changes elsewhere, use Insert bars or Cut bars in the Edit menu."
    </p>
    if @draft.bar_count.value() is some(count) and count < listing.details.bar_count {
      <p class="alert warning">
        "Any marks after bar {count} will be hidden. They come back if you lengthen the song again."
      </p>
    }
  </FormDialog>
}

view SongFields(edit song: Draft<Details>) {
  <Field label="Title" value={edit @song.title} required autofocus autocomplete="off"/>
  <Field label="Composer or artist" value={edit @song.composer} autocomplete="off"/>
  <div class="columns" style.--column-width="9rem">
    <Field label="Number of bars" inputmode="numeric" value={edit @song.bar_count} required/>
    <div>
      <label>
        "Played for"
        <select value={edit @song.occasion}>
          for occasion in Occasion.all { <option value={occasion.name}>{occasion.title}</option> }
        </select>
      </label>
    </div>
  </div>
}
