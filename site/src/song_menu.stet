// What the arranger can do to a song.
import calls
import icons { Icon }
import router
import widgets/dialog
import widgets/menus
import ../../src/songs { Report }
import ./bar_changes { CutDialog, InsertDialog }
import ./sections_form { SectionsDialog }
import ./song_form { EditSongDialog }

pub view SongMenu(quartet_id: Text, report: Report) {
  live decision = calls.deciding_on(report.listing)
  var is_editing = false
  var is_inserting = false
  var is_cutting = false
  var is_editing_sections = false

  action delete() {
    skip if running

    question = "Delete {report.listing.details.title}?"
    detail = "Everyone's marks on it will be deleted too. This can't be undone."
    if await dialog.confirm(question, detail, accept: "Delete", is_destructive: true) {
      await Server.songs.delete(quartet_id, @decision.seen)
      router.replace("/quartets/{quartet_id}")
    }
  }

  <menus.Menu>
    view label() {
      <Icon name={icons.pencil}/>
      "Edit"
    }
    <menus.MenuItem on.click={@is_editing = true}>"Title and length…"</menus.MenuItem>
    <menus.MenuItem on.click={@is_inserting = true}>"Insert bars…"</menus.MenuItem>
    <menus.MenuItem on.click={@is_cutting = true}>"Cut bars…"</menus.MenuItem>
    <menus.MenuItem on.click={@is_editing_sections = true}>"Sections…"</menus.MenuItem>
    <menus.MenuItem on.click={delete()}>"Delete the song…"</menus.MenuItem>
  </menus.Menu>
  if @is_editing {
    <EditSongDialog
      quartet_id={quartet_id}
      listing={report.listing}
      numbering={report.numbering}
      on.close={@is_editing = false}
    />
  }
  if @is_inserting {
    <InsertDialog quartet_id={quartet_id} report={report} on.close={@is_inserting = false}/>
  }
  if @is_cutting {
    <CutDialog quartet_id={quartet_id} report={report} on.close={@is_cutting = false}/>
  }
  if @is_editing_sections {
    <SectionsDialog
      quartet_id={quartet_id}
      song_id={report.listing.id}
      sections={report.sections}
      numbering={report.numbering}
      on.close={@is_editing_sections = false}
    />
  }
}
