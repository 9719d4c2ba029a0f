// What the arranger can do to a song.
import calls
import icons { Icon }
import router
import widgets/dialog
import widgets/menus
import ../../src/songs { Report }
import ./bar_changes { CutDialog, InsertDialog }
import ./sections_form { SectionsDialog }
import ./song_form { EditSongDialog }

type SongDialog = details | insert | cut | sections

pub view SongMenu(quartet_id: Text, report: Report) {
  live decision = calls.deciding_on(report.listing)
  var open: SongDialog? = none

  // A save can be answered after its dialog has been closed, and another opened.
  fn close(finished: SongDialog) {
    if @open == finished { @open = none }
  }

  action delete() {
    skip if running

    question = "Delete {report.listing.details.title}?"
    detail = "Everyone's marks on it will be deleted too. This can't be undone."
    if await dialog.confirm(question, detail, accept: "Delete", is_destructive: true) {
      await Server.songs.delete(quartet_id, @decision.seen)
      router.replace("/quartets/{quartet_id}")
    }
  }

  <menus.Menu>
    view label() {
      <Icon name={icons.pencil}/>
      "Edit"
    }
    <menus.MenuItem on.click={@open = :details}>"Title and length…"</menus.MenuItem>
    <menus.MenuItem on.click={@open = :insert}>"Insert bars…"</menus.MenuItem>
    <menus.MenuItem on.click={@open = :cut}>"Cut bars…"</menus.MenuItem>
    <menus.MenuItem on.click={@open = :sections}>"Sections…"</menus.MenuItem>
    <menus.MenuItem on.click={delete()}>"Delete the song…"</menus.MenuItem>
  </menus.Menu>
  match @open {
    some(:details) => <EditSongDialog
      quartet_id={quartet_id}
      listing={report.listing}
      numbering={report.numbering}
      on.close={close(:details)}
    />
    some(:insert) => <InsertDialog
      quartet_id={quartet_id}
      report={report}
      on.close={close(:insert)}
    />
    some(:cut) => <CutDialog quartet_id={quartet_id} report={report} on.close={close(:cut)}/>
    some(:sections) => <SectionsDialog
      quartet_id={quartet_id}
      song_id={report.listing.id}
      sections={report.sections}
      numbering={report.numbering}
      on.close={close(:sections)}
    />
    none => {}
  }
}
