// One song.
import calls
import icons { Icon }
import router
import widgets/dialog
import widgets/menus
import ../../src/quartets
import ../../src/song { Details }
import ../../src/songs { Listing }
import ./quartet_layout { QuartetLayout }
import ./song_form { EditSongDialog }

view SongScreen(
  quartet_id: Text,
  song_id: Text,
) at "/quartets/{quartet_id}/songs/{song_id}" in QuartetLayout {
  live quartet = await Server.quartets.one(quartet_id)
  live report = await Server.songs.one(quartet_id, song_id)
  live listing = @report.listing

  <title>{@listing.details.title}</title>
  <header>
    <hgroup><h1>{@listing.details.title}</h1><p>{subtitle(@listing.details)}</p></hgroup>
    if @quartet.is_arranger { <SongMenu quartet_id={quartet_id} listing={@listing}/> }
  </header>
}

fn subtitle(details: Details) -> Text {
  facts = "{details.occasion.title} · {details.bar_count.with_noun("bar", "bars")}"
  if details.composer.is_blank() { facts } else { "{details.composer} · {facts}" }
}

view SongMenu(quartet_id: Text, listing: Listing) {
  live decision = calls.deciding_on(listing)
  var is_editing = false

  action delete() {
    skip if running

    question = "Delete {listing.details.title}?"
    detail = "Everyone's marks on it will be deleted too. This can't be undone."
    if await dialog.confirm(question, detail, accept: "Delete", is_destructive: true) {
      await Server.songs.delete(quartet_id, @decision.seen)
      router.replace("/quartets/{quartet_id}")
    }
  }

  <menus.Menu>
    view label() {
      <Icon name={icons.pencil}/>
      "Edit"
    }
    <menus.MenuItem on.click={@is_editing = true}>"Title and length…"</menus.MenuItem>
    <menus.MenuItem on.click={delete()}>"Delete the song…"</menus.MenuItem>
  </menus.Menu>
  if @is_editing {
    <EditSongDialog quartet_id={quartet_id} listing={listing} on.close={@is_editing = false}/>
  }
}
