// A quartet's songs, in the order of the wedding day.
import fields
import icons { Icon }
import extra/data_table { DataTable }
import ../../share/occasions { Occasion }
import ../../src/quartets
import ../../src/songs { Listing }
import ./quartet_layout { QuartetLayout }
import ./song_form { NewSongDialog }

view SongsScreen(quartet_id: Text) at "/quartets/{quartet_id}" in QuartetLayout {
  live quartet = await Server.quartets.one(quartet_id)
  live reports = await Server.songs.list(quartet_id)
  live listings = @reports.map(report => report.listing)
  var is_adding = false

  <title>{@quartet.name}</title>
  <header>
    <hgroup>
      <h1>{@quartet.name}</h1>
      <p>{@listings.size.with_noun("song", "songs")}</p>
    </hgroup>
    if @quartet.is_arranger {
      <button class="primary" on.click={@is_adding = true}>
        <Icon name={icons.plus}/>
        "Add a song"
      </button>
    }
  </header>
  if not @listings.is_empty() {
    <SongTable quartet_id={quartet_id} listings={@listings}/>
  } else if @quartet.is_arranger {
    <p class="empty">"Add each song that you've arranged, with its number of bars."</p>
  } else {
    <p class="empty">"{@quartet.arranger} hasn't listed any songs yet."</p>
  }
  if @is_adding {
    <NewSongDialog quartet_id={quartet_id} on.close={@is_adding = false}/>
  }
}

data SongRow { id: Text, title: Text, composer: Text, occasion: Occasion, bar_count: Int }

SongRow is fields.Fields

fn row_for(listing: Listing) -> SongRow {
  details = listing.details
  SongRow {
    id: listing.id,
    title: details.title,
    composer: details.composer,
    occasion: details.occasion,
    bar_count: details.bar_count,
  }
}

view SongTable(quartet_id: Text, listings: List<Listing>) {
  live columns = [
    data_table.column("title", "Song", cell_class: "wrap", also_shows: ["composer"]),
    data_table.column("occasion", "Played for"),
    data_table.column("bar_count", "Bars"),
  ]
  live table = data_table.table(listings.map(row_for), row => row.id, @columns)

  <DataTable table={@table} label="Songs">
    view cell(row, field) {
      match field {
        "title" => <div class="song">
          <a class="row-link" href="/quartets/{quartet_id}/songs/{row.id}">{row.title}</a>
          <small class="muted">{row.composer}</small>
        </div>
        "occasion" => "{row.occasion.title}"
        else => "{@table.cell_text(row, field)}"
      }
    }
  </DataTable>
}
