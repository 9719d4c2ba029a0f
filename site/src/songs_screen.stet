// A quartet's songs, in the order of the wedding day.
import fields
import icons { Icon }
import extra/data_table
import ../../share/occasions { Occasion }
import ../../share/parts { Part }
import ../../src/quartets
import ../../src/songs { Report }
import ./overview { MiniChart, Workloads, bars_with }
import ./quartet_layout { QuartetLayout }
import ./song_form { NewSongDialog }

view SongsScreen(quartet_id: Text) at "/quartets/{quartet_id}" in QuartetLayout {
  live quartet = await Server.quartets.one(quartet_id)
  live reports = await Server.songs.list(quartet_id)
  var is_adding = false

  <title>{@quartet.name}</title>
  <header>
    <hgroup><h1>{@quartet.name}</h1><p>{@reports.size.with_noun("song", "songs")}</p></hgroup>
    if @quartet.is_arranger {
      <button class="primary" on.click={@is_adding = true}>
        <Icon name={icons.plus}/>
        "Add a song"
      </button>
    }
  </header>
  if not @reports.is_empty() {
    <Workloads chairs={@quartet.chairs} reports={@reports}/>
    <SongTable quartet_id={quartet_id} reports={@reports} own_part={@quartet.part}/>
  } else if @quartet.is_arranger {
    <p class="empty">"Add each song that you've arranged, with its number of bars."</p>
  } else {
    <p class="empty">"{@quartet.arranger} hasn't listed any songs yet."</p>
  }
  if @is_adding {
    <NewSongDialog quartet_id={quartet_id} on.close={@is_adding = false}/>
  }
}

// `heard_from` counts the players who have marked anything, and `to_mark` the user's bars that
// have no opinion or need a new one.
data SongRow {
  id: Text,
  title: Text,
  composer: Text,
  occasion: Occasion,
  bar_count: Int,
  heard_from: Int,
  to_mark: Int,
  handovers: Int,
}

SongRow is fields.Fields

fn row_for(report: Report, own_part: Part?) -> SongRow {
  details = report.listing.details
  SongRow {
    id: report.listing.id,
    title: details.title,
    composer: details.composer,
    occasion: details.occasion,
    bar_count: details.bar_count,
    heard_from: report.strips.count(strip => bars_with(strip, :unmarked) < details.bar_count),
    to_mark: report.strips
      .filter(strip => strip.part == own_part)
      .sum(strip => bars_with(strip, :unmarked) + bars_with(strip, :try_again)),
    handovers: report.handovers.size,
  }
}

const songs_to_a_page = 25  // This is the table's own default.

view SongTable(quartet_id: Text, reports: List<Report>, own_part: Part?) {
  live columns = [
    data_table.column("title", "Song", cell_class: "wrap", also_shows: ["composer"]),
    data_table.column("occasion", "Played for"),
    data_table.column("bar_count", "Bars"),
    data_table.column("chart", "Chart", has_data: false),
    if own_part is none {
      data_table.column("heard_from", "Marked by")
    } else {
      data_table.column("to_mark", "Yours to mark")
    },
    data_table.column("handovers", "Handovers"),
  ]
  live rows = reports.map(report => row_for(report, own_part))
  live table = data_table.table(@rows, row => row.id, @columns)

  <div class="search"><data_table.Search table={@table}/></div>
  <data_table.Table table={@table} label="Songs">
    view cell(row, field) {
      match field {
        "title" => <div class="song">
          <a class="row-link" href="/quartets/{quartet_id}/songs/{row.id}">{row.title}</a>
          <small class="muted">{row.composer}</small>
        </div>
        "occasion" => "{row.occasion.title}"
        "chart" => <MiniChart
          strips={reports.first_where(it => it.listing.id == row.id)?.strips else []}
        />
        "heard_from" => "{row.heard_from} of 4"
        "to_mark" if row.to_mark == 0 => <span class="muted">"Done"</span>
        "to_mark" => <span class="badge primary">{row.to_mark.with_noun("bar", "bars")}</span>
        "handovers" if row.handovers == 0 => <span class="muted">"None"</span>
        "handovers" => <span class="badge warning">{row.handovers}</span>
        else => "{@table.cell_text(row, field)}"
      }
    }
  </data_table.Table>
  if reports.size > songs_to_a_page { <data_table.Footer table={@table}/> }
}
