// The suggested handovers in all of a quartet's songs, longest first.
import fields
import extra/data_table { DataTable, FilterOption }
import ../../share/parts { Part }
import ../../src/quartets
import ../../src/songs { Report }
import ./handover_list { handover_id }
import ./quartet_layout { QuartetLayout }

view HandoversScreen(quartet_id: Text) at "/quartets/{quartet_id}/handovers" in QuartetLayout {
  live quartet = await Server.quartets.one(quartet_id)
  live reports = await Server.songs.list(quartet_id)
  live rows = rows_for(@reports)

  <title>"Handovers · {@quartet.name}"</title>
  <hgroup>
    <h1>"Handovers"</h1>
    <p>"Every stretch where one player struggles while another is idle, longest first."</p>
  </hgroup>
  if @rows.is_empty() {
    <p class="empty">"There's nothing to hand over in any song."</p>
  } else {
    <HandoverTable quartet_id={quartet_id} rows={@rows}/>
  }
}

data HandoverRow {
  id: Text,
  song_id: Text,
  song: Text,
  bars: Text,
  length: Int,
  giver: Part,
  receiver: Part,
}

HandoverRow is fields.Fields

fn rows_for(reports: [Report]) -> List<HandoverRow> {
  claim every i in 1..result.size { result[i - 1].length >= result[i].length }

  rows = reports.flat_map(report => report.handovers.map(handover => HandoverRow {
    id: handover_id(handover),
    song_id: report.listing.id,
    song: report.listing.details.title,
    bars: handover.bars.label(),
    length: handover.bars.count(),
    giver: handover.giver,
    receiver: handover.receiver,
  }))

  rows.sorted_by(row => -row.length)
}

view HandoverTable(quartet_id: Text, rows: List<HandoverRow>) {
  live options = Part.all.map(part => FilterOption { value: part.name, label: part.title })
  live columns = [
    data_table.column("song", "Song", cell_class: "wrap"),
    data_table.column("bars", "Where", sortable: false),
    data_table.column("giver", "Awkward for", options: @options),
    data_table.column("receiver", "Could go to", options: @options),
    data_table.column("length", "Length"),
  ]
  live table = data_table.table(rows, row => "{row.song_id} {row.id}", @columns)

  <DataTable table={@table} label="Handovers">
    view cell(row, field) {
      match field {
        "song" => <a
          class="row-link"
          href="/quartets/{quartet_id}/songs/{row.song_id}?picked={row.id}"
          aria-label="{row.song}, {row.bars.lower_ascii()}, to {row.receiver.title}"
        >
          {row.song}
        </a>
        "giver" => <span class="chip shade-awkward">{row.giver.title}</span>
        "receiver" => <span class="chip shade-idle">{row.receiver.title}</span>
        "length" => <strong>{row.length.with_noun("bar", "bars")}</strong>
        else => "{row.bars}"
      }
    }
  </DataTable>
}
