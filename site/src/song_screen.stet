// One song: its strip chart, and the handovers that follow from it.
import icons { Icon }
import ../../src/handovers { Handover }
import ../../src/marking
import ../../src/quartets
import ../../src/song { Details }
import ../../src/songs { Strip }
import ./bar_changes { BarChangeList }
import ./handover_list { HandoverList, handover_id }
import ./marking_bar { Marking }
import ./quartet_layout { QuartetLayout }
import ./rewrite_views { PassOnDialog, RewriteList }
import ./selecting
import ./song_menu { SongMenu }
import ./strip_chart { StripChart }

view SongScreen(
  quartet_id: Text,
  song_id: Text,
  edit picked: Text = "",
) at "/quartets/{quartet_id}/songs/{song_id}" in QuartetLayout {
  live quartet = await Server.quartets.one(quartet_id)
  live report = await Server.songs.one(quartet_id, song_id)
  live listing = @report.listing
  live next_song = await Server.songs.next(quartet_id, song_id)
  live can_undo = await Server.marking.can_undo(quartet_id, song_id)
  live selection = selecting.bar_selection(@listing.details.bar_count, @report.numbering)
  var passing: Handover? = none
  var picked_in = @report.numbering

  // A handover that was picked may have gone since.
  live outlined = @report.handovers.first_where(handover => handover_id(handover) == @picked)

  task show_picked {
    restart on @picked

    if @outlined is some(handover) { Window.scroll_into_view("bar-{handover.bars.first}") }
  }

  // A handover's id has its first bar, so after a renumbering it could be another's.
  task forget_picked {
    restart on @report.numbering

    if @report.numbering != @picked_in { (@picked, @picked_in) = ("", @report.numbering) }
  }

  <title>{@listing.details.title}</title>
  <div class="song">
    <div class="heading">
      <hgroup><h1>{@listing.details.title}</h1><p>{subtitle(@listing.details)}</p></hgroup>
      <div class="row">
        if @quartet.is_arranger {
          <SongMenu quartet_id={quartet_id} report={@report}/>
        }
        if @next_song is some(next) {
          <a
            class="button ghost"
            href="/quartets/{quartet_id}/songs/{next.id}"
            aria-label="Next song"
            data-tip={next.details.title}
          >
            <span class="wide-only">"Next song"</span>
            <Icon name={icons.chevron_right}/>
          </a>
        }
      </div>
    </div>
    <div class="panes">
      if @quartet.part is some(part) {
        <Marking
          quartet_id={quartet_id}
          song={@listing}
          numbering={@report.numbering}
          strip={@report.strips[Int(part)]}
          can_undo={@can_undo}
          selection={@selection}
        >
          <StripChart report={@report} picked={@outlined} own_part={part} selection={@selection}/>
        </Marking>
      } else {
        <StripChart report={@report} picked={@outlined} own_part={none} selection={@selection}/>
      }
      <div class="findings" class.first={@quartet.part is none}>
        <HandoverList
          handovers={@report.handovers}
          picked={edit @picked}
          may_pass_on={@quartet.is_arranger}
          on.pass_on={@passing = value}
        />
        <RewriteList quartet={@quartet} report={@report}/>
        <BarChangeList quartet_id={quartet_id} report={@report} may_restore={@quartet.is_arranger}/>
        <PlayersNotes strips={@report.strips}/>
      </div>
    </div>
    if @passing is some(handover) {
      <PassOnDialog
        quartet_id={quartet_id}
        song_id={song_id}
        handover={handover}
        numbering={@report.numbering}
        on.close={@passing = none}
      />
    }
  </div>
}

// A strip may be too short for its note, and a finger can't hover, so they're listed in full too.
view PlayersNotes(strips: List<Strip>) {
  live notes = strips
    .flat_map(strip => strip.stretches.map(stretch => (strip.part, copy stretch)))
    .filter(((_, stretch)) => not stretch.note.is_empty())
    .sorted_by(((_, stretch)) => stretch.bars.first)

  if not @notes.is_empty() {
    <section aria-label="Players' notes">
      <h2>"Players' notes"</h2>
      <ul class="list notes">
        for i, note in @notes key i {
          (part, stretch) = note
          <li>
            <div>
              {stretch.note}
              <small>"{part.title} · {stretch.bars.label()} · {stretch.shade.title}"</small>
            </div>
          </li>
        }
      </ul>
    </section>
  }
}

fn subtitle(details: Details) -> Text {
  facts = "{details.occasion.title} · {details.bar_count.with_noun("bar", "bars")}"
  if details.composer.is_blank() { facts } else { "{details.composer} · {facts}" }
}
