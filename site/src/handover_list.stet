// One song's suggested handovers.
import ../../src/handovers { Handover }

// Tells a handover from the song's others, and fits in an address.
pub fn handover_id(handover: Handover) -> Text {
  "{handover.giver.name}-{handover.receiver.name}-{handover.bars.first}"
}

// `picked` is the id of the one that the chart outlines, or is empty.
pub view HandoverList(
  handovers: List<Handover>,
  edit picked: Text,
  may_pass_on: Bool,
  on.pass_on: Handover,
) {
  <section aria-label="Handovers">
    <hgroup><h2>"Handovers"</h2><p>"Longest first. Pick one to find it in the chart."</p></hgroup>
    if handovers.is_empty() {
      <p class="empty">
        "Nothing to hand over. A stretch appears here when one player finds it awkward and another is idle."
      </p>
    }
    <ol class="handovers" tabindex="-1">
      for handover in handovers key handover_id(handover) {
        Handover { giver, receiver, bars } = handover
        is_picked = @picked == handover_id(handover)
        <li class.is-picked={is_picked}>
          <button
            class="plain"
            aria-pressed={is_picked}
            on.click={@picked = if is_picked { "" } else { handover_id(handover) }}
          >
            <Summary handover={handover}/>
          </button>
          if may_pass_on {
            <button
              class="small"
              aria-label="Pass on {bars.label().lower_ascii()} from {giver.title} to {receiver.title}"
              on.click={on.pass_on(handover)}
            >
              "Pass on"
            </button>
          }
        </li>
      }
    </ol>
  </section>
}

view Summary(handover: Handover) {
  <span class="length">
    <b>{handover.bars.count()}</b>
    if handover.bars.count() == 1 { " bar " } else { " bars " }
  </span>
  <span class="what">
    <strong>"{handover.bars.label()} "</strong>
    <span class="direction">
      <span class="chip shade-awkward">{handover.giver.title}</span>
      " to "
      <span class="chip shade-idle">{handover.receiver.title}</span>
    </span>
  </span>
}
