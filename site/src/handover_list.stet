// One song's suggested handovers.
import ../../share/parts { Part }
import ../../src/handovers { Handover }

// Pressing one picks it, and pressing it again lets it go.
pub view HandoverList(
  handovers: List<Handover>,
  edit picked: Handover?,
  may_pass_on: Bool,
  on.pass_on: Handover,
) {
  fn toggle(handover: Handover) {
    @picked = if @picked == handover { none } else { handover }
    if @picked is not none { Window.scroll_into_view("bar-{handover.bars.first}") }
  }

  <section class="stack" aria-label="Handovers">
    <hgroup><h2>"Handovers"</h2><p>"Longest first. Pick one to find it in the chart."</p></hgroup>
    if handovers.is_empty() {
      <p class="empty">
        "Nothing to hand over. A stretch appears here when one player finds it awkward and another is idle."
      </p>
    }
    <ol class="handovers" tabindex="-1">
      for handover in handovers
          key (handover.giver.name, handover.receiver.name, handover.bars.first) {
        <li class.is-picked={@picked == handover}>
          <button class="plain" aria-pressed={@picked == handover} on.click={toggle(handover)}>
            <span class="length">
              <b>{handover.bars.count()}</b>
              " {if handover.bars.count() == 1 { "bar" } else { "bars" }}"
            </span>
            <span class="what">
              <strong>{handover.bars.label()}</strong>
              <Direction giver={handover.giver} receiver={handover.receiver}/>
            </span>
          </button>
          if may_pass_on {
            <button
              class="small"
              aria-label="Pass on {handover.bars.label().lower_ascii()} from {handover.giver.title} to {handover.receiver.title}"
              on.click={on.pass_on(handover)}
            >
              "Pass on"
            </button>
          }
        </li>
      }
    </ol>
  </section>
}

pub view Direction(giver: Part, receiver: Part) {
  <span class="direction">
    <span class="chip shade-awkward">{giver.title}</span>
    " to "
    <span class="chip shade-idle">{receiver.title}</span>
  </span>
}
