.song { display: grid; gap: 1.5rem }
.heading { display: flex; gap: 1rem; justify-content: space-between; align-items: start }
.heading hgroup { min-width: 0; overflow-wrap: anywhere }
.heading > .row { flex: none }
.panes { display: grid; gap: 2rem; grid-template-columns: minmax(0, 1fr); align-items: start }
.findings { display: grid; gap: 1.75rem }
.notes { overflow-wrap: anywhere }

/* With no room for both, an arranger gets the handovers first, and a player their chart. */
@media screen and (width < 60rem) {
  .findings.first { order: -1 }
}

@media screen and (width >= 60rem) {
  .panes { grid-template-columns: minmax(0, 1fr) 20rem }

  /* The list stays in view while the page scrolls to a handover late in the song. */
  .findings { position: sticky; top: calc(var(--look-bars) + 1rem); max-height: calc(100dvh - var(--look-bars) - 2rem); margin: -4px; padding: 4px; overflow-y: auto }
}
