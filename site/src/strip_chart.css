.chart { display: grid; gap: 0.9rem; margin: 0; outline: none; user-select: none; print-color-adjust: exact }
.system { display: grid; grid-template-columns: 2.6rem minmax(0, 1fr); row-gap: 3px; break-inside: avoid }
.sections, .ruler, .lane, .handover-lane { grid-column: 2; display: grid; grid-template-columns: repeat(var(--per-line), minmax(0, 1fr)) }
.sections > *, .lane > *, .handover-lane > * { grid-row: 1; grid-column: var(--column) / span var(--span) }

/* A name is no wider than its section's bars on that line, even as a button, which wouldn't shrink. */
.sections > * { display: flex }
.section { display: block; box-sizing: border-box; width: auto; max-width: calc(100% - 1px); min-height: 0; padding: 0.1rem min(0.35rem, 12%); border: 1.5px solid currentColor; border-radius: 2px; font: 700 0.85rem/1.2 var(--font-heading); overflow: hidden; text-overflow: ellipsis; white-space: nowrap }
button.section:hover { color: var(--primary-text) }

.ruler { font-size: 0.72rem; color: var(--muted-foreground); font-variant-numeric: tabular-nums }
.ruler > span { padding-inline-start: 2px; white-space: nowrap; scroll-margin-block: 6rem 20rem }

.part { grid-column: 1; align-self: center; font: italic 0.92rem var(--font-heading); white-space: nowrap }
.lane { height: 1.7rem }
.stretch { display: flex; align-items: center; min-width: 0; border-radius: 3px; margin-inline-end: 1px; font-size: 0.75rem }
.stretch > span { position: relative; z-index: 1; margin-inline: 4px; padding-inline: 2px; border-radius: 2px; background-color: var(--fill); overflow: hidden; text-overflow: ellipsis; white-space: nowrap; pointer-events: none }
.barlines { pointer-events: none; background: linear-gradient(to left, var(--barline) 1px, transparent 1px) 0 0 / calc(100% / var(--span)) 100% }
.picked { pointer-events: none; z-index: 2; border-radius: 3px; outline: 2px solid var(--foreground) }

.handover-lane { height: 5px }
.chance { background: var(--chance); border-radius: 3px }

.legend { display: flex; flex-wrap: wrap; gap: 0.3rem 1rem; margin: 0; padding: 0; font-size: 0.82rem; color: var(--muted-foreground) }
.legend li { display: flex; align-items: center; gap: 0.4rem }
.legend .chance { height: 5px }

/* The player's own strip is taller, since it's the one that they press. */
.part.own { font-weight: 700; color: var(--primary-text) }
.lane.own { height: 2.6rem }
.cell { z-index: 3; cursor: pointer }
.selected { pointer-events: none; z-index: 2; border-radius: 3px; outline: 3px solid var(--primary-text); background: color-mix(in srgb, var(--primary-text) 22%, transparent) }

@media (hover: hover) {
  .cell:hover { background: color-mix(in srgb, var(--primary-text) 18%, transparent) }
}
