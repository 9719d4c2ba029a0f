.section-row { display: grid; grid-template-columns: minmax(0, 1fr) 6.5rem 2.25rem; gap: 0.5rem; align-items: start }
.section-row + .section-row { margin-top: -0.75rem }
.section-row input { width: 100% }
