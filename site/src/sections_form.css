.section-row { display: grid; grid-template-columns: minmax(0, 1fr) 6.5rem auto; gap: 0.5rem; align-items: start }
.section-row input { width: 100% }
