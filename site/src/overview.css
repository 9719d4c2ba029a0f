.meter { display: flex; overflow: hidden; border-radius: 2px; print-color-adjust: exact }
.meter > span { flex-basis: 0; outline: none }
.meter > .shade-try_again { --fill: light-dark(#cdb4f0, #6a4d9c) }

.mini { display: grid; gap: 2px; width: 100% }
.mini .meter { height: 7px }
.mini span { background-image: none }
.mini .shade-awkward { --fill: light-dark(#e9825a, #c85a2e) }

.workloads { display: grid; gap: 0.75rem; grid-template-columns: repeat(4, minmax(0, 1fr)); padding: 0 }
.workloads > li { display: grid; gap: 0.5rem; align-content: space-between; padding: 0.8rem 0.9rem }
.workloads p { margin: 0 }
.workloads .meter { height: 0.8rem }
.workloads .muted { font-size: 0.82rem }
.who { overflow: hidden; text-overflow: ellipsis; white-space: nowrap }
.who em { margin-inline-end: 0.3rem; font: italic 600 1.05rem var(--font-heading) }

@media (width >= 48rem) {
  .mini { min-width: 12rem }
}

@media (width < 48rem) {
  .workloads { grid-template-columns: repeat(2, minmax(0, 1fr)); gap: 0.5rem }
}
