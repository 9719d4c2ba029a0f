.song { display: grid; gap: 1.5rem }
.heading { display: flex; gap: 1rem; justify-content: space-between; align-items: start }
.heading hgroup { min-width: 0; overflow-wrap: anywhere }
.panes { display: grid; gap: 2rem; grid-template-columns: minmax(0, 1fr); align-items: start }

@media screen and (width >= 60rem) {
  .panes { grid-template-columns: minmax(0, 1fr) 20rem }
}
