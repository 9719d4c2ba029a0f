.quartets { display: grid; gap: 1rem; grid-template-columns: repeat(auto-fill, minmax(min(20rem, 100%), 1fr)) }
.quartet { color: inherit; text-decoration: none; overflow-wrap: anywhere }
.quartet:hover { border-color: var(--primary-text) }
.quartet dl { display: grid; grid-template-columns: 6rem 1fr; gap: 0.4rem; align-items: baseline; margin: 0 }
.quartet dt { font: italic 1rem var(--font-heading); color: var(--muted-foreground) }
.quartet dd { margin: 0 }
.new-quartet { border-style: dashed; background: none; box-shadow: none }
