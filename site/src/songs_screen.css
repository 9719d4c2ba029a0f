.song { display: grid; padding-block: 0.4rem; overflow-wrap: anywhere }
.song a { font: 600 1.1rem var(--font-heading) }
.search { margin-top: 1.5rem }
