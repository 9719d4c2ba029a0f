.row-link { font: 600 1.05rem var(--font-heading); overflow-wrap: anywhere }
