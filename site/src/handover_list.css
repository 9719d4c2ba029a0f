.handovers { display: grid; gap: 0.4rem; margin: 0; padding: 0; list-style: none }
.handovers > li { display: flex; align-items: center; gap: 0.5rem; padding: 0.5rem 0.6rem; border: 1px solid var(--border); border-radius: var(--radius); background: var(--card); break-inside: avoid }
.handovers > li:hover { border-color: var(--input) }
.handovers > li.is-picked { border-color: var(--foreground) }
.handovers .plain { flex: 1; display: flex; align-items: center; justify-content: start; gap: 0.7rem; text-align: start; background: none }
.length { display: grid; min-width: 2.4rem; justify-items: center; font-size: 0.72rem; line-height: 1.1; color: var(--muted-foreground) }
.length b { font: 600 1.4rem/1.1 var(--font-heading); font-variant-numeric: lining-nums; color: var(--foreground) }
.what { display: grid; gap: 0.2rem }
.handovers .small { flex: none }
.direction { font-size: 0.82rem }
