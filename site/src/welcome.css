.welcome { display: grid; gap: 2rem 4rem; align-content: center; align-items: center; max-width: 64rem; min-height: 100dvh; margin-inline: auto; padding: 2rem 1.25rem }
.welcome h1 { font-size: clamp(2rem, 5vw, 3.2rem); line-height: 1.1; color: var(--primary-text) }
.lead { font-size: 1.1rem; color: var(--muted-foreground) }

figure { margin: 0.5rem 0 0 }
figcaption { margin: 0.6rem 0 0 2.8rem; font: italic 1.05rem var(--font-heading) }
.example { display: grid; grid-template-columns: 2.8rem minmax(0, 1fr); row-gap: 3px; align-items: center }
.example i { font-family: var(--font-heading) }
.example > div { display: flex; gap: 1px }
.example > div > div { flex-basis: 0; min-width: 0; padding-block: 0.35rem; border-radius: 3px; font-size: 0.72rem; overflow: hidden }
.example span { margin-inline: 0.3rem; background: var(--fill) }

@media (width >= 52rem) {
  .welcome { grid-template-columns: minmax(0, 1fr) 23rem }
}
