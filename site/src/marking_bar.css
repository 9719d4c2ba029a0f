/* The bar's notices are styled with all the others, in site/notices.css. */
.marking { position: sticky; bottom: 0.75rem; z-index: 5; display: flex; flex-wrap: wrap; gap: 0.5rem 0.75rem; padding: 0.6rem 0.75rem 0.75rem; border: 1px solid var(--border); border-radius: calc(var(--radius) * 1.5); background: var(--popover); box-shadow: 0 4px 20px #0002 }
.hint { flex: 1 0 100%; display: flex; align-items: center; gap: 0.6rem }
.hint strong { font: italic 600 1.05rem var(--font-heading); color: var(--primary-text); white-space: nowrap }
.hint p { flex: 1; margin: 0; color: var(--muted-foreground); line-height: 1.2 }
.fields { flex: 10 1 18rem; display: flex; align-items: center; gap: 0.35rem }
.fields input { flex: none; width: 3.25rem; min-width: 0; padding-inline: 0.4rem }
.fields .note { flex: 1; margin-inline-start: 0.3rem; text-overflow: ellipsis }
.fields button { flex: none; padding-inline: 0.4rem }
.opinions { flex: 1 1 auto; display: flex; gap: 0.35rem }
.opinions button { flex: 1 1 auto; background-image: none }

/* The margin cancels most of the gap, and lets the bar rise above the chart's top. Otherwise, in a short window, notices would push it under the links. */
.stack { gap: 12.75rem }
.marking { margin-top: -12rem }

/* On a phone, the links are along the bottom. */
@media (width < 48rem) {
  .marking { bottom: calc(4rem + env(safe-area-inset-bottom)); margin-inline: -0.5rem; padding: 0.3rem 0.5rem 0.5rem; row-gap: 0.35rem }
  .hint p { font-size: 0.8rem }
  .hint { gap: 0.2rem }
  .fields { gap: 0.25rem }
  .fields input { width: 3rem; padding-inline: 0.25rem }
  .fields button { font-size: 0.8rem }
  .hint button, .opinions button { padding-inline: 0.4rem }
}

/* A touch screen enlarges the text, and the four buttons wouldn't fit the narrowest phones. */
@media (width < 24rem) and (pointer: coarse) {
  .opinions button { font-size: 0.875rem }
}

@media print {
  .marking { display: none }
}
