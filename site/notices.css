/* Where notices go. The toasts and the marking bar's notices share a short window, so both are here. */

/* Toasts. An error is a mark that wasn't saved, and stays on offer. However many there are, they scroll. */
.toasts:has([data-kind=error]) { max-height: var(--offers-height, calc(100dvh - 12rem)); overflow-y: auto; overscroll-behavior: contain }
.toast { overflow-wrap: anywhere }

/* Here the marking bar reaches the toasts' corner. So they go along the top, in a band of --offers-height. */
@media screen and (width < 60rem) {
  /* There's a band if there's an offer, or any toast on a player's song screen. */
  :root:has(.toast[data-kind=error]),
  :root:has(.marking):has(.toast) { --toasts-place: 0.5rem 1rem auto auto; --offers-height: 5rem; --top-bar-position: relative; scroll-padding-top: var(--offers-height) }

  /* It grows for a second offer, and for a third. */
  :root:has(.toast[data-kind=error] ~ [data-kind=error]) { --offers-height: min(9rem, 25dvh) }
  :root:has(.toast[data-kind=error] ~ [data-kind=error] ~ [data-kind=error]) { --offers-height: min(13rem, 25dvh) }

  /* The page makes room for it. */
  .shell { padding-top: var(--offers-height, 0) }
  .shell > header { position: var(--top-bar-position, sticky) }

  .toasts { --toasts-inset: var(--toasts-place, auto 1rem 1rem auto) }
  .toasts:has([data-kind=error]) { --toasts-inset: 0 0 auto; box-sizing: border-box; width: auto; max-width: none; height: var(--offers-height); padding: 0.25rem 0.5rem; background: var(--background) }
  .toast[data-kind=error] { align-items: start; gap: 0.4rem; margin: 0 0 0.25rem; padding: 0.3rem 0.5rem; box-shadow: none; font-size: 0.8rem; line-height: 1.2 }
}

/* Stet's errors and messages, in the marking bar. They scroll in the height that the rest of the window leaves. */
.marking .messages {
  --links-height: 4rem;  /* along the foot of a phone */
  --controls-height: 10.5rem;  /* the bar's three rows on the narrowest touch screen, with a little to spare */
  flex: 1 0 100%;
  min-width: 0;
  max-height: clamp(2rem, 100dvh - var(--links-height) - var(--controls-height) - var(--offers-height, 0px), 25dvh);
  overflow-y: auto;
}
.marking .messages:not(:has(.notices)) { display: none }
.marking [role=alert] { color: var(--destructive) }
.marking .notices > * { padding-block: 0.1rem }

/* Stet scrolls to a new error, which mustn't end up under the band or the top bar. */
:root:has(.marking [role=alert]) { scroll-padding-top: var(--offers-height, 4rem) }

/* They're compact, there and in the dialog for a copy. */
:is(.marking, .copying) .notices { font-size: 0.8rem; line-height: 1.2; overflow-wrap: anywhere }
:is(.marking, .copying) .notices > * { display: flex; align-items: center; justify-content: space-between; gap: 0.5rem; margin: 0 }
:is(.marking, .copying) .notices button { flex: none; min-height: 1.75rem; padding: 0 0.4rem; border: 0; background: none; box-shadow: none; font-size: inherit }
