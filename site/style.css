@import "stet/look";
@import "./notices.css";

/* The red of a varnished fiddle, with the warm grays of manuscript paper. */
@palette { color: #7c2d46; gray: warm }

:root {
  --font-heading: "Iowan Old Style", "Palatino Linotype", Palatino, Georgia, serif;
}

.brand, h2 { font-family: var(--font-heading) }
h2 { font-size: 1.25rem }

.sign-in { width: 100%; max-width: 24rem; margin-inline: auto }
.signed-out { visibility: hidden }
.sign-in-again { width: 26rem; border: 0; background: none; box-shadow: none }
.sign-in-again[open] { display: grid; gap: 1rem }
.sign-in-again > .row { order: -1 }
.sign-in-again::backdrop { background: var(--background) }
fieldset[name=code] { display: contents }

/* The chart's shades. Awkward is also hatched and idle dotted, for those who can't tell them by color. */
:root {
  --chance: light-dark(#c99412, #e3b341);
  --barline: light-dark(#00000017, #ffffff1c);
}

[class*="shade-"] { background-color: var(--fill); color: var(--ink) }
.shade-awkward {
  --fill: light-dark(#f5a383, #9c3f1e);
  --ink: light-dark(#531700, #ffece3);
  background-image: repeating-linear-gradient(135deg, light-dark(#e9825a, #b9522b) 0 2px, transparent 2px 7px);
}
.shade-comfortable { --fill: light-dark(#d3e4c9, #35492f); --ink: light-dark(#2b4521, #d9ebcf) }
.shade-idle {
  --fill: light-dark(#abcbee, #27507f);
  --ink: light-dark(#0f3057, #e2eefc);
  background-image: radial-gradient(light-dark(#6f9fd6, #5585bb) 1px, transparent 1.4px);
  background-size: 6px 6px;
}
.shade-try_again { --fill: light-dark(#f1e8fb, #3b2d52); --ink: light-dark(#4d2a80, #e8dbfb); outline: 1px dashed light-dark(#8a5fc7, #a988dc); outline-offset: -1px }
.shade-unmarked { --fill: var(--secondary); --ink: var(--muted-foreground) }

.swatch { display: inline-block; flex: none; width: 1.1rem; height: 0.8rem; border-radius: 3px; print-color-adjust: exact }
.chip[class*="shade-"] { display: inline-block; padding: 0.05rem 0.45rem; border-radius: 4px; background-image: none; font-weight: 500 }
