@import "stet/look";

@palette { color: #1f5fae; gray: cool }

:root {
  --font-size: 15px;
  --font-heading: "Iowan Old Style", "Palatino Linotype", Palatino, Georgia, serif;
  --font-shorthand: ui-monospace, "SF Mono", Menlo, Consolas, "DejaVu Sans Mono", monospace;

  /* The sky as a sonde sees it, darkening with height. */
  --sky: linear-gradient(175deg, #0b1f45, #174a8f 55%, #2b72bd);
  --clear: light-dark(#1a7f4b, #5fd095);
  --settled: light-dark(#1f5fae, #8fb9f7);
  --ambiguous: light-dark(#b86e00, #f2b544);
  --unexplained: light-dark(#bf3b36, #f58b84);
}

/* A code takes the color of its topic wherever it's drawn. */
.topic-balloon { --ink: light-dark(#7a3cb0, #cfa6f5) }
.topic-instruments { --ink: light-dark(#0b6e75, #62d2d9) }
.topic-weather { --ink: light-dark(#1d59b3, #8fb9f7) }
.topic-ground { --ink: light-dark(#626812, #c3cc6b) }
.topic-other { --ink: light-dark(#4d5868, #b4bfcf) }
.gap { --ink: var(--unexplained); --wash: transparent }
[class*="topic-"] { --wash: color-mix(in srgb, var(--ink) 12%, transparent) }

code, .shorthand { font-family: var(--font-shorthand) }
input.shorthand { font-weight: 700; letter-spacing: .08em; text-transform: uppercase }
input.shorthand::placeholder { font-weight: 400; letter-spacing: 0; text-transform: none }

.letters { padding: .1em .45em; border-radius: .3em; background: var(--wash); color: var(--ink); font-weight: 700; letter-spacing: .04em }
.letters.gap { outline: 1px dashed var(--ink); outline-offset: -1px }

.code-heading { display: flex; flex-wrap: wrap; align-items: center; gap: .8rem 1.2rem }
.code-heading .letters { padding: .35em .5em; font-size: 2rem }
.code-heading hgroup { flex: 1 1 14rem; overflow-wrap: anywhere }

/* A wide column, and beside it a card for acting on what it shows. */
.with-aside { display: grid; grid-template-columns: minmax(0, 1fr) 19rem; align-items: start; gap: 1.5rem 2rem; margin-top: 1.75rem }
.with-aside > aside { position: sticky; top: 5rem }
.with-aside > aside > .link { align-self: start; justify-self: start }

@media (width < 56rem) {
  .with-aside { grid-template-columns: minmax(0, 1fr) }
  .with-aside > aside { position: static }
}

.log .row-link { display: block; padding-block: .3rem }
.reason, .outcome p { font-style: italic; overflow-wrap: anywhere }

#notices, dialog p, dialog .field-error { overflow-wrap: anywhere }
.me { display: flex; align-items: center; gap: .5rem; color: inherit; text-decoration: none }

.sign-in { width: 100%; max-width: 24rem; margin-inline: auto }
.signed-out { visibility: hidden }
.sign-in-again { width: 26rem; border: 0; background: none; box-shadow: none }
.sign-in-again[open] { display: grid; gap: 1rem }
.sign-in-again > .row { order: -1 }
.sign-in-again::backdrop { background: var(--background) }
fieldset[name=code] { display: contents }
