.full-reading { display: grid; gap: .6rem }
.finding { display: flex; flex-wrap: wrap; align-items: center; gap: .3rem .6rem; color: var(--muted-foreground) }
.or { font-style: italic; color: var(--muted-foreground); line-height: 1 }

.tiles { display: flex; flex-wrap: wrap; gap: .4rem; margin: 0; padding: 0; list-style: none }

.tiles li {
  position: relative;
  display: grid;
  align-content: start;
  gap: .1rem;
  min-width: 4.5rem;
  max-width: 13rem;
  margin: 0;
  padding: .5rem .8rem .55rem;
  border-top: 3px solid var(--ink);
  border-radius: .25rem .25rem var(--radius) var(--radius);
  background: var(--wash);
  overflow-wrap: anywhere;
}

.tiles code { padding: 0; background: none; color: var(--ink); font-size: 1.35rem; font-weight: 700; letter-spacing: .06em }
.tiles a { color: var(--foreground); text-decoration: none; line-height: 1.3 }
.tiles a::after { content: ""; position: absolute; inset: 0 }
.tiles a:hover, .tiles .gap a { text-decoration: underline }
.tiles small { color: var(--muted-foreground); font-style: italic }
.tiles .gap { border: 2px dashed var(--ink) }
.tiles .disputed { outline: 2px solid var(--ambiguous); outline-offset: 1px; margin-inline: 2px }

.brief-reading { display: grid; gap: .3rem }
.not-chosen { display: grid; gap: .1rem; margin-top: .3rem; color: var(--muted-foreground) }
.split-line { display: flex; flex-wrap: wrap; align-items: baseline; gap: .1rem .7rem; margin: 0 }
.words { min-width: 0; font-weight: 400; overflow-wrap: anywhere }
.chips { display: inline-flex; flex-wrap: wrap; gap: 2px }
.chips code { padding: .05rem .35rem; border-radius: .25rem; background: var(--wash); color: var(--ink); font-weight: 700; overflow-wrap: anywhere }
.chips .gap { outline: 1px dashed var(--ink); outline-offset: -1px }
.chips .marked { background: var(--foreground); color: var(--background) }
