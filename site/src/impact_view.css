.badges { display: flex; flex-wrap: wrap; gap: .3rem }
.impact { display: grid; grid-template-columns: minmax(0, 1fr); gap: 1.5rem }

.figures { display: grid; grid-auto-flow: column; grid-auto-columns: minmax(0, 1fr); gap: 0 .6rem; margin: 0 }
.figures > div { display: grid; grid-row: span 3; grid-template-rows: subgrid; row-gap: 0; padding: .7rem .9rem; border-radius: var(--radius); background: color-mix(in srgb, var(--tone) 11%, transparent) }
.figures dt { font-weight: 500; color: var(--foreground) }
.figures dd { margin: 0; color: var(--muted-foreground) }
.figures .also { font-size: .85rem }
.figures strong { color: var(--tone); font-size: 2rem; line-height: 1.2 }
.good { --tone: var(--clear) }
.bad { --tone: var(--ambiguous) }
.settled { --tone: var(--settled) }
.neutral { --tone: var(--muted-foreground) }

.outlook { display: grid; grid-template-columns: auto minmax(0, 1fr); gap: .4rem .6rem; padding-inline-start: .8rem; border-inline-start: 3px solid var(--tone) }
.outlook > :global(svg) { margin-top: .15rem; color: var(--tone) }
.outlook > div { grid-column: 2 }

.group { display: grid; gap: .6rem }
.comparison { display: grid; grid-template-columns: 2.4rem minmax(0, 1fr); align-items: baseline; gap: .5rem; padding: .8rem 1rem 1rem; border: 1px solid var(--border); border-radius: var(--radius); background: var(--card) }
.group > p, .comparison > *, .outlook > * { margin-block: 0 }
.comparison header { grid-column: 1 / -1; display: flex; flex-wrap: wrap; align-items: center; gap: .2rem .7rem; overflow-wrap: anywhere }
.comparison header a { font-weight: 700 }
.verdicts { display: flex; align-items: center; gap: .3rem; margin-inline-start: auto; color: var(--muted-foreground) }

@media (width < 40rem) {
  .figures:has(> :nth-child(4)) { grid-auto-flow: row; grid-template-columns: repeat(2, minmax(0, 1fr)); margin-bottom: -.6rem }
  .figures:has(> :nth-child(4)) > div { margin-bottom: .6rem }
}
