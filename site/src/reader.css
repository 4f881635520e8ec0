.reader { display: grid; gap: 0; max-width: none; overflow: hidden; border: 1px solid var(--border); border-radius: calc(var(--radius) * 2); background: var(--card) }
.sky { position: relative; display: grid; gap: .9rem; padding: 1.6rem 7rem 1.5rem 1.5rem; background: var(--sky); color: white }
.drifting { position: absolute; top: 1rem; right: 2.2rem; width: auto; height: 8.5rem; rotate: 6deg }
.sky h1 { margin: 0; color: inherit }
.sky input { width: 100%; height: auto; padding: .6rem .9rem; background: var(--card); color: var(--foreground); font-size: clamp(1.2rem, 4vw, 1.7rem) }
.sky :global(.field-error) { color: white }
.reader :global(.live-reading) { display: grid; align-content: center; min-height: 9.5rem; padding: 1.2rem 1.5rem }
.reader > :global(.form-error) { margin: 0 1.5rem 1rem }

.details { display: grid; grid-template-columns: 11rem 1fr auto; align-items: start; gap: .8rem; padding: 1rem 1.5rem 1.2rem; border-top: 1px solid var(--border) }
.details button { margin-top: 1.65rem }
.kept { padding-inline: 1.5rem }
.kept :global(button) { margin: 0 .5rem 1rem 0 }

@media (width < 40rem) {
  .sky, .details, .kept, .reader :global(.live-reading) { padding-inline: 1rem }
  .drifting { top: .6rem; right: 1.2rem; height: 3.3rem }
  .details { grid-template-columns: 1fr 1fr }
  .details button { grid-column: 1 / -1; margin-top: 0 }
}
