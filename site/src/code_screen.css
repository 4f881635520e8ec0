header > :global(.code-heading) { flex: 1 1 20rem }
h2 { margin-top: 2rem }

.standing { display: grid; gap: .4rem; margin: 0; padding: .8rem 1rem; border-radius: var(--radius); background: var(--muted); list-style: none }
.standing li { display: flex; gap: .6rem; margin: 0 }
.standing :global(svg) { flex: none; margin-top: .15rem }

.history { margin: 0; padding: 0 0 0 .3rem; list-style: none }
.history li { position: relative; display: grid; margin: 0; padding: 0 0 .9rem 1.1rem; border-inline-start: 2px solid var(--border); overflow-wrap: anywhere }
.history li:last-child { border-color: transparent }
.history li::before { content: ""; position: absolute; inset-inline-start: -6px; top: .4rem; width: 10px; height: 10px; border-radius: 50%; background: var(--primary) }
