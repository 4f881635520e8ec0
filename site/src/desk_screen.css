.below { display: grid; grid-template-columns: minmax(0, 1fr) 17rem; align-items: start; gap: 2rem 3rem; margin-top: 2rem }
.alert { max-width: none }
aside { display: grid; gap: 2rem }
.stack { --gap: .7rem }

.latest li { position: relative }
.latest small { margin-top: .2rem }
.latest a { color: inherit; text-decoration: none }
.latest a::after { content: ""; position: absolute; inset: 0 }
.latest li:hover a { text-decoration: underline }

.is-clear { color: var(--clear) }
.is-settled { color: var(--settled) }
.is-ambiguous { color: var(--ambiguous) }
.is-unexplained { color: var(--unexplained) }

.share-bar { width: 100%; height: .6rem; overflow: hidden; border-radius: 1rem; background: var(--muted) }
.share-bar rect { fill: currentColor }

.tally { margin: 0; padding: 0; list-style: none }
.tally li { margin: 0 }
.tally a { display: flex; align-items: center; gap: .6rem; margin-inline: -.5rem; padding: .35rem .5rem; border-radius: var(--radius); color: inherit; text-decoration: none }
.tally a:hover { background: var(--muted) }
.tally span { flex: 1 }
.tally span:not(.muted), .tally strong { color: var(--foreground) }

@media (width < 52rem) {
  .below { grid-template-columns: minmax(0, 1fr) }
}
