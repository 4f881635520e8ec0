.welcome { display: grid; grid-template-columns: 1.2fr 1fr; align-items: center; gap: 3rem; min-height: 80dvh }
.sky { position: relative; display: grid; align-content: end; gap: 1rem; min-height: 32rem; padding: 2.2rem; border-radius: calc(var(--radius) * 3); background: var(--sky); color: white }
.sky > * { margin: 0 }
.sky h1 { position: relative; color: inherit; font-size: 2.4rem; line-height: 1.1 }
.sky .sonde { position: absolute; top: 1.8rem; inset-inline-end: 3.5rem; width: auto; height: 12rem; rotate: 6deg }
.example { display: flex; flex-wrap: wrap; gap: .4rem }
.example span { display: grid; padding: .5rem .8rem; border-radius: var(--radius); background: rgb(6 20 48 / .45) }
.example code { padding: 0; background: none; color: inherit; font-size: 1.3rem; font-weight: 700 }

@media (width < 52rem) {
  .welcome { grid-template-columns: minmax(0, 1fr); align-content: start; gap: 1.2rem }
  .sky { min-height: 0; padding: 1.4rem }
  .sky h1 { max-width: 80%; font-size: 1.8rem }
  .sky .sonde { top: .8rem; inset-inline-end: 1.4rem; height: 4.8rem }
}
