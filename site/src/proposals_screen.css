.waiting { display: grid; grid-template-columns: repeat(auto-fill, minmax(min(20rem, 100%), 1fr)); gap: .8rem; margin: 0 0 1rem; padding: 0; list-style: none }
.waiting:empty { display: none }
.waiting li { position: relative; display: grid; align-content: start; gap: .5rem; margin: 0; padding: 1rem }
.waiting li:hover { border-color: var(--primary) }
.waiting a { display: flex; align-items: baseline; gap: .6rem; color: inherit; font-size: 1.1rem; text-decoration: none }
.waiting strong { overflow-wrap: anywhere }
.waiting a::after { content: ""; position: absolute; inset: 0 }
