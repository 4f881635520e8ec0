/* It's fixed at the top, so that the buttons stay under a finger as the readings change. */
:global(dialog.picker) { width: 38rem; margin-top: 1.5rem }
.stack { --gap: .8rem }

.options { display: flex; flex-wrap: wrap; align-items: center; gap: .4rem; min-height: 3.4rem }
.options button { display: grid; justify-items: center; gap: 0; min-width: 3.4rem; max-width: 12rem; height: auto; min-height: 3.4rem; padding-block: .3rem; white-space: normal; overflow-wrap: anywhere; touch-action: manipulation }
.options code { padding: 0; background: none; font-size: 1.1rem; font-weight: 700 }
.progress { overflow-wrap: anywhere }

.example { display: grid; justify-items: start; gap: .6rem; padding: .8rem; border: 1px solid var(--border); border-radius: var(--radius) }
