.settlement { overflow-wrap: anywhere }
.choice { max-width: none; padding-top: 1rem; border-top: 1px solid var(--border) }
.choice:first-child { padding-top: 0; border-top: 0 }
.reading-card:empty { display: none }
