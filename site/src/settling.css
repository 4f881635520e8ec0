.settlement { overflow-wrap: anywhere }
.choice { max-width: none; padding-top: 1rem; border-top: 1px solid var(--border) }
