.choosing { display: flex; flex-wrap: wrap; align-items: end; gap: .8rem; padding: 0 1.5rem 1.2rem }
.choosing > :global(div) { flex: 1 1 14rem }
.dropped { align-items: center; max-width: none; margin: 0 1.5rem 1rem }
.dropped span { flex: 1; overflow-wrap: anywhere }

@media (width < 40rem) {
  .choosing { padding-inline: 1rem }
}
