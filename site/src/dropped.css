.dropped { align-items: center; max-width: none }
.dropped span { flex: 1; overflow-wrap: anywhere }
