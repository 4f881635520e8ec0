@media (width >= 56rem) {
  .form-first { grid-template-columns: 21rem minmax(0, 1fr) }
}

.alert { flex-wrap: wrap }
.stale { opacity: .5; transition: opacity .2s .2s }
