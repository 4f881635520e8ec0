h1.shorthand { font-family: var(--font-shorthand); letter-spacing: .05em; overflow-wrap: anywhere }
.correction { max-width: none }
.columns { --column-width: 12rem; --gap: .8rem }
