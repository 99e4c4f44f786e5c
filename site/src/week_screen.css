.winner h1 { color: var(--present) }
.fresh-start { --square: 3.25rem }
