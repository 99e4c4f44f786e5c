.winner h1 { color: var(--present) }
