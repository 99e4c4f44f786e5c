.deck { max-width: 52rem; margin-top: 0.6rem }
.winner h1 { color: var(--present) }
