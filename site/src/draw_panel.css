figure { display: grid; gap: 0.4rem; margin: 0.4rem 0 0 }
.hat { position: relative; display: flex; height: 2.25rem }
.hat span { border-inline-end: 1px solid var(--background); background: var(--input) }
.hat .winner { background: var(--present) }
.hat i { position: absolute; top: -0.55rem; translate: -50%; border: 0.3rem solid transparent; border-top: 0.45rem solid var(--foreground) }
.still-absent { font-size: 0.85rem; line-height: 1.3 }
