.marks { display: inline-flex; gap: 3px; vertical-align: middle }
.marks button { display: inline-flex; align-items: center; justify-content: center; gap: 0; min-width: 2.4rem; min-height: 2rem; padding: 0 0.55rem; border: 1px solid var(--border); border-radius: 2px; color: var(--muted-foreground); font-size: 0.8rem }
.marks button:enabled:hover { border-color: var(--foreground) }
.marks button[aria-pressed=true] { border-color: transparent; color: var(--background) }
.marks .present[aria-pressed=true] { background: var(--present) }
.marks .absent[aria-pressed=true] { background: var(--absent) }
.marks .excused[aria-pressed=true] { background: var(--excused); color: #2b2000 }

.name { color: inherit; text-decoration: none; white-space: normal }
.name:hover { text-decoration: underline }
.by-note { display: block; color: var(--excused-ink); font-size: 0.72rem; line-height: 1.1 }
.chance { display: inline-flex; align-items: center; gap: 0.5rem }
.track { width: 3.5rem; height: 0.55rem }
.track > span { display: block; height: 100%; background: var(--foreground); print-color-adjust: exact }
.figure { min-width: 2.6rem }

/* A phone has room for the name, the buttons and the chance. */
@container (width < 46rem) {
  .rest, .track { display: none }
  .marks button { min-height: 2.4rem }
}

@container (width < 34rem) {
  .register :global(tr > :is(:nth-child(3), :nth-child(4))) { display: none }
}
