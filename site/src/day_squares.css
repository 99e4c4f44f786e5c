.days { display: grid; grid-template-columns: repeat(5, minmax(0, 1fr)); gap: clamp(0.75rem, 2.5vw, 2rem); margin: 0; padding: 0; list-style: none; --square: min(100%, var(--day-square, 8.5rem)); --sign: 42%; --stroke: 2 }
li { display: grid; align-content: start; margin: 0 }
.date { margin-bottom: 0.5rem; font-size: 0.9rem }
.date span { color: var(--muted-foreground); font-size: 0.8rem; white-space: nowrap }
.today .date span { padding: 0.1rem 0.35rem; background: var(--foreground); color: var(--background); font-weight: 600 }

/* A leader line ties each annotation to its square. */
.annotation { position: relative; max-width: 11.5rem; padding-top: 1.6rem; font: 0.98rem / 1.35 var(--font-serif) }
.annotation::before { content: ""; position: absolute; inset: 0 auto auto 0.6rem; height: 1.3rem; border-inline-start: 1px solid var(--foreground) }
.present { color: var(--present) }
.absent { color: var(--absent) }
.excused { color: var(--excused-ink) }

@media (width < 44rem) {
  .days { grid-template-columns: 1fr; gap: 0.6rem; --square: 4rem; --sign: 50% }
  li { grid-template: auto 1fr / auto 1fr; column-gap: 1.6rem }
  li > :global(.square) { grid-area: 1 / 1 / 3 }
  .date { margin: 0 }
  .annotation { max-width: none; padding: 0 }
  .annotation::before { inset: 0.65rem auto auto -1.6rem; width: 1.2rem; height: 0; border-top: 1px solid var(--foreground) }
}
