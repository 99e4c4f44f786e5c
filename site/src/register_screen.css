.days { container-type: inline-size; display: grid; grid-template-columns: minmax(0, 1fr); gap: 0.9rem }
.days :global([role=tablist]) { display: grid; grid-template-columns: repeat(5, minmax(0, 1fr)); gap: 0; overflow: visible; border: 0; box-shadow: none }
.days :global([role=tab]) { display: block; height: auto; margin: 0; padding: 0.6rem clamp(0.25rem, 1.2vw, 0.75rem); border: 0; border-top: 1px solid var(--foreground); border-radius: 0; color: inherit; text-align: start }
.days :global([role=tab][aria-selected=true]) { background: var(--faint); box-shadow: inset 0 3px var(--foreground) }
.days :global([role=tabpanel]) { grid-template-columns: minmax(0, 1fr); margin: 0; padding: 0 }

.day { display: grid; gap: 0.35rem; font-weight: 400 }
.date, .tally { color: var(--muted-foreground); font-size: 0.8rem }
.split-bar { display: flex; height: 0.5rem; background: var(--border) }
.present { background: var(--present) }
.absent { background: var(--absent) }
.excused { background: var(--excused) }
.actions { flex-wrap: nowrap; min-height: 2.5rem }
.actions button { flex: none }

.winner b { color: var(--present); overflow-wrap: anywhere }

/* With room for two columns, the draw's panel names the winner beside the list. */
@media (width >= 60rem) {
  .winner { display: none }
}

@media (width < 40rem) {
  .date { display: none }
  .tally { font-size: 0.68rem }
}
