.square { display: inline-grid; flex: none; place-items: center; width: var(--square, 1.15rem); aspect-ratio: 1; print-color-adjust: exact }
.square :global(svg) { width: var(--sign, 70%); height: var(--sign, 70%); stroke-width: var(--stroke, 3) }
.present { background: var(--present); color: var(--background) }
.absent { background: var(--absent); color: var(--background) }
.excused { background: var(--hatching); color: var(--excused-ink) }
.over-absence { background: linear-gradient(to bottom left, var(--absent) 27%, transparent 0), var(--hatching); box-shadow: inset 0 0 0 1px var(--absent) }
.unmarked { border: 1px dashed var(--input) }
.closed { border: 0; background: linear-gradient(to top right, transparent calc(50% - 1px), var(--input) 50%, transparent calc(50% + 1px)), var(--faint) }

.strip { display: inline-flex; gap: 3px; vertical-align: middle }
.legend { display: flex; flex-wrap: wrap; gap: 0.4rem 1rem; margin: 0; padding: 0; list-style: none; font-size: 0.8rem; --square: 0.9rem }
.legend li { display: flex; align-items: center; gap: 0.35rem; margin: 0 }
