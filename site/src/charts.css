svg { width: 100%; max-width: 24rem; height: auto }
.held { fill: var(--present) }
.empty-place { fill: none; stroke: var(--input); stroke-width: 0.75 }
.other { fill: var(--border) }

.plot { position: relative; display: grid; gap: 0.6rem; padding-top: 1.1rem; font-size: 0.85rem }
.outcome p span { position: relative; padding-inline-end: 0.25rem; background: var(--background) }
.bar { min-width: 2px; height: 1.05rem; margin-top: 0.1rem; print-color-adjust: exact }
.present { background: var(--present) }
.excused { background: var(--excused) }
.absent { background: var(--absent) }

/* A dashed line marks the chance as it is now, and passes behind the labels. */
.now { position: absolute; inset: 0 auto -0.3rem 0; border-inline-end: 1px dashed var(--foreground); text-align: end }
.now span { padding-inline: 0.35rem; font-size: 0.75rem; font-weight: 700; white-space: nowrap }
