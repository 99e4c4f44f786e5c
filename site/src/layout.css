.masthead { padding-top: 1.1rem; text-align: center }

.nameplate {
  font: 700 clamp(1.7rem, 4vw, 2.3rem) / 1.1 var(--font-serif);
  letter-spacing: -0.02em;
  color: inherit;
  text-decoration: none;
}

.bar {
  display: flex;
  flex-wrap: wrap;
  align-items: center;
  justify-content: center;
  column-gap: 1.5rem;
  min-height: 2.75rem;
  margin-top: 0.8rem;
  border-top: 1px solid var(--foreground);
  border-bottom: 3px double var(--foreground);
  font-size: 0.9rem;
}

nav { display: flex; gap: clamp(0.9rem, 3vw, 1.5rem); margin-inline-end: auto }
nav a { padding-block: 0.65rem; color: inherit; font-weight: 500; text-decoration: none; white-space: nowrap }
nav a:hover { color: var(--primary-text) }
nav a[aria-current] { font-weight: 700; box-shadow: inset 0 -3px var(--foreground) }
.account { display: flex; align-items: center; gap: 1rem }
.account a { display: flex; align-items: center; gap: 0.35rem; padding-block: 0.5rem }
.account a, .account button { color: var(--muted-foreground); font-size: inherit; font-weight: 400; text-decoration: none }

@media (width < 24rem) {
  .bar { column-gap: 0.5rem; font-size: 0.82rem }
  nav, .account { gap: 0.7rem }
}

/* Staff have more sections, which still fit on one line of a phone. */
@media (width < 28rem) {
  .bar:has(nav > :nth-child(4)) { column-gap: 0.5rem; font-size: 0.82rem }
  .bar:has(nav > :nth-child(4)) :is(nav, .account) { gap: 2.5vw }
}

@media print { .masthead { display: none } }
