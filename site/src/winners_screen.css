.news { overflow-wrap: anywhere }
.stubs { display: grid; grid-template-columns: repeat(auto-fill, minmax(min(15.5rem, 100%), 1fr)); gap: 1rem; margin: 0; padding: 0; list-style: none }
.stubs li { display: grid; margin: 0 }

.stubs a {
  display: grid;
  align-content: center;
  gap: 0.2rem;
  min-height: 7rem;
  padding: 1rem 1.75rem;
  background: var(--faint);
  color: inherit;
  text-decoration: none;
  --bite: 0.6rem;
}

.stubs a:hover .name { text-decoration: underline }
.stubs a:focus-visible { outline-offset: -0.9rem }
.stubs .mine { background: var(--present); color: var(--background) }
.week { font-size: 0.8rem; opacity: 0.8 }
.stubs .name { font-size: 1.45rem; line-height: 1.15; overflow-wrap: anywhere }
.odds { font-size: 0.9rem; line-height: 1.3; text-wrap: balance }
.latest { padding-top: 0.7rem; border-top: 1px solid var(--border); font-family: var(--font-serif) }
