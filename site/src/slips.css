.sheet-of-slips { width: min(46rem, 100% - 2rem); max-width: none }
header { display: flex; flex-wrap: wrap; align-items: start; gap: 0.5rem }
header > div { flex: 1 1 16rem }
ul { display: grid; grid-template-columns: repeat(auto-fill, minmax(min(18rem, 100%), 1fr)); gap: 0.75rem; margin: 1rem 0 0; padding: 0; list-style: none }
li { display: grid; gap: 0.4rem; margin: 0; padding: 0.9rem 1rem; border: 1px dashed var(--input); break-inside: avoid; font-size: 0.85rem }
h3 { font-size: 1.2rem }
dl { display: grid; grid-template-columns: auto 1fr; align-items: baseline; gap: 0.1rem 0.75rem }
dt { color: var(--muted-foreground); font-weight: 400 }
dd { margin: 0; font: 600 1rem ui-monospace, "Liberation Mono", monospace; user-select: all }

@media print {
  .sheet-of-slips { width: 100% }
  header { display: none }
}
