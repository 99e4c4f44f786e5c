.winner h1 { color: var(--present) }
.fresh-start { --square: 3.25rem }
.story { display: grid; grid-template-columns: minmax(0, 1fr); gap: 2rem }

/* A laptop's screen has room for the headline, the squares and the chart, even in the preview. */
@media (width >= 60rem) and (height < 60rem) {
  .preview { margin-block: -0.75rem -1.25rem; padding-block: 0.4rem; font-size: 0.85rem }
  .story { gap: 1.1rem; --day-square: 5.25rem }
  .lead .deck { max-width: none }
}
