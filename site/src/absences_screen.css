@media (width >= 60rem) {
  .spread { grid-template-columns: minmax(0, 1fr) 23rem }
}

section { grid-template-columns: minmax(0, 1fr); scroll-margin-top: 1rem }
.row { min-height: 2.25rem }

/* It stays in view, since the note may have been far down a list. */
.alert { position: sticky; top: 0.5rem; z-index: 5; align-items: center; margin-bottom: 1.5rem }
