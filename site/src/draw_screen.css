.stage { display: grid; grid-template-columns: minmax(0, 1fr); justify-items: center; gap: 1.25rem; text-align: center }
.below { display: grid; align-content: start; justify-items: center; gap: 0.6rem; min-height: 5.5rem }
.below button { height: auto; padding: 0.8rem 2rem; font-size: 1.15rem }

.ticket {
  display: grid;
  place-content: center;
  width: min(100%, 50rem);
  min-height: clamp(11rem, 26vw, 18rem);
  padding: 2rem clamp(2.25rem, 7vw, 4rem);
  background: var(--faint);
  color: var(--muted-foreground);
  outline: 2px dashed currentColor;
  outline-offset: -1.75rem;
  --bite: 1.1rem;
  transition: background-color 0.5s, color 0.5s;
}

.ticket p { font: 700 clamp(2rem, 7vw, 5rem) / 1.05 var(--font-serif); letter-spacing: -0.02em; overflow-wrap: anywhere }
.rolling { color: var(--foreground) }
.won { background: var(--present); color: var(--background) }

@media (prefers-reduced-motion: no-preference) {
  .won { animation: arrive 0.6s ease-out }
}

@keyframes arrive {
  40% { transform: scale(1.04) rotate(-1.5deg) }
}
