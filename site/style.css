@import "stet/look";

/* Black ink on newsprint, with one blue for days in school. */
@palette { color: #1f5a8f; gray: warm; buttons: ink }

:root {
  --radius: 3px;
  --font-size: 16px;
  --font-serif: Charter, "Bitstream Charter", "Sitka Text", Cambria, Georgia, "Liberation Serif", serif;
  --font-heading: var(--font-serif);
  --background: light-dark(#fbf9f4, #171615);
  --faint: light-dark(#f0ece2, #252320);
  --present: light-dark(#1f5a8f, #7db2e3);
  --absent: light-dark(#c2452d, #f08c73);
  --excused: light-dark(#e6bb4f, #d9b24f);
  --excused-ink: light-dark(#5c4300, #f6e0a3);
  --hatching: repeating-linear-gradient(135deg, light-dark(#efcf7c, #6b5620) 0 2px, light-dark(#faf0d2, #362e18) 2px 5px);
}

/* The page is a column of blocks, as a newspaper's is. */
.paper { max-width: 76rem; margin-inline: auto; padding: 0 clamp(1rem, 4vw, 2.5rem) 4rem }
.paper > main { display: grid; grid-template-columns: minmax(0, 1fr); gap: 2rem; padding-top: 1.75rem }
p { margin: 0 }
h1, h2, h3 { margin: 0; font-family: var(--font-serif) }
h1 { font-size: clamp(1.9rem, 4.4vw, 3rem); font-weight: 700; line-height: 1.08; letter-spacing: -0.015em; text-wrap: balance }
h2 { font-size: 1.35rem; font-weight: 700; line-height: 1.2; letter-spacing: -0.005em }
.kicker { margin-block: 0.5rem; color: var(--muted-foreground); font-size: 0.75rem; font-weight: 700; letter-spacing: 0.09em; text-transform: uppercase }
h1 + .deck { margin-top: 0.6rem }
.deck { max-width: 52rem; color: var(--muted-foreground); font: 1.2rem / 1.45 var(--font-serif) }
.small-print { color: var(--muted-foreground); font-size: 0.85rem; line-height: 1.45 }
.name { font: 600 1.05rem var(--font-serif) }

/* A wide story with a narrow column beside it. Each part of that column starts with a rule. */
.spread { display: grid; grid-template-columns: minmax(0, 1fr) 18rem; align-items: start; gap: 2rem 2.5rem }
.spread > aside { display: grid; gap: 1.75rem }
.halves { display: grid; grid-template-columns: repeat(auto-fit, minmax(min(19rem, 100%), 1fr)); align-items: start; gap: 2rem 2.5rem }
:is(.spread, .halves) section { display: grid; gap: 0.7rem; padding-top: 0.7rem; border-top: 1px solid var(--foreground) }

.front-page { display: grid; grid-template-columns: minmax(0, 1fr) 21rem; align-items: start; gap: 2rem 2.5rem }
.front-page .sign-in { grid-row: span 2; margin-top: 0.5rem }

@media (width < 60rem) {
  .spread, .front-page { grid-template-columns: minmax(0, 1fr) }
}

/* A paper ticket, with a bite out of each end. */
.ticket-shape {
  mask:
    radial-gradient(circle var(--bite) at 0 50%, transparent 96%, black) intersect,
    radial-gradient(circle var(--bite) at 100% 50%, transparent 96%, black);
}

.short-form { max-width: 24rem }
.short-form [role=combobox] { width: 100% }
.signed-out { visibility: hidden }
.sign-in { width: 100%; max-width: 24rem; margin-inline: auto }
.sign-in-again { width: 26rem; border: 0; background: none; box-shadow: none }
.sign-in-again[open] { display: grid; gap: 1rem }
.sign-in-again > .row { order: -1 }
.sign-in-again::backdrop { background: var(--background) }
