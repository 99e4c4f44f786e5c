@import "stet/look";

/* Black ink on newsprint, with one blue for days in school. */
@palette { color: #1f5a8f; gray: warm; buttons: ink }

:root {
  --radius: 3px;
  --font-size: 16px;
  --font-serif: Charter, "Bitstream Charter", "Sitka Text", Cambria, Georgia, "Liberation Serif", serif;
  --font-heading: var(--font-serif);
  --background: light-dark(#fbf9f4, #171615);
}

/* The page is a column of blocks, as a newspaper's is. */
.paper { max-width: 70rem; margin-inline: auto; padding: 0 clamp(1rem, 4vw, 2.5rem) 4rem }
.paper > main { display: grid; grid-template-columns: minmax(0, 1fr); gap: 2rem; padding-top: 1.75rem }
h1 { font-size: clamp(1.9rem, 4.4vw, 3rem); font-weight: 700; line-height: 1.08; letter-spacing: -0.015em; text-wrap: balance }
h2 { font-size: 1.35rem; font-weight: 700; line-height: 1.2; letter-spacing: -0.005em }

.short-form { max-width: 24rem }
.signed-out { visibility: hidden }
.sign-in { width: 100%; max-width: 24rem; margin-inline: auto }
.sign-in-again { width: 26rem; border: 0; background: none; box-shadow: none }
.sign-in-again[open] { display: grid; gap: 1rem }
.sign-in-again > .row { order: -1 }
.sign-in-again::backdrop { background: var(--background) }
