.examples { margin: 0; padding: 0; list-style: none; --square: 1.3rem }
.examples li { display: grid; grid-template-columns: 1fr auto 4.9rem; align-items: center; gap: 0.6rem; margin: 0; padding-block: 0.75rem; border-bottom: 1px solid var(--border); font-family: var(--font-serif) }
.examples b { font: 700 0.85rem var(--font-sans); text-align: end }

.buttons { display: grid; grid-template-columns: repeat(5, minmax(0, 1fr)); gap: 0.5rem; max-width: 24rem; --square: 100%; --sign: 45%; --stroke: 2 }
.buttons button { display: grid; grid-template-columns: minmax(0, 1fr); gap: 0.2rem; height: auto; padding: 0; font-size: 0.75rem; text-align: center }
.buttons button:hover { opacity: 0.85 }
