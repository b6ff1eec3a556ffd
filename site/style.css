@import "stet/look";

@palette { color: #2f5d46; gray: warm }

:root {
  --font-size: 15px;
  --font-heading: "Iowan Old Style", "Palatino Linotype", Palatino, Georgia, "Liberation Serif", serif;
  --paper: light-dark(#f7f4ec, #171713);
  --map-ink: light-dark(#2b3a28, #dde4d2);

  /* Green is a right that's held, amber is a doubt, and red is a transfer with no effect. */
  --right: light-dark(#2f6a4c, #7cc49b);
  --right-wash: light-dark(#e7f0e4, #1b2c22);
  --doubt: light-dark(#8a5a06, #e8b654);
  --doubt-wash: light-dark(#fcf0d3, #322711);
  --void: light-dark(#a83626, #f0897a);
}

body { background: var(--paper); }
h1, h2, h3 { font-family: var(--font-heading); letter-spacing: 0; }
main :where(h2, h3, p) { margin-block: 0; }
h1 { font-size: clamp(1.8rem, 4vw, 2.4rem); line-height: 1.1; }
h2 { font-size: 1.35rem; }

.shell > header { padding-inline: max(clamp(1rem, 3vw, 2rem), (100% - 78rem) / 2); }
.brand { flex: none; font-family: var(--font-heading); font-size: 1.2rem; }
.shell > header > .tools { flex-wrap: nowrap; gap: 0.15rem; }
.tools .search { width: 14rem; min-width: 0; margin-inline-end: 0.4rem; }
.brand img { width: 28px; height: 28px; }

main {
  display: grid;
  grid-template-columns: minmax(0, 1fr);
  align-content: start;
  gap: 1.5rem;
  width: 100%;
  max-width: 82rem;
  margin: 0 auto;
  padding: 1.75rem clamp(1rem, 3vw, 2rem) 4rem;
  overflow-wrap: break-word;
}

.heading {
  display: flex;
  flex-wrap: wrap;
  align-items: center;
  justify-content: space-between;
  gap: 0.5rem 1rem;
}
.overline {
  font: 600 0.75rem var(--font-sans);
  letter-spacing: 0.09em;
  text-transform: uppercase;
  color: var(--muted-foreground);
}

/* A main column with a narrow one beside it. */
.spread {
  display: grid;
  grid-template-columns: minmax(0, 1fr) var(--beside, 20rem);
  align-items: start;
  gap: 1.75rem;
}
.spread.even { --beside: minmax(0, 0.8fr); }
.pile { display: grid; grid-template-columns: minmax(0, 1fr); gap: 1.25rem; }
.panel {
  display: grid;
  grid-template-columns: minmax(0, 1fr);
  gap: 0.85rem;
  padding: 1.25rem;
  border: 1px solid var(--border);
  border-radius: 14px;
  background: var(--card);
}

.pair {
  display: grid;
  grid-template-columns: repeat(auto-fill, minmax(14rem, 1fr));
  align-items: start;
  gap: 1rem;
}
.pair > * { margin: 0; }

.cards { display: flex; flex-wrap: wrap; gap: 0.6rem; }
.person-card {
  display: grid;
  min-width: 9rem;
  padding: 0.55rem 0.9rem;
  border: 1px solid var(--border);
  border-radius: 10px;
  background: var(--card);
  color: inherit;
  text-decoration: none;
  overflow-wrap: anywhere;
}
.person-card:hover { border-color: var(--right); }
.person-card b { font-family: var(--font-heading); font-size: 1.15rem; }
.person-card small { color: var(--muted-foreground); }
.person-card.living small { color: var(--right); }

@media (max-width: 66rem) {
  .brand span { display: none; }
}

@media (max-width: 60rem) {
  .shell > header > .tools { flex: 1; justify-content: end; min-width: 0; }
  .tools .search { flex: 1; width: 0; max-width: 16rem; }
  .spread { grid-template-columns: minmax(0, 1fr); }
}

@media print {
  body { background: none; }
  main { padding: 0; }
  .shell > header, main :is(button:not(.outcome), .button) { display: none; }

  /* The look only covers the page that's behind a dialog, which would still take up sheets. */
  main:has(~ .printout), .printout ~ .toasts { display: none; }
}
