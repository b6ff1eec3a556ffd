.record { width: min(42rem, 100vw - 1.5rem); max-width: none; }
form { max-width: none; }
h2 { margin: 0; }
.remove { margin-inline-end: auto; }
form :global(.hint) { margin-top: -0.5rem; }
.people-field { display: grid; align-content: start; gap: 0.35rem; min-width: 0; }
.people-field > span { font-weight: 500; }
.people-field small { margin-inline-start: 0.2rem; }
