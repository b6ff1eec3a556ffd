.printout { width: min(42rem, 100vw - 1.5rem); max-width: none; }
.controls { justify-content: end; }
.sheet { display: block; padding: 1.5rem 0; }
h2 { margin: 0.5rem 0 1.5rem; font-size: 1.9rem; }
.statement { font-size: 1.15rem; }
.line { max-width: 24rem; margin: 4rem 0 0; border-top: 1px solid; }

@media print {
  .printout { display: block; width: auto; }
  .controls { display: none; }
  .sheet + .sheet { break-before: page; }
}
