.reading {
  display: flex;
  align-items: center;
  gap: 0.4rem;
  padding: 0.5rem 0.6rem 0.5rem 0.9rem;
  border-radius: 10px;
  background: var(--doubt-wash);
  font-size: 0.9rem;
}
.reading p { flex: 1; }

ol { margin: 0.4rem 0 0; padding: 0; }
li {
  --tone: var(--right);
  position: relative;
  display: grid;
  grid-template-columns: 1.5rem 6.5rem minmax(0, 1fr);
  gap: 0.15rem 0.8rem;
  margin: 0;
  padding-bottom: 1.2rem;
  break-inside: avoid;
}
li:last-child { padding-bottom: 0; }
li:not(:last-child)::before {
  content: "";
  position: absolute;
  inset: 1.7rem auto 0.2rem calc(0.75rem - 1px);
  border-left: 2px solid var(--border);
}
.supposed { --tone: var(--doubt); }

.bead {
  display: grid;
  place-items: center;
  height: 1.5rem;
  border-radius: 50%;
  background: var(--tone);
  color: var(--card);
  font-size: 0.75rem;
  font-weight: 700;
  print-color-adjust: exact;
}
.void .bead { background: var(--void); }
.date { font-family: var(--font-heading); font-size: 1rem; }
.aside { color: var(--muted-foreground); font-size: 0.85rem; }
.aside :global(a) { color: inherit; }
.verdict { color: var(--void); font-weight: 600; }
.holders { grid-column: 3; color: var(--tone); font-size: 0.85rem; font-weight: 600; }

@media (max-width: 40rem) {
  li { grid-template-columns: 1.5rem minmax(0, 1fr); }
  .account, .holders { grid-column: 2; }
}
