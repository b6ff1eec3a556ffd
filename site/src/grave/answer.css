.answer { padding: 1.4rem 1.5rem; }
h2 { margin-top: -0.5rem; font-size: 1.65rem; }
.held {
  background: var(--right-wash);
  border-color: color-mix(in srgb, var(--right) 35%, transparent);
}
.held .overline { color: var(--right); }
.undecided {
  background: var(--doubt-wash);
  border-color: color-mix(in srgb, var(--doubt) 35%, transparent);
}
.undecided .overline { color: var(--doubt); }

.wanted { display: grid; gap: 0.4rem; margin: 0; padding: 0; }
.wanted li {
  display: flex;
  flex-wrap: wrap;
  align-items: center;
  gap: 0.5rem;
  margin: 0;
  padding: 0.55rem 0.9rem;
  border-radius: 10px;
  background: var(--card);
}
.wanted b { flex: 1 1 14rem; font-weight: 600; }

.outcomes {
  display: grid;
  grid-template-columns: repeat(auto-fit, minmax(min(17rem, 100%), 1fr));
  gap: 0.6rem;
}
.outcome {
  display: grid;
  align-content: start;
  gap: 0.2rem;
  padding: 0.7rem 0.9rem;
  border: 1px dashed var(--doubt);
  border-radius: 10px;
  text-align: start;
}
.outcome[aria-pressed="true"] { border-style: solid; box-shadow: inset 0 0 0 1px var(--doubt); }
.outcome b { font-family: var(--font-heading); font-size: 1.1rem; }
