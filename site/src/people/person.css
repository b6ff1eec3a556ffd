.tree {
  --line: light-dark(#b9b4a5, #5f5c52);
  display: grid;
  justify-items: center;
  gap: 1.6rem;
  margin-bottom: 0.5rem;
}
.generation {
  position: relative;
  display: flex;
  flex-wrap: wrap;
  align-items: start;
  justify-content: center;
  gap: 0.6rem;
  padding: 0.6rem;
  border: 1px solid var(--line);
  border-radius: 16px;
  background: var(--paper);
}
.generation + .generation::before {
  content: "";
  position: absolute;
  bottom: 100%;
  left: 50%;
  height: 1.7rem;
  border-left: 1px solid var(--line);
}
.tree :global(.person-card) { min-width: 0; padding-inline: 0.7rem; }
.subject { border-radius: 10px; box-shadow: 0 0 0 2px var(--right); }

.twig { position: relative; margin-left: 0.8rem; padding: 0.5rem 0 0 0.8rem; }
.twig::before {
  content: "";
  position: absolute;
  inset: 0 auto 45% 0;
  width: 0.8rem;
  border: solid var(--line);
  border-width: 0 0 1px 1px;
}
.twig:not(:last-child) { box-shadow: inset 1px 0 var(--line); }

.tie { display: block; color: var(--muted-foreground); }
.holds { color: var(--right); font-weight: 600; }
.may_hold { color: var(--doubt); font-weight: 600; }
