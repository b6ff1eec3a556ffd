.rank { display: flex; flex: 1; flex-wrap: wrap; align-items: center; gap: 0.4rem 0.8rem; }
.rank b { flex: 1 0 9rem; font-family: var(--font-heading); font-size: 1.15rem; }
.rank select { width: auto; }
.place {
  display: grid;
  place-items: center;
  width: 1.7rem;
  height: 1.7rem;
  border-radius: 50%;
  background: var(--right);
  color: var(--card);
  font-weight: 700;
}
.excluded b { color: var(--muted-foreground); font-weight: 400; }
.excluded .place { background: var(--muted); color: var(--muted-foreground); }

.change { display: grid; justify-items: start; }
del, ins { background: none; font-size: 0.9rem; }
del { color: var(--muted-foreground); }
ins { color: inherit; font-weight: 600; text-decoration: none; }
