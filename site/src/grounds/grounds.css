.desk { display: grid; gap: 1.3rem; }
ul {
  max-height: 19rem;
  margin: 0.3rem -0.6rem 0;
  padding: 2px;
  overflow-y: auto;
  list-style: none;
}
li { margin: 0; }
li a {
  display: block;
  padding: 0.35rem 0.5rem;
  border-radius: 8px;
  color: inherit;
  text-decoration: none;
}
li a:hover { background: var(--card); }
b { font-family: var(--font-heading); font-size: 1.1rem; }
li span { font-size: 0.85rem; }
small { display: block; color: var(--muted-foreground); }
