.signer {
  display: flex;
  flex-wrap: wrap;
  align-items: center;
  justify-content: space-between;
  gap: 0.1rem 0.5rem;
  padding-top: 0.6rem;
  border-top: 1px solid var(--border);
}
.signer :global(.entry) { flex-basis: 100%; align-items: center; }
small { display: block; color: var(--muted-foreground); }
h3 { font-size: 1.05rem; }
