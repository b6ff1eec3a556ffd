.ground {
  display: flex;
  flex-wrap: wrap;
  justify-content: center;
  gap: 0.6rem;
  padding: 0.7rem;
  border-radius: 10px;
  background: light-dark(#d5e0bd, #27372a);
}
.ground i {
  width: 1.9rem;
  height: 2.6rem;
  border: 1.5px dashed #7d9068;
  border-radius: 1rem 1rem 2px 2px;
}
.ground .used {
  border: 1.5px solid #7d8274;
  background: light-dark(#f8f6ef, #cfcdc2);
  box-shadow: 2px 2px #0002;
}

.entry {
  display: grid;
  grid-template-columns: minmax(0, 1fr) auto;
  align-items: start;
  gap: 0.4rem;
}
small { display: block; color: var(--muted-foreground); }
.add { justify-self: start; }

.dossier {
  display: grid;
  justify-items: start;
  gap: 0.4rem;
  margin-top: -0.55rem;
  padding-inline-start: 0.7rem;
  border-inline-start: 2px solid var(--border);
}
