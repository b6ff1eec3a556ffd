.map {
  margin: 0;
  border: 1px solid var(--border);
  border-radius: 14px;
  overflow: hidden;
  background: var(--card);
}
svg { display: block; width: 100%; }
text { text-anchor: middle; font-family: var(--font-heading); fill: var(--map-ink); }

.gravel { fill: light-dark(#ece4d0, #2c2a24); }
.lawn { fill: light-dark(#c9d7ad, #27372a); stroke: light-dark(#b3c493, #33473a); stroke-width: 2; }
.sign { font-size: 13px; letter-spacing: 0.2em; text-transform: uppercase; }
.tree { stroke: #0002; }
.shade-0 { fill: light-dark(#6f8f62, #22382a); }
.shade-1 { fill: light-dark(#58794f, #1a2e22); }
.shade-2 { fill: light-dark(#87a271, #2d4632); }

.held { --face: light-dark(#f8f6ef, #cfcdc2); --edge: #7d8274; }
.undecided { --face: #f5cb70; --edge: #96660c; }
.reverted { --face: #a5b3c2; --edge: #566576; }
.unsold { --face: transparent; --edge: #7d9068; }

.plot { outline: none; text-decoration: none; }
.halo { fill: transparent; transition: fill 0.15s; }
.plot:hover .halo { fill: light-dark(#fff7, #fff2); }
.plot:focus-visible .halo { stroke: var(--map-ink); stroke-width: 2; }
.shadow { fill: #0002; }
.stone { fill: var(--face); stroke: var(--edge); stroke-width: 1.3; }
.numeral { font-size: 16px; fill: #33382f; }
.surname { font-size: 13.5px; }
.count { font-size: 10px; }
.unsold .stone { stroke-dasharray: 3 3; }
.unsold .shadow { display: none; }
.unsold .numeral { fill: var(--map-ink); }
.space { fill: light-dark(#4c5f45, #111a13); stroke: light-dark(#4c5f45, #7d9068); }
.space.free { fill: #fff; }
.mark text { fill: #fff; font: bold 12px var(--font-sans); }
.doubt circle { fill: #7a5208; }
.flag circle { fill: #b23a2b; }

figcaption {
  display: flex;
  flex-wrap: wrap;
  gap: 0.3rem 1.2rem;
  margin: 0;
  padding: 0.7rem 1rem;
  font-size: 0.85rem;
}
figcaption span { display: inline-flex; align-items: center; gap: 0.4rem; }
.swatch {
  width: 13px;
  height: 15px;
  border: 1px solid var(--edge);
  border-radius: 7px 7px 1px 1px;
  background: var(--face);
}
.swatch.unsold { border-style: dashed; }
.dot { width: 10px; height: 10px; border: 1px solid #4c5f45; border-radius: 50%; background: #fff; }
.dot.flag { border: none; background: #b23a2b; }
