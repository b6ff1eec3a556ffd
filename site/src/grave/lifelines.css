figure {
  --tone: var(--right);
  --life: light-dark(#b9b4a5, #5f5c52);
  margin: 0;
  padding-bottom: 1rem;
  border-bottom: 1px solid var(--border);
  break-inside: avoid;
}
.supposed { --tone: light-dark(#b47c16, #e8b654); }
.void { --tone: var(--void); }

.scroller { overflow-x: auto; }
svg { display: block; width: 100%; min-width: 40rem; }

.grid-line line { stroke: var(--border); stroke-opacity: 0.6; }
.grid-line text { fill: var(--muted-foreground); font-size: 11px; text-anchor: middle; }
.lifeline text { fill: var(--foreground); font: 14.5px var(--font-heading); text-anchor: end; }
.life { stroke: var(--life); stroke-width: 2; }
.life.perhaps { stroke-width: 1.2; stroke-dasharray: 2 4; }
.tenure { stroke: var(--tone); stroke-width: 9; stroke-linecap: round; }

.handover { fill: var(--tone); }
.handover line { stroke: var(--tone); stroke-width: 1.5; }
.handover.void line { stroke-dasharray: 3 3; }
.handover text { fill: var(--card); font-size: 11px; font-weight: 700; text-anchor: middle; }
.landing { fill: var(--card); stroke: var(--tone); stroke-width: 2; }

figcaption {
  display: flex;
  flex-wrap: wrap;
  justify-content: end;
  gap: 0.2rem 1.1rem;
  font-size: 0.8rem;
}
i {
  display: inline-block;
  width: 1.3rem;
  margin-right: 0.4rem;
  border-top: 7px solid var(--tone);
  vertical-align: middle;
}
i.alive { border-top: 2px solid var(--life); }
i.dotted { border-top-width: 2px; border-top-style: dotted; }
