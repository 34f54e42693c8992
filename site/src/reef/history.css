.history { display: grid; grid-template-columns: minmax(0, 2fr) minmax(0, 3.4fr); gap: 0.85rem; align-items: start; }
.ledger { padding-block: 0.3rem; overflow-x: auto; --row-background: var(--card); --background: var(--card); }
figure, p { margin: 0; }
figcaption { display: flex; flex-wrap: wrap; gap: 0 1rem; margin: 0 0 0.4rem; font-size: 0.875rem; }
svg { display: block; width: 100%; }
text { text-anchor: middle; font-size: 12px; fill: var(--muted-foreground); }
.rule { stroke: var(--border); }
.reputation { color: var(--sun); }
.health { color: var(--calm); }
polyline { fill: none; stroke: currentColor; stroke-width: 2.5; stroke-linejoin: round; }
circle { fill: currentColor; }

@media (max-width: 72rem) {
  .history { grid-template-columns: minmax(0, 1fr); }
  figure { max-width: 36rem; }
}
