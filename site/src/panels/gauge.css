.gauge {
  display: grid;
  grid-template-columns: var(--label-width, 4rem) 1fr var(--value-width, 1.8rem);
  gap: 0.5rem;
  align-items: center;
  font-size: 0.875rem;
}
span { color: var(--muted-foreground); }
b { text-align: end; font-variant-numeric: tabular-nums; }
.track { height: 0.55rem; border-radius: 1rem; background: #04161f; overflow: hidden; }
.fill { height: 100%; border-radius: inherit; transition: width 0.4s; }
