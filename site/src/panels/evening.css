.tally { display: grid; grid-template-columns: repeat(auto-fit, minmax(6.3rem, 1fr)); gap: 0.4rem; }
.tally div { display: flex; flex-direction: column-reverse; line-height: 1.2; }
dt { font-size: 0.8rem; font-weight: 400; color: var(--muted-foreground); }
dd { font-size: 1.5rem; font-weight: 700; }
.gold, b { color: var(--sun); }
