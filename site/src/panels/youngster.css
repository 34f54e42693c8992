.youngster { display: grid; gap: 0.4rem; align-content: space-between; }
header { display: grid; grid-template-columns: 4.5rem 1fr; gap: 0.6rem; align-items: center; }
h2, p, dl, dd { margin: 0; }
h2 { display: flex; justify-content: space-between; align-items: baseline; font-size: 1.15rem; }
h2 small, header p { font-size: 0.8rem; font-weight: 400; line-height: 1.25; color: var(--muted-foreground); }

.skill { display: grid; grid-template-columns: 1fr; grid-auto-flow: column; gap: 0.6rem; min-height: 1.9rem; }
.teach:enabled { background: var(--good); color: var(--ink); }
.breakfast { display: flex; justify-content: space-between; align-items: center; gap: 0.5rem; font-size: 0.875rem; }
.breakfast span { color: var(--muted-foreground); }
.breakfast button { padding-inline: 0.55rem; }
.breakfast [aria-pressed="true"] { background: #ffa45c; color: var(--ink); }

.odds { background: #08283680; border-radius: 10px; padding: 0.3rem 0.7rem 0.45rem; font-size: 0.875rem; }
.odds strong { font-size: 1.3rem; color: var(--sun); font-variant-numeric: tabular-nums; }
dl { display: flex; justify-content: space-between; gap: 0.5rem; font-size: 0.78rem; line-height: 1.3; }
dt { color: var(--muted-foreground); font-weight: 400; }
dd { font-weight: 700; }
