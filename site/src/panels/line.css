.line { display: grid; grid-template-columns: repeat(auto-fill, minmax(12.25rem, 1fr)); gap: 0.3rem; align-content: start; min-height: 7rem; font-size: 0.8rem; outline: none; }
/* The switch stays where it is, however the sentence beside it wraps. */
.lead { grid-column: 1 / -1; display: grid; grid-template-columns: 1fr auto; gap: 0.6rem; align-items: start; font-size: 0.9rem; }
.lead p { padding-top: 0.1rem; }
.lead label { min-height: 1.5rem; align-content: center; font-size: 0.8rem; font-weight: 600; white-space: nowrap; }

.waiter { display: grid; gap: 0.15rem; align-content: start; padding: 0.25rem; border-radius: 12px; background: #08283680; }
.waiter button { min-height: 1.6rem; height: auto; padding: 0 0.45rem; }
.wave { flex-wrap: wrap; justify-content: start; gap: 0 0.35rem; }
.wave small { font-size: 0.75rem; color: var(--sun); font-variant-numeric: tabular-nums; }
.wave .sent { color: var(--calm); font-weight: 700; }
.wave .again { color: var(--good); }
.wave .grudge, .why { color: var(--bad); }

.facts, .send { display: flex; justify-content: space-between; align-items: center; gap: 0 0.3rem; }
.facts { flex-wrap: wrap; }
.facts, .send > span, .why { padding-inline: 0.25rem; }
.send [aria-pressed="true"]:not(.either) { background: var(--calm); color: var(--ink); }

@media (pointer: coarse) {
  .waiter button, .lead label { min-height: 2.25rem; }
  .lead p { padding-top: 0.45rem; }
}

/* A phone has room for just one fish in a row, so its buttons go side by side. */
@media (max-width: 32rem) {
  .line { grid-template-columns: 1fr; }
  .waiter { grid-template-columns: 1fr auto; grid-auto-flow: dense; column-gap: 0.3rem; }
  .facts, .why { grid-column: 1 / -1; }
  .send > span { display: none; }
}
