.crew { display: grid; grid-template-columns: 1fr 1fr 5.75rem; gap: 0.3rem; align-items: center; font-size: 0.8rem; }
.member { display: flex; align-items: center; gap: 0.3rem; }
.member b { min-width: 1.9rem; font-size: 0.9rem; }
.member button { padding-inline: 0.5rem; white-space: nowrap; }
.break { min-width: 4.5rem; }
.resting { background: var(--calm); color: var(--ink); }
.why { color: var(--bad); line-height: 1; }
#snacks { text-align: end; font-weight: 600; white-space: nowrap; }

@media (max-width: 42rem) {
  .crew { grid-template-columns: 1fr; }
  #snacks { text-align: start; }
}
