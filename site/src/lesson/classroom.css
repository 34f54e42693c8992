.classroom { width: min(40rem, 100vw - 1rem); max-width: none; }
h2 { margin: 0 0 0.7rem; }
p { min-height: 2lh; margin: 0.8rem 0; }
.urgent { color: var(--bad); font-weight: 700; }
footer { display: flex; align-items: center; gap: 0.5rem; margin: 0; }
footer span { flex: 1; }
footer .primary { min-width: 9.5rem; min-height: 2.75rem; }

@media (max-width: 34rem) {
  p { min-height: 4lh; }
}
