.regulars { display: grid; grid-template-columns: repeat(auto-fill, minmax(16.5rem, 1fr)); gap: 0.85rem; }
.regular { position: relative; display: grid; grid-template-columns: 6.5rem 1fr; gap: 0.4rem 0.75rem; align-items: center; }
article.regular:has(button:hover) { background: var(--muted); }
svg { --wag: 0s; width: 100%; background: #17789c; border-radius: 12px; }
h2, h3, p { margin: 0; }
h3 { font-size: 1.05rem; }
h3 small { margin-inline-start: 0.5rem; font-size: 0.8rem; font-weight: 400; color: var(--muted-foreground); }
h3 button { display: inline; width: auto; font: inherit; }
h3 button::after { content: ""; position: absolute; inset: 0; }
.standing { font-size: 0.9rem; font-weight: 600; }
.expected { color: var(--muted-foreground); }
.expected svg { background: none; filter: brightness(0) opacity(0.4); }

.vitals { grid-column: 1 / -1; display: grid; gap: 0.1rem; --value-width: 2.3rem; pointer-events: none; }
.opinion { display: grid; grid-template-columns: 4rem 1fr 2.3rem; gap: 0.5rem; align-items: center; font-size: 0.875rem; }
.opinion span { color: var(--muted-foreground); }
.opinion b { text-align: end; font-variant-numeric: tabular-nums; }
.track { position: relative; height: 0.55rem; border-radius: 1rem; overflow: hidden; background: linear-gradient(90deg, #2b1c26 50%, #04161f 50%); }
.fill, .notch { position: absolute; height: 100%; }
.fill { background: var(--good); transition: all 0.4s; }
.fill.negative { background: var(--bad); }
.notch { width: 2px; background: #ffffff80; }

.dossier { width: min(33rem, 100vw - 1rem); max-width: none; }
.facts { margin: 0.7rem 0 1rem; font-size: 0.875rem; }
.memories { list-style: none; margin: 0.4rem 0 0; padding: 0 0.4rem 0 0; max-height: 32vh; overflow: auto; }
.memories li { display: grid; grid-template-columns: 3rem 1fr auto; gap: 0.5rem; align-items: baseline; margin: 0; padding: 0.25rem 0; border-top: 1px solid var(--border); }
footer { display: flex; justify-content: end; margin-top: 0.8rem; }
