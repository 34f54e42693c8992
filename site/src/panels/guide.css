.guide { width: min(38rem, 100vw - 1rem); max-width: none; }
h2 { margin: 0; outline: none; }
h3 { margin: 0; font-size: 1rem; color: var(--sun); }
p { margin: 0.2rem 0 0.7rem; }
footer { display: flex; justify-content: end; margin-top: 0.8rem; }
