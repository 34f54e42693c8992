.desk { display: grid; gap: 0.55rem; align-content: start; min-height: 10.5rem; outline: none; }
.row { --gap: 0.4rem; }
[aria-pressed="true"] { background: var(--calm); color: var(--ink); }

.news { list-style: none; padding: 0; font-size: 0.9rem; min-height: 2lh; }
.news li + li { opacity: 0.75; }
