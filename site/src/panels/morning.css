.forecast { color: var(--muted-foreground); }
.plates { display: flex; flex-wrap: wrap; justify-content: space-between; align-items: center; gap: 0.5rem 1rem; }
.plates p { display: flex; align-items: center; gap: 0.35rem; font-weight: 600; }
.plate { width: 1.2rem; height: 1.2rem; border-radius: 50%; background: #b5d334; border: 0.35rem solid #f4fbfc; }
.plate.used { opacity: 0.15; }
label { font-size: 0.875rem; font-weight: 400; color: var(--muted-foreground); }
