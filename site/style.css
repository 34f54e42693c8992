@import "stet/look";

@palette { color: #19b8c9 }

:root {
  --radius: 12px;
  --font-heading: ui-rounded, "SF Pro Rounded", "Nunito", "Trebuchet MS", var(--font-sans);

  --ink: #10283c;
  --sun: #ffd23f;
  --good: #6fe8a8;
  --bad: #ff9488;
  --calm: #7fdcff;
}

/* The page is always dark, and these tint its grays like deep water. */
:root:has(.dark), .dark {
  --background: #07222f;
  --card: #0d3343;
  --popover: #0d3343;
  --muted: #16465a;
  --secondary: #1b5167;
  --accent: #1b5167;
  --border: #1f566b;
  --muted-foreground: #a3c6d2;
}

.panel { background: var(--card); border-radius: 16px; padding: 0.9rem 1.1rem; }
.good { color: var(--good); }
.bad { color: var(--bad); }

@media (prefers-reduced-motion: reduce) {
  *, ::before, ::after { animation: none !important; transition: none !important; }
}

.desk header { display: flex; flex-wrap: wrap; gap: 0.5rem 1rem; align-items: center; justify-content: space-between; }
.desk header > :last-child { margin-inline-start: auto; }
.desk :is(h2, p, ul, dl, dd) { margin: 0; }
.desk h2 { font-size: 1.15rem; }

/* The notice lies over the top of the picture, clear of the controls. A dialog moves it up. */
.toasts { --toasts-inset: 5.75rem 0 auto; margin-inline: auto; }
:root:has(:modal) .toasts { --toasts-inset: 0 0 auto; }
