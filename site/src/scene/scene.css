.scene { display: block; width: 100%; border-radius: 16px; user-select: none; }

.swimmer, .turning { transition: transform var(--swim, 0.8s) ease-in-out, opacity 0.8s; }
.swimmer[data-cleaner] { transition-duration: calc(var(--swim, 0.8s) * 0.6); }
.bobbing { animation: bob 2.2s ease-in-out infinite alternate; }
.in-line { cursor: pointer; }
[data-mood="hurt"] .bobbing { animation: jolt 0.12s 5 alternate; }
.distant { opacity: 0.6; }

text {
  text-anchor: middle;
  font-family: var(--font-heading);
  font-weight: 700;
  fill: white;
  stroke: #0a3a58;
  stroke-width: 4;
  stroke-linejoin: round;
  paint-order: stroke;
}
.name { font-size: 16px; }
.name.cleaner { fill: var(--sun); }
.grudge { font-size: 14px; fill: #ffb0a6; }
.sent { font-size: 16px; fill: var(--calm); }
.break-sign { fill: #fce8bd; stroke: #6b4423; stroke-width: 3; }
.break-sign text { font-size: 19px; fill: var(--ink); stroke: none; }
.snore { font-size: 20px; animation: bob 1s ease-in-out infinite alternate; }

@media (max-width: 36rem) {
  .name { font-size: 24px; }
  .sent { font-size: 20px; }
  .caption { transform: translateY(8px); }
}

@keyframes jolt { from { transform: rotate(-4deg); } to { transform: translateX(8px) rotate(4deg); } }
@keyframes bob { from { transform: translateY(-3px); } to { transform: translateY(3px); } }
