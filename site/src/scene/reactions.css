.gaze { stroke: white; stroke-width: 2; stroke-dasharray: 1 11; stroke-linecap: round; opacity: 0.45; animation: appear 0.9s; }
.gaze.shocked { stroke: #ffb0a6; stroke-width: 3.5; opacity: 1; }

text { text-anchor: middle; font-family: var(--font-heading); font-weight: 700; }
.speech path { fill: white; stroke: var(--ink); stroke-width: 2; }
.speech text { font-size: 19px; fill: var(--ink); }
.speech.nibbled path { fill: #d8342a; }
.speech.nibbled text { fill: white; font-size: 22px; }

.change {
  font-size: 19px;
  fill: #a5ffcb;
  stroke: #0a3a58;
  stroke-width: 5;
  stroke-linejoin: round;
  paint-order: stroke;
  animation: float-up 0.6s ease-out;
}
.change.lost { fill: #ffb0a6; }

.fuse-track { fill: #06283d; }
.fuse { fill: var(--sun); transition: width var(--swim) linear; }
.fuse.short { fill: var(--bad); }

@keyframes appear { from, 70% { opacity: 0; } }
@keyframes float-up { from { transform: translateY(18px); } }
