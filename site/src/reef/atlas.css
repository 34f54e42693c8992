.scroller { contain: inline-size; overflow-x: auto; border-radius: 16px; }
svg { --wag: 0s; display: block; width: 100%; min-width: 46rem; }
p { margin: 0.6rem 0 0; }
.deep { fill: #093a5c; }
.shelf { fill: #0d5680; }
.crest { fill: #1384a6; stroke: #4a4f96; stroke-width: 34; }
.knobs { fill: none; stroke: #6a64b3; stroke-width: 20; stroke-linecap: round; stroke-dasharray: 0 31 4 23 0 44; }
.route { fill: none; stroke-linecap: round; stroke-dasharray: 2 16; animation: flow 1.6s linear infinite; }

text { text-anchor: middle; font-family: var(--font-heading); font-weight: 700; font-size: 14px; }
.landmark rect { fill: #0a2c44; stroke: #b5e3f2; stroke-width: 2; }
.landmark text { fill: #b5e3f2; font-size: 15px; }
.ours rect { fill: #fbe9bf; stroke: #6b4326; stroke-width: 3; }
.ours text { fill: #c2412f; font-size: 19px; }
.home { cursor: pointer; }
.home circle { fill: #17789c; stroke-width: 4; }
.home text { stroke: #06283d; stroke-width: 4; stroke-linejoin: round; paint-order: stroke; }
.home text:not(.standing) { fill: white; }
.standing { font-size: 11.5px; }

@keyframes flow { to { stroke-dashoffset: -18; } }
