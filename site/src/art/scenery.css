.sunbeam { animation: shimmer 6s ease-in-out infinite alternate; }
.surface { fill: #d9fbff; opacity: 0.35; }
.ridge { fill: #0a4f7e; opacity: 0.38; }
.bubble { fill: #ffffff22; stroke: #ffffff77; animation: rise 14s linear infinite; }
.rock { fill: #3d4382; stroke: #2b2f66; stroke-width: 3; }
.hollow { fill: #2b2f66; }
.sand { fill: #e9d49e; }

text { text-anchor: middle; font-family: var(--font-heading); font-weight: 700; }
.wreck path { fill: #0d5580; }
.wreck text { fill: #b5e3f2; font-size: 16px; }
.sign path { stroke: #6b4326; stroke-width: 7; stroke-linecap: round; }
.sign rect { fill: #fbe9bf; stroke: #6b4326; stroke-width: 4; }
.sign text { fill: #c2412f; font-size: 23px; letter-spacing: 0.03em; }

.plant { color: #c3cdc9; stroke-linecap: round; stroke-linejoin: round; transition: color 2s; }
.blooming.hue0 { color: #ff7d8f; }
.blooming.hue1 { color: #ffb347; }
.blooming.hue2 { color: #4fd39a; }
.blooming.hue3 { color: #ff8ad8; }
.blooming.hue4 { color: #b48cff; }
.staghorn, .weed, .anemone { fill: none; stroke: currentColor; stroke-width: 8; }
.weed, .anemone { stroke-width: 6; animation: sway 3s ease-in-out infinite alternate; }
.brain, .tubes { fill: currentColor; stroke: #10283c55; stroke-width: 2.5; }

@keyframes shimmer { to { opacity: 0.3; transform: translateX(26px); } }
@keyframes rise { to { transform: translate(24px, -630px); } }
@keyframes sway { from { transform: skewX(-7deg); } to { transform: skewX(7deg); } }

.night { fill: #0b0f3f; opacity: 0; transition: opacity 1.5s; }
.night.fallen { opacity: 0.62; }
.moon { fill: #fff6d6; stroke: #fff6d633; stroke-width: 30; }
.spawn { fill: #ffb6d5; animation: rise 11s linear infinite; }
