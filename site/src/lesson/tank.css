svg { display: block; width: 100%; border-radius: 12px; }
.sand { fill: #e9d49e; }
.plate { transition: transform 0.3s ease-out; }
.plate.raised { transform: translateY(-96px); }
.line { stroke: #f4f1e4; stroke-width: 2.5; }
.board { fill: #f4fbfc; stroke: #9cc9d6; stroke-width: 4; }
.hole { fill: #1592b8; }
.flake { fill: #b5d334; stroke: #5d7414; stroke-width: 2; stroke-linejoin: round; }
.prawn path { fill: #ff8f7a; stroke: #b8402f; stroke-width: 2; stroke-linejoin: round; }
.alarm { fill: #ff3b2a44; stroke: #e02a1a; stroke-width: 4; }
.stick { stroke: #6b4326; stroke-width: 5; }
.pupil { transition: transform 0.22s ease-out; }
