.outlines { position: absolute; width: 0; height: 0; }

.animal { --ink: #10283c; --mark-width: 4.5; stroke-linecap: round; stroke-linejoin: round; }
.tail, .fins { fill: var(--fin); stroke: var(--ink); stroke-width: 1.6; }
.tail {
  fill: var(--tail, var(--fin));
  transform-box: fill-box;
  transform-origin: left center;
  animation: wag var(--wag, 1.1s) ease-in-out infinite alternate;
}
.body { fill: var(--body); stroke: var(--ink); stroke-width: 1.6; }
.patches { fill: var(--patch); }
.marks { fill: none; stroke: var(--mark); stroke-width: var(--mark-width); }
.edge, .line { fill: none; stroke: var(--ink); stroke-width: 1.7; }
.stripe, .pupil { fill: var(--ink); }
.white, .glint { fill: white; }
.white, .lid { stroke: var(--ink); stroke-width: 1.2; }
.lid { fill: var(--body); }
.parasite { fill: #d7ff4a; stroke: #2a1238; stroke-width: 1.4; }

.bruno { --body: #e5503c; --fin: #b93330; --patch: #f58a66; --mark: #8fe3ff; --mark-width: 3.6; }
.dotty { --body: #ffcc29; --fin: #f5a623; --patch: #ffe584; --mark: #3a3020; --mark-width: 5.5; }
.marmalade { --body: #ff8324; --fin: #e8611a; --mark: #fff8ee; --mark-width: 9; }
.duchess { --body: #2b4fd0; --fin: #233a9e; --tail: #ffc933; --patch: #cfe4ff; --mark: #ffd94a; --mark-width: 3; }
.bristle { --body: #d9ae6c; --fin: #f3dfb4; --patch: #fcf1d8; --mark: #7a5230; }
.morris { --body: #5da24e; --fin: #a5c956; --tail: #5da24e; --patch: #a9cf72; --mark: #2d5f38; }
.paloma { --body: #25c7ae; --fin: #f279b4; --patch: #f9a0c8; --mark: #137f98; --mark-width: 1.8; }
.tango { --body: #3577f5; --fin: #1c3fa8; --tail: #ffd429; --mark: #14215c; --mark-width: 7; }
.dash { --body: #86b9cc; --fin: #2e8bf0; --patch: #e4f1f2; --mark: #1f6fe0; --mark-width: 3; }
.stiletto { --body: #9db6c4; --fin: #566f88; --patch: #edf4f6; --mark: #41566e; --mark-width: 4; }
.captain { --body: #7f93b0; --fin: #62759a; --patch: #eef2f6; --mark: #3d4c6b; --mark-width: 1.6; }
.luna { --body: #aaa9e0; --fin: #817fc4; --patch: #e6e4fb; --mark: #efeeff; --mark-width: 6; }
.pip { --body: #c86bf0; --fin: #f08ae0; --patch: #ffd23f; --wag: 0.3s; }
.nori { --body: #36b6ff; --fin: #7fdcff; --patch: #eaf8ff; --wag: 0.42s; }

@keyframes wag { to { transform: scaleX(0.78) skewY(5deg); } }
