/* A short window gets a narrower page, so that the picture and its controls fit together. */
.page { max-width: clamp(67rem, (100vh - 24rem) * 5 / 3 + 26rem, 90rem); margin: 0 auto; padding: 0.75rem 1.25rem 3rem; display: grid; gap: 0.85rem; }
.page > * { min-width: 0; }
.board { display: grid; grid-template-columns: minmax(0, 1fr) 22.5rem; gap: 0.85rem; }
.stage { display: grid; gap: 0.85rem; grid-template-columns: minmax(0, 1fr); grid-template-rows: auto 1fr; }
.youngsters { display: grid; gap: 0.85rem; grid-template-columns: repeat(auto-fit, minmax(min(21rem, 100%), 1fr)); }
/* The line grows and shrinks by day, and the cards mustn't stretch with it. */
.youngsters.at-work { align-self: start; }

@media (max-width: 62rem) {
  .page { padding-inline: 0.6rem; }
  .board { grid-template-columns: minmax(0, 1fr); }
}
