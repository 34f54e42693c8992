header { display: flex; flex-wrap: wrap; align-items: center; gap: 0.4rem 1.5rem; }
h1, p { margin: 0; }
h1 { font-size: 1.7rem; color: #fbe9bf; }
svg { width: 1.4rem; }
.day { display: flex; align-items: center; gap: 0.5rem; font-weight: 600; }
.standing { --label-width: auto; flex: 1; display: grid; grid-template-columns: minmax(11rem, 17rem) auto; gap: 0.75rem; justify-content: end; align-items: center; }
.tools { display: flex; margin-inline-start: auto; }
.rank { color: var(--sun); font-size: 0.875rem; font-weight: 600; white-space: nowrap; }

@media (max-width: 50rem) {
  header { column-gap: 0.75rem; }
  h1 { font-size: 1.15rem; }
  .day { font-size: 0.875rem; }
  .standing { order: 1; flex-basis: 100%; grid-template-columns: 1fr auto; }
}
