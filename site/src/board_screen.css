.board { display: grid; grid-template-columns: minmax(0, 1fr); gap: 1.5rem; align-items: start }
aside { border-color: transparent; background: var(--honey) }
aside :global(.badge) { background: var(--card) }
.filters { display: flex; flex-wrap: wrap; align-items: center; gap: 0.75rem 1.25rem }
.filters > input { flex: 1 1 16rem; width: auto }

@media (min-width: 56rem) {
  .board { grid-template-columns: 21rem minmax(0, 1fr) }
  aside { position: sticky; top: 5rem }
}
