.offer { display: grid; gap: 1.25rem; padding: clamp(1.1rem, 3vw, 2rem) }
.case {
  display: grid;
  grid-template-columns: repeat(auto-fit, minmax(min(20rem, 100%), 1fr));
  gap: 1.5rem 3rem;
  align-items: start;
}
.notes { grid-template-columns: minmax(0, 1fr) }
.verdict {
  display: flex;
  flex-wrap: wrap;
  align-items: center;
  gap: 1rem;
  margin-top: 0.5rem;
  padding-top: 1.25rem;
  border-top: 1px solid var(--border);
}
.verdict > div:has(h3) { flex: 1 1 14rem }
.verdict :is(h3, p) { margin: 0 }

@media (min-width: 56rem) {
  .case :global(.profile .portrait) { width: 8rem; height: 8rem; font-size: 2.5rem }
}
