.welcome {
  display: grid;
  grid-template-columns: minmax(0, 1fr) 24rem;
  gap: 3rem 4rem;
  align-items: center;
  max-width: 70rem;
  margin-inline: auto;
  padding: 2rem 1.25rem 3rem;
}
header, ol { grid-column: 1 / -1 }
p { color: var(--muted-foreground) }

.pitch { display: grid; gap: 1.5rem }
.pitch > p { font-size: 1.125rem }
h1 { font-size: clamp(1.9rem, 4.5vw, 3.25rem); line-height: 1.1 }
em { display: block; color: var(--primary-text) }

ol {
  display: grid;
  grid-template-columns: repeat(auto-fit, minmax(15rem, 1fr));
  gap: 2rem;
  padding: 2rem 0 0;
  border-top: 1px solid var(--border);
  list-style: none;
}
li { margin: 0; counter-increment: step }
li h2 { margin-bottom: 0.4rem; font-size: 1.25rem }
li h2::before { content: counter(step) ". "; color: var(--primary-text) }

@media (max-width: 56rem) {
  .welcome { grid-template-columns: minmax(0, 1fr); gap: 2rem }
}
