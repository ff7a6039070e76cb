.profile { display: grid; gap: 0.8rem; align-content: start }
.who { display: flex; align-items: center; gap: 0.9rem }
.portrait { flex: none; width: 4.5rem; height: 4.5rem; font: 600 1.5rem var(--font-heading) }
.facts { color: var(--muted-foreground); font-size: 0.875rem }
.about { white-space: pre-line }
.hope b { font-weight: 600 }
h3, p { margin: 0 }
ul { display: flex; flex-wrap: wrap; gap: 0.4rem; margin: 0; padding: 0 }
li { margin: 0 }
