.side-by-side { display: flex; justify-content: center; margin-bottom: 0.75rem }
.side-by-side > :global(*) { margin-inline: -0.4rem; outline: 3px solid var(--popover) }
h2 { text-align: center }
textarea { min-height: 7rem }
