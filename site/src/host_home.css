.tally { display: grid; justify-items: center; gap: 0.5rem; padding: 3.5rem 1.5rem; text-align: center }
img { width: 7rem }
strong { color: var(--primary-text); font: 600 7rem / 1 var(--font-heading) }
h2 { margin: 0 }
.tally p { max-width: 28rem }
