.pair { display: grid; grid-template-columns: repeat(auto-fit, minmax(13rem, 1fr)); gap: 1rem }
.private { display: grid; gap: 0.75rem; padding-top: 1rem; border-top: 1px solid var(--border) }
.private h3 { display: flex; align-items: center; gap: 0.4rem; margin: 0 }
.row { --gap: 0.5rem 1.5rem }
textarea { min-height: 6rem }
