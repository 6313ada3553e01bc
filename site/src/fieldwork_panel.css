.asked { --gap: 0.75rem; border-color: var(--ring) }
.asked h2 { font-size: 1.05rem }
.visit { display: grid; grid-template-columns: 1fr auto; align-items: center; gap: 0.4rem 0.75rem; padding-top: 0.75rem; border-top: 1px solid var(--border) }
.visit p { margin: 0 }
.visit > :nth-child(even) { justify-self: end }
.heard { display: flex; align-items: center; gap: 0.6rem; font-size: 0.9em }
.stats { grid-template-columns: 1fr 1fr }
