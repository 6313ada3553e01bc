.question { display: grid; gap: 0.4rem; margin-top: 0.75rem }
.answers { display: grid; grid-template-columns: 7.5rem 1fr; align-items: center; min-height: 1.9rem }

.bar { display: flex; gap: 2px; overflow: hidden; border-radius: 4px }
.bar span { flex: 1 1 auto; min-width: max-content; padding: 0.3rem 0.25rem; font-size: 0.85em; font-weight: 600; text-align: center; color: #1c1917 }
.said-yes { background: #8fd0a4 }
.said-partly { background: #f3dc93 }
.said-no { background: #f0a59c }

.out-of { min-width: 3.5em; font-variant-numeric: tabular-nums }
