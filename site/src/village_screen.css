.verdict { display: grid; gap: 1.5rem 3rem; grid-template-columns: 2fr 3fr; align-items: start }
.verdict .stack { --gap: 0.6rem }
.verdict h2 { display: flex; align-items: center; gap: 0.6rem; font: 600 1.5rem/1.2 var(--font-heading) }
.verdict :global(.gap-chart) { font-size: 1.15rem }
.shortfall { display: grid; gap: 0.35rem }
.shortfall p { display: flex; align-items: center; gap: 0.75rem }
.shortfall p:first-child { color: var(--muted-foreground) }
#visits { scroll-margin-top: 4rem }

@media (max-width: 50rem) {
  .verdict { grid-template-columns: 1fr }
}
