.totals { display: grid; gap: 0.75rem; grid-template-columns: repeat(auto-fit, minmax(9.5rem, 1fr)) }
.total { display: grid; gap: 0.15rem; align-content: start; padding: 0.85rem 1rem; border: 1px solid var(--border); border-radius: var(--radius); background: var(--card); color: inherit; text-decoration: none }
.total:hover { border-color: var(--ring) }
.total.zero { pointer-events: none; background: none; color: var(--muted-foreground) }
.total.zero .count { color: inherit }
.count { display: flex; justify-content: space-between; align-items: center }
.count b { font: 600 2rem/1.2 var(--font-heading) }
.count :global(svg) { width: 1.4rem; height: 1.4rem }

section { scroll-margin-top: 4rem }
h2 { display: flex; align-items: center; gap: 0.5rem }

.villages { display: grid; gap: 0.75rem; grid-template-columns: repeat(auto-fill, minmax(min(100%, 22rem), 1fr)); padding: 0; list-style: none }
.villages > li { position: relative; isolation: isolate; display: flex; flex-direction: column; gap: 0.6rem; margin: 0; padding: 1rem }
.place { display: flex; justify-content: space-between; align-items: baseline; gap: 1rem; overflow-wrap: anywhere }
.place h3 { font-size: 1.1rem }
.place a { color: inherit; text-decoration: none }
.place a::after { content: ""; position: absolute; inset: 0; z-index: 2 }
.villages > li:hover { border-color: var(--ring) }
.counts { display: flex; flex-wrap: wrap; align-items: center; gap: 0.25rem 1rem; margin-top: auto; color: var(--muted-foreground); font-size: 0.9em }
.delivery, .taken-back, .earlier p, .villages :global(.conflict) { margin: 0 }
.earlier { padding: 0.5rem 0.75rem; border-radius: var(--radius); background: var(--muted); font-size: 0.9em }
.planned { display: flex; justify-content: space-between; align-items: center; gap: 1rem; min-height: 2.5rem; padding-top: 0.6rem; border-top: 1px solid var(--border) }
.planned p { margin: 0 }
.planned a { z-index: 3 }

@media (max-width: 36rem) {
  .totals { grid-template-columns: 1fr; gap: 0.35rem }
  .total { grid-template-columns: 4rem 1fr; align-items: center; gap: 0.75rem; padding-block: 0.4rem }
  .count { flex-direction: row-reverse }
  .count b { font-size: 1.4rem }
}
