.gap-chart { display: grid; gap: 0.4em; font-variant-numeric: tabular-nums }
.gap-line { display: grid; grid-template: "topic gap" auto "track track" 1.6em / 1fr auto; align-items: center }
.topic { grid-area: topic; color: var(--muted-foreground); font-size: 0.9em }

/* The margins leave room for a figure beside a mark at either end. */
.track { grid-area: track; position: relative; height: 2px; margin-inline: 2.4em 3.2em; background: var(--border) }
.track::before, .track::after { content: ""; position: absolute; top: -3px; width: 2px; height: 8px; background: var(--border) }
.track::after { right: 0 }
.between { position: absolute; top: -2px; height: 6px; background: var(--input); opacity: 0.5 }
.between.wide { background: linear-gradient(to right, var(--independent), var(--distributor)); opacity: 0.55 }

.point { position: absolute; top: 50%; display: flex; translate: -50% -50%; z-index: 1 }
.point :global(.mark) { width: 1em; height: 1em }
.point.distributor { color: var(--distributor-text) }
.point.distributor :global(.mark) { scale: 1 }
.point.independent { color: var(--independent) }
.point b { position: absolute; top: 50%; right: calc(100% + 0.2em); padding-inline: 0.2em; translate: 0 -50%; background: var(--card); font-size: 0.85em; font-weight: 600 }
.point.after b { right: auto; left: calc(100% + 0.25em) }

.gap { grid-area: gap; color: var(--muted-foreground); font-size: 0.9em; white-space: nowrap }
.gap.wide { color: var(--foreground); font-weight: 700 }

.legend { display: flex; flex-wrap: wrap; gap: 0.25rem 1rem; color: var(--muted-foreground) }
