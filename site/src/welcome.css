.welcome { display: grid; gap: 2rem 4rem; grid-template-columns: 3fr 2fr; align-items: center; align-content: center; max-width: 60rem; min-height: 100dvh; margin-inline: auto; padding: 1.5rem }
.emblem { width: 3.5rem; height: 3.5rem; padding: 0.7rem; border-radius: 1rem; background: var(--primary); color: var(--primary-foreground) }
h1 { font-size: clamp(2rem, 5vw, 3rem); line-height: 1.1 }
h1 + p { font: italic 1.35rem/1.35 var(--font-heading); color: var(--primary-text) }

@media (max-width: 46rem) {
  .welcome { grid-template-columns: 1fr }
}
