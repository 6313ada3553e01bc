.record { display: grid; gap: 1rem 2rem; grid-template-columns: minmax(0, 44rem) minmax(17rem, 1fr); align-items: start }
.record aside { order: 1; display: grid; gap: 1rem }
.earlier-day { flex-basis: 100%; margin: 0; padding-block: 0.4rem }

/* It's in view however the form is scrolled, and a tap goes through it. */
.saved { position: fixed; z-index: 1; inset: auto 1rem 1rem auto; pointer-events: none; background: var(--background) }
.saved p { margin: 0 }

/* On a phone it fits between the top bar and the first question, where a save leaves the focus. */
@media (width < 48rem) {
  .saved { inset: 3.25rem 0 auto }
  .saved p { padding: 0.1rem 1rem; border-radius: 0; font-weight: 600 }
}

@media (max-width: 56rem) {
  .record { grid-template-columns: minmax(0, 1fr) }
  .record aside { order: 0 }
}
