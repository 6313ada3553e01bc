.record { display: grid; gap: 1rem 2rem; grid-template-columns: minmax(0, 44rem) minmax(17rem, 1fr); align-items: start }
.record aside { order: 1; display: grid; gap: 1rem }
.earlier-day { flex-basis: 100%; margin: 0 }

@media (max-width: 56rem) {
  .record { grid-template-columns: minmax(0, 1fr) }
  .record aside { order: 0 }
}
