li { flex-wrap: wrap; align-items: center }
.who { flex: 1 1 14rem }
.who p { display: flex; flex-wrap: wrap; align-items: center; gap: 0.25rem 0.5rem; margin: 0 }
.buttons { --gap: 0.5rem; margin-inline-start: auto }
