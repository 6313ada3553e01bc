.progress { display: inline-flex; gap: 0.3em }
.progress .missing { background: none; box-shadow: inset 0 0 0 1.5px var(--input) }
