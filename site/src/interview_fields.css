.place { display: grid; gap: 1rem; grid-template-columns: 2fr 1fr }
.delivery { display: grid; gap: 0.25rem }
.delivery p { margin: 0 }
.questions { --gap: 1.5rem }

fieldset { display: block; padding: 0; border: 0; min-width: 0; outline: 0; scroll-margin-top: 5rem }
fieldset.fields { display: grid; gap: 1rem }
legend { width: 100%; margin-bottom: 0.5rem; padding: 0; font-size: 1.05rem; font-weight: 600 }
legend .both { flex-flow: row wrap; justify-content: space-between; align-items: baseline; column-gap: 1rem }

.both { display: flex; flex-direction: column }
.both [lang] { color: var(--muted-foreground); font-size: 0.9em; font-style: italic; font-weight: 400 }

/* The whole tile is the target, since it's pressed with a thumb, outdoors. */
.choices { display: grid; gap: 0.5rem; grid-auto-flow: column; grid-auto-columns: minmax(min-content, 1fr) }
.choices.needs { grid-auto-flow: row; grid-template-columns: repeat(auto-fill, minmax(8.75rem, 1fr)) }
.choice {
  display: flex; align-items: center; gap: 0.6rem; min-height: 3.25rem; padding: 0.4rem 0.7rem;
  border: 1px solid var(--input); border-radius: var(--radius); cursor: pointer;
}
.choice input { flex: none; margin: 0 }
.choice .both { align-items: start }
.choice:hover { background: var(--muted) }
.choice:has(:checked) { border-color: var(--ring); background: var(--selected); box-shadow: inset 0 0 0 1px var(--ring) }

@media (max-width: 36rem) {
  .place { grid-template-columns: 1fr }
  .choice { gap: 0.4rem; padding-inline: 0.5rem }
  .choice [lang] { font-size: 0.8em; white-space: nowrap }
}
