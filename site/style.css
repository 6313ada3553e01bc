@import "stet/look";

/* The indigo of Sindh's ajrak cloth. The build works out the page's other colors from it. */
@palette { color: #2f4596; gray: warm }

:root { --font-size: 15px; --font-heading: Charter, "Noto Serif", Georgia, serif }

.sign-in { width: 100%; max-width: 24rem; margin-inline: auto }
.signed-out { visibility: hidden }
.sign-in-again { width: 26rem; border: 0; background: none; box-shadow: none }
.sign-in-again[open] { display: grid; gap: 1rem }
.sign-in-again > .row { order: -1 }
.sign-in-again::backdrop { background: var(--background) }

form.interview { max-width: 44rem; gap: 1rem }
form.interview footer .primary { min-height: 3rem; flex: 1 }

/* Distributors are an ochre diamond and independent listeners an indigo dot, on every screen. */
:root {
  --distributor: light-dark(#d47a10, #f0a742);
  --distributor-text: light-dark(#995200, #f0a742);
  --independent: light-dark(#2f4596, #93a8ff);
}
.mark { display: inline-block; flex: none; width: 0.75em; height: 0.75em }
.mark.distributor { background: var(--distributor); border-radius: 15%; rotate: 45deg; scale: 0.88 }
.mark.independent { background: var(--independent); border-radius: 50% }
.asker { display: inline-flex; align-items: center; gap: 0.5em }

/* A form whose fields and button share a line while there's room. */
form.inline { display: flex; flex-wrap: wrap; align-items: start; gap: 0.75rem; max-width: none }
form.inline > div { flex: 1 1 13rem }
form.inline > button { margin-top: 1.8em }
form.inline > .short { flex: 0 1 10rem }
form.inline > .form-error { flex-basis: 100% }

@media (max-width: 36rem) {
  form.inline > div, form.inline > .short, form.inline > button { flex: 1 1 100%; margin-top: 0 }
}

.list small { white-space: normal }
input[role=combobox] { width: 100% }

/* On a phone, a row is a card, whose highlight has to reach past its text. A wider table's rows ignore this. */
.highlights-rows tbody tr { margin-inline: -0.6rem; padding-inline: 0.6rem }

/* On a tablet, a coordinator's links leave no room for the app's name. */
@media (48rem <= width < 60rem) { .brand span { display: none } }

/* On a phone, toasts stay clear of the links along the bottom. */
@media (width < 48rem) { .toasts { --toasts-inset: auto 1rem 4.5rem auto } }

/* A toast from the last screen may lie over an interview's answers or its Save, so a tap goes through it. */
.toasts.over-interview, .toasts.over-interview * { pointer-events: none }
