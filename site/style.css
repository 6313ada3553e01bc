@import "stet/look";

/* The indigo of Sindh's ajrak cloth. The build works out the page's other colors from it. */
@palette { color: #2f4596; gray: warm }

.sign-in { width: 100%; max-width: 24rem; margin-inline: auto }
.signed-out { visibility: hidden }
.sign-in-again { width: 26rem; border: 0; background: none; box-shadow: none }
.sign-in-again[open] { display: grid; gap: 1rem }
.sign-in-again > .row { order: -1 }
.sign-in-again::backdrop { background: var(--background) }

form.interview { max-width: 44rem; gap: 1rem }
form.interview footer .primary { min-height: 3rem; flex: 1 }
