/* A gap has the row's whole width, since a button leaves little room beside it on a phone. */
li:has(.own-gap) { flex-wrap: wrap; row-gap: 0.15rem }
.own-gap { flex: 0 0 100%; margin: 0; color: var(--muted-foreground) }
.own-gap span { display: inline-block }
.stands-out { color: var(--foreground); font-weight: 700 }
