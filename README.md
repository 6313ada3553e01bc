# Who Asked the Question

A flood relief feedback log. Field workers in Pakistan ask households whether supplies were enough and fairly shared, and enter the answers without names. Coordinators see where families give rosier answers to the people handing out aid than to independent listeners, and send someone to the villages that haven't been heard.

    ADMIN_EMAIL=you@example.com ADMIN_PASSWORD=a-long-password stet run --watch

Open http://127.0.0.1:8081 and sign in as that coordinator. Add villages and record their deliveries, and invite field workers under People. `stet run` prints their invitations in place of mailing them. The server also starts with no settings, but then nobody can sign in. It needs Node 22.15 or later, and `stet test --scripts` also needs Python 3 and Chromium.

## How a village is judged
Each delivery begins a *round*, which lasts until the day before the next. The time before the first is a round too. An interview belongs to the round of its date, each round is judged on its own interviews, and a village's finding is its latest round's. A coordinator records a delivery on a village's page, or for several ticked villages under Villages. The village's page lists its rounds, and a delivery can be removed there.

The first row that fits applies. A gap is the percentage who said yes to distributors, less the percentage who said yes to independent listeners. It takes five interviews of each kind, and "partly" isn't a yes. One household in five is 20 points, so one is never enough for 25. A wide gap is a reason to look closer, and not a test of significance.

| Finding | When |
|-|-|
| Independent visit needed | It has fewer than five independent interviews |
| Praise may be politeness | The gap on either question is 25 points or more |
| Not satisfied | On either question, fewer than four in five told independent listeners yes |
| Accounts conflict | The gap on either question is 25 points or more the other way |
| Accounts conflict, with no gap | Two to four households spoke to distributors, and on either question at least two, and at least half, answered no or partly |
| Satisfied | Otherwise |

Someone is a distributor in all of a village's rounds if one of their interviews there says so, or a coordinator has listed them. Correcting or deleting that interview doesn't undo it: they stay a distributor until a coordinator takes them off the list, on the village's page. Nobody can do that for themselves.

Under "Who asked", a village's page gives each distributor who has interviews in the latest round their *own gap*: their interviews against all of the independent ones, in that round. It too takes five of each kind, so with fewer than five of their own, or five independent, their row says that there are too few to compare. It changes no finding.

Listing someone can still set aside a single complaint, or a minority among many, since their interviews no longer count as independent. So can a worker's own word that they handed out aid.

A worker can mend a slip, and findings use only the saved answers. But if they delete a complaint, move it to another village, date it into another round or change a no or partly to yes, it's counted as *taken back*. Coordinators see the total on the village's card, and each worker's count on its page. The counts began with the release that added them, and go if the village is removed, which a coordinator with a count there can't do.

Whether a new date is in another round goes by the deliveries that are recorded at that moment. So nothing is counted if a complaint is dated across a delivery that's only recorded afterward, or that a coordinator has removed and then records again. Recording or removing a delivery leaves no trace, and the app takes a coordinator's word that a delivery happened.

The app can't tell if a distributor never says that they are one, and no coordinator lists them. Nor can it tell if a household is entered twice, or an old interview is given a new date so that it counts towards a visit. NOTES.md has the other rules.

The questions' Roman Urdu is unchecked: no native speaker has read it. There's no Sindhi, Saraiki, Balochi or Pashto.

## What's proved
`stet prove` shows these for every input, in calls that don't panic. It takes Stet's own store and sign-in on trust, and stops at the server's reply.
- **Findings.** A village's finding, as it's sent for Findings and for its page, counts all of its saved interviews that are dated on or after its latest delivery, and no others, each under the right kind, and follows the table above. So a village is satisfied only with five such independent interviews, of which four in five say yes to each question, and never while at least two households, and at least half of those that spoke to distributors, didn't say yes to the same question. It has a gap exactly when it has five of each kind. The findings have each village once. The spreadsheet's rows have the same figures and the latest delivery, but its headings and writing it as CSV are only tested.
- **Rounds.** A village's report has every round, apart from an empty one before the first delivery, and each is judged on all of its own interviews and no others. The earlier round that's sent for a card is the most recent that has interviews, with its own finding and number of complaints. The rounds' order, and that the empty one is left out, are only tested.
- **Own gaps.** A village's report has every distributor with interviews in its latest round. Each has a gap exactly when that round has five of their interviews and five independent ones, and it's the difference between the rounded percentages of yes in just those two groups. Otherwise they're marked as having too few, and nobody else has either. Its wording, and which gaps stand out, are only tested.
- **Deliveries.** Recording one succeeds exactly when each village is on the list and the day is from 2000 to today in Pakistan. It then adds that day to just the chosen villages that lack it, and otherwise adds none. Removing one removes just that one. Neither changes anything else that's saved, so no interview, count or standing as a distributor. That a removal leaves the finding that the coordinator was shown is checked on every call. Working that finding out beforehand, and that a valid removal is accepted, are only tested.
- **Distributors.** No mutation by a field worker turns a distributor into an independent listener, and none by a coordinator does that for themselves, short of removing a village that has no interviews. A village's report gives each reason that a worker counts as a distributor, and unlisting succeeds exactly when those are as the coordinator saw them, and are someone else's. Listing, unlisting, withdrawing or disabling someone leaves everyone else's listings and visits alone, as does correcting or deleting an interview, and removing a village leaves other villages'. Entering an interview, adding or renaming a village, inviting or renaming a person and changing a role touch no listing or visit. A coordinator's mutation that's added later needs its own such claim.
- **Complaints taken back.** No mutation deletes a complaint, moves it to another village, dates it into another round or turns a no or partly into yes without raising its worker's count in that village. None raises someone else's count, or lowers one, short of another coordinator removing the village. A deletion or a correction adds exactly one if it takes a complaint back, and otherwise changes no count. The findings have each village's total, and its report has everyone with a count, and the day of their last. That a call which is sent twice is only saved once is up to Stet's server, and is tested.
- **Visits.** No mutation asks someone to visit a village where they're a distributor, and the list of open visits never has one. No interview dated before the day of the asking in Pakistan counts towards a visit, and its progress has none from before the latest delivery. The coordinator's list has every listener's visit that doesn't have five interviews from that day on in one round. Asking again while a visit is open keeps the time that it was first asked for. Asking for a visit or calling it off changes only that one. That the coordinator's list keeps a visit whose five interviews were entered before the asking, and drops one that's over, is only tested.
- **Privacy.** A field worker gets the same replies whatever anyone else has entered, and whoever else is a distributor or is due to visit. They're also the same whatever anyone's count of complaints taken back, including their own. That covers the log and its total, their own totals and visits, the villages with their latest deliveries, their name, and opening, entering, correcting or deleting an interview, with each refusal. It doesn't cover how long a reply takes, an interview's random id, signing in, passwords, the notices that refresh a page, or an export that's added later.
- **The log.** Before it's searched or cut into pages, a coordinator's has every saved interview and a field worker's has just their own, with the saved answers and the right kind. With no search or filter, its total is their number. A query is refused only for its length. Searching, the order and the pages are only tested.
- **Saving.** A new interview is accepted exactly when its village is on the list and its date is from 2000 to today in Pakistan, and its answers are saved as they were given. So are those of a correction that's accepted, but that a valid correction or deletion is accepted is only tested. Entering, correcting or deleting one touches no other. No mutation adds, changes or deletes an interview for anyone but its worker, dates one after today, or leaves an interview, a delivery, a listing, a count or a visit without its village.
- **Who may do what.** One function opens a saved interview for a query or a mutation, and it does so for just its worker and the coordinators. Its worker and its village are also in the store's indexes, which that doesn't cover. No mutation lets anyone but a coordinator change the villages, the deliveries, the listed distributors, the visits or someone else's name.

The rules about what no mutation does are in src/state.stet. They cover mutations that are added later, and are also checked on every save.

## What's only tested
- That the coordinators' routes refuse everyone else is up to Stet's server, and is checked on every call. src/access.tests tries every route as the wrong person. It also plays scenes with and without another worker's interview, and compares what a field worker is sent, by any route.
- A round's needs, the date that a village was last heard, who else is shown as having asked there and everyone's number of interviews, and a worker's own totals. So are accounts, invitations and unique village names.
- Nothing about the page is proved. The tests read its figures back, and try lost replies, stale screens, races and crashes.
- src/routes.tests plays generated entries, corrections, deletions, listings, visits and deliveries on the server and on a plain model, and compares what each person is sent.
- test/full_season.py enters 6,000 interviews in 300 villages into the built server, corrects and deletes some, lists and unlists distributors, records and removes deliveries, and gives interviews new dates. After each stage it compares every round's finding, each distributor's own gap, each count of complaints taken back, the spreadsheet and each person's whole log with a separate calculation. It also checks that the log can be filtered by every village at once, and that it refuses far longer queries.

## Finding your way
src/state.stet has the saved data and its rules, and src/access.stet says who may read what. src/rounds.stet divides a village's time at its deliveries, src/counting.stet sorts interviews into the two kinds, and share/comparison.stet judges the totals. src/plainly.stet says what the saved rows mean, for the claims, and src/privacy.stet has the privacy proofs. Most other files in src/ export what the screens in site/src/ call.

The page uses Stet's look, data table, combobox, dialogs, toasts, avatars and icons. The people, and a village's workers and needs, are plain lists and not data tables, since they're short and have nothing to sort by. A worker is chosen from the browser's own select for the same reason. A round is chosen from a data table and not with tabs, since each has figures and there may be many. Stet has no part for charts, so those are drawn here.

Saving needs a connection. An unfinished interview stays on the worker's device until it's saved, but there's no queue of several.

## Putting it online
Stet's pages are experimental, and `stet doc KNOWN.pages` lists their known bugs.

For a hosting service, run `stet release --verify --target x86_64-linux-gnu` and then `stet deploy docker`, which adds a Dockerfile and out/backup. Ship everything in out/, and give it these settings. `stet doc DEPLOY BACKUPS` has the rest.
- HOST=0.0.0.0 serves other machines, and PORT is 8080 by default. HOSTS lists the names that people call it by, separated by commas, such as notes.example.com or a router's nas.lan or nas.fritz.box. The server refuses any other, apart from an address or a local name such as localhost.
- STET_BEHIND_PROXY=https says that a proxy in front of it handles TLS. With no proxy, as on a local network, set it to `none`. Passwords and cookies then travel unencrypted.
- DATA is the folder that it saves in, which has to be on a disk that lasts. After the first start, set DATA_THERE=1, so that it won't start empty if that disk is missing. Back it up with `out/backup --from FOLDER --to NEW_FOLDER`, and never with cp. A release from before deliveries were recorded refuses this one's data, so going back to it takes a backup.
- ADMIN_EMAIL and ADMIN_PASSWORD add the first coordinator. Use an address that's yours, since its mail can reset the password. If no coordinator can sign in, a new address adds another. Any coordinator can demote or disable the others.
- SMTP is the mail relay's HOST:PORT, and SMTP_LOGIN is user:password@HOST if it needs a login. MAIL_FROM is the sender's address, and SITE_URL is where a mail's links lead.
