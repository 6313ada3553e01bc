# Who Asked the Question

A flood relief feedback log. Field workers in Pakistan ask households whether supplies were enough and fairly shared, and enter the answers without names. Coordinators see where families give rosier answers to the people handing out aid than to independent listeners, and send someone to the villages that haven't been heard.

    ADMIN_EMAIL=you@example.com ADMIN_PASSWORD=a-long-password stet run --watch

Open http://127.0.0.1:8081 and sign in as that coordinator. Add villages and record their deliveries, and invite field workers under People. `stet run` prints their invitations in place of mailing them. The server also starts with no settings, but then nobody can sign in. It needs Node 22.15 or later, and `stet test --scripts` also needs Python 3 and Chromium.

## How a village is judged
Each delivery begins a *round*, which lasts until the day before the next. The time before the first is a round too. An interview belongs to the round of its date, each round is judged on its own interviews, and a village's finding is its latest round's. A coordinator records a delivery on a village's page, or for several ticked villages under Villages. The village's page lists its rounds, and a delivery can be removed there.

The first row that fits applies. A gap is the percentage who said yes to distributors, less the percentage who said yes to independent listeners. It takes five interviews of each kind, and "partly" isn't a yes. One household in five is 20 points, so one is never enough for 25. A wide gap is a reason to look closer, and not a test of significance.

| Finding | When |
|-|-|
| Independent visit needed | It has fewer than five independent interviews |
| Praise may be politeness | The gap on either question is 25 points or more |
| Not satisfied | On either question, fewer than four in five told independent listeners yes |
| Accounts conflict | The gap on either question is 25 points or more the other way |
| Accounts conflict, with no gap | Two to four households spoke to distributors, and on either question at least two, and at least half, answered no or partly |
| Satisfied | Otherwise |

Someone is a distributor in all of a village's rounds if one of their interviews there says so, or a coordinator has listed them. Correcting or deleting that interview doesn't undo it: they stay a distributor until a coordinator takes them off the list, on the village's page. Nobody can do that for themselves.

Under "Who asked", a village's page gives each distributor who has interviews in the latest round their *own gap*: their interviews against all of the independent ones, in that round. It too takes five of each kind, so with fewer than five of their own, or five independent, their row says that there are too few to compare. It changes no finding.

Listing someone can still set aside a single complaint, or a minority among many, since their interviews no longer count as independent. So can a worker's own word that they handed out aid.

A worker can mend a slip, and findings use only the saved answers. But if they delete a complaint, move it to another village, date it into another round or change a no or partly to yes, it's counted as *taken back*. Coordinators see the total on the village's card, and each worker's count on its page. The counts began with the release that added them, and go if the village is removed, which a coordinator with a count there can't do.

Whether a new date is in another round goes by the deliveries that are recorded at that moment. So nothing is counted if a complaint is dated across a delivery that's only recorded afterward, or that a coordinator has removed and then records again. Recording or removing a delivery leaves no trace, and the app takes a coordinator's word that a delivery happened.

The app can't tell if a distributor never says that they are one, and no coordinator lists them. Nor can it tell if a household is entered twice, or an old interview is given a new date so that it counts towards a visit or the latest finding. NOTES.md has the other rules.

The questions' Roman Urdu is unchecked: no native speaker has read it. There's no Sindhi, Saraiki, Balochi or Pashto.

## Other limits
- More praise to distributors can settle "Accounts conflict", and leave a village satisfied on its independent interviews.
- An earlier date on the interview form never expires, whether it was typed or the form was begun that day. A warning beside Save is all that marks it.
- Renaming a village leaves no trace, so swapping two names swaps their findings.
- A district's spelling can't be corrected in case alone while another village has it, and the dialog doesn't say so.
- Village names that look the same but have different letters, such as an Urdu and an Arabic yeh, are two villages.
- The form doesn't offer a village's exact name first, so "Johi" and Enter can choose "Goth Johi".
- Under Villages, a ticked village loses its tick if a new finding takes it out of the filter, and so misses that delivery.
- Disable, Withdraw and Call off don't ask first, and a second tap can land on the next person's button.
- Percentages are rounded, so 39 of 49 is shown as 80%, though it's fewer than four in five.
- On a phone, the bars of answers give up their scale to fit their labels. The counts are right.

## What's proved
`stet prove` shows that these rules hold for every input. The proofs stop at the server's reply, so nothing about the page is proved. They take Stet's own storage and sign-in on trust, and say nothing of a call that ends in a panic. "Today" is the day in Pakistan. The next section has the parts that are only tested.

**Findings**
- A village's finding follows the table above. It counts every interview there that's dated on or after the latest delivery, and no other, each under the right kind.
- So a village is satisfied only with five independent interviews in that round, of which four in five say yes to each question.
- It's never satisfied while at least two households, and at least half of those that spoke to distributors, didn't say yes to the same question.
- It has a gap exactly when it has five interviews of each kind.
- Findings has each village once. The spreadsheet's rows have the same figures, and the latest delivery.

**Rounds and own gaps**
- A village's page gets every round, except perhaps an empty one before the first delivery. Each is judged on all of its own interviews, and no others.
- A card's earlier round is the most recent one that has interviews, with its own finding and number of complaints.
- A village's page gets every distributor who has interviews in the latest round. With five of their own and five independent ones in that round, they have an own gap, which is the difference between just those two groups' rounded percentages of yes. With fewer, they're marked as having too few. Nobody else has an own gap.

**Interviews**
- A new interview is accepted exactly when its village is on the list, and its date is from 2000 to today.
- Answers are saved as they were given, in a new interview or an accepted correction. Entering, correcting or deleting one interview changes no other.
- Only its own worker can ever enter, correct or delete an interview, and never with a date after today.
- Before it's searched or cut into pages, a coordinator's log has every interview, and a field worker's has just their own. Each has its saved date and answers, and the right kind. With no search or filter, the log's total is their number.

**Deliveries**
- A delivery is accepted exactly when all of its villages are on the list, and its day is from 2000 to today. It's then recorded for just those villages, and otherwise for none.
- Removing a delivery removes only that one. Recording or removing one changes nothing else that's saved.

**Distributors**
- Only a coordinator can ever turn a distributor into an independent listener. They can't do it for themselves, short of removing a village that has no interviews.
- For each worker that it shows, a village's page gets every reason that they count as a distributor.
- Taking someone else off the list succeeds exactly when those reasons are still as the coordinator saw them.

**Complaints taken back**
- Nobody can ever take a complaint back without raising their own count in that village.
- A deletion or a correction adds exactly one if it takes a complaint back, and otherwise changes no count.
- Nobody can ever raise someone else's count. A count never falls, unless another coordinator removes the village.
- Findings has each village's total. A village's page gets everyone who has a count, and the day of their last.

**Visits**
- Nobody is ever asked to visit a village where they're a distributor, and the coordinators' list of open visits never has such a visit.
- Unless it's called off or they're disabled, a listener's visit stays on that list at least until they have five interviews in one round, dated on or after the day that they were asked.
- The progress on that list counts nothing that's dated before that day, or before the latest delivery.
- Asking again while a visit is open keeps the time that it was first asked for.

**Privacy**
- What a field worker is sent doesn't depend on anyone else's interviews, listings or visits, or on anyone's count of complaints taken back, even their own.
- That covers their log, totals, visits and name, the list of villages, and opening, entering, correcting or deleting an interview, with each refusal.
- It doesn't cover how long a reply takes, an interview's random id, signing in, passwords, or the notices that refresh a page.
- An interview is only ever opened for its own worker or a coordinator. Who entered it, and in which village, are also kept in indexes, which that rule doesn't guard.

**Other changes**
- Only a coordinator can ever change the villages, the deliveries, who is listed as a distributor, the visits or someone else's name.
- No interview, delivery, listing, count or visit is ever left without its village.
- Listing, unlisting, withdrawing or disabling someone leaves everyone else's listings and visits alone. So does correcting or deleting an interview.
- Asking for a visit, or calling it off, changes only that visit. Removing a village leaves other villages' listings and visits alone.
- Entering an interview, adding or renaming a village, inviting or renaming a person, and changing a role touch no listing or visit.

The rules in src/state.stet, on what nobody can ever change, also cover code that's added later, and are checked on every save. Any other rule, privacy included, needs a new claim for each new query or mutation.

## What's only tested
- **Access:** that the coordinators' routes refuse everyone else is up to Stet's server, and is checked on every call. src/access.tests tries every route as the wrong person. It also plays scenes with and without another worker's interview, and compares what a field worker is sent, by any route.
- **Findings and rounds:** the findings' names, the spreadsheet's headings and writing it as CSV, the rounds' order, and leaving out an empty first round.
- **A village's page:** a round's needs, the day that it was last heard, everyone's number of interviews, and who is under "Who asked", beyond those named above.
- **The log:** the worker's and the village's name on each row, searching, filtering, the order, the pages, and which searches are refused as too long.
- **Visits:** that progress counts every interview that it should, that interviews entered before the asking don't count, and that a finished visit leaves the list.
- **Beside the interview form:** a worker's own visits and totals.
- **Saving:** that a valid correction or deletion, or a valid removal of a delivery, is accepted, and that a call which is sent twice is saved once.
- **Removing a delivery:** working out beforehand which finding it would leave. That it leaves the one that the coordinator was shown is checked on every call.
- **People and places:** accounts, invitations, giving each person the right role, and unique village names.
- **The interview form and the correction screen:** that each is saved as it was shown, can't be changed during a save, and comes back whole after a reload or a link. So are the date at midnight and after a phone's sleep, its warning, and that no message takes a tap. Sleep and touch screens are imitated, and no real phone was tried.
- **Namesakes:** that they're offered with their addresses.
- **The page,** including how gaps are worded and which stand out. The tests read its figures back, and try lost replies, stale screens, races and crashes.

Two larger tests compare the server with a separate calculation:
- src/routes.tests plays generated entries, corrections, deletions, listings, visits and deliveries on the server and on a plain model, and compares what each person is sent.
- test/full_season.py enters 6,000 interviews in 300 villages into the built server, corrects and deletes some, lists and unlists distributors, records and removes deliveries, and gives interviews new dates. After each stage it compares every round's finding, each distributor's own gap, each count of complaints taken back, the spreadsheet and each person's whole log with a separate calculation. It also checks that the log can be filtered by every village at once, and that it refuses far longer queries.

## Finding your way
src/state.stet has the saved data and its rules, and src/access.stet says who may read what. src/rounds.stet divides a village's time at its deliveries, src/counting.stet sorts interviews into the two kinds, and share/comparison.stet judges the totals. src/plainly.stet says what the saved rows mean, for the claims, and src/privacy.stet has the privacy proofs. Most other files in src/ export what the screens in site/src/ call.

The page uses Stet's look, data table, combobox, dialogs, toasts, avatars and icons. The people, and a village's workers and needs, are plain lists and not data tables, since they're short and have nothing to sort by. A worker is chosen from the browser's own select for the same reason. A round is chosen from a data table and not with tabs, since each has figures and there may be many. Record's "Saved" isn't a toast, since the page can't take one down when the next household is begun. Stet has no part for charts, so those are drawn here.

Saving needs a connection. An unfinished interview or correction stays on the worker's device until it's saved or dropped, but there's no queue of several.

## Putting it online
Stet's pages are experimental, and `stet doc KNOWN.pages` lists their known bugs.

For a hosting service, run `stet release --verify --target x86_64-linux-gnu` and then `stet deploy docker`, which adds a Dockerfile and out/backup. Ship everything in out/, and give it these settings. `stet doc DEPLOY BACKUPS` has the rest.
- HOST=0.0.0.0 serves other machines, and PORT is 8080 by default. HOSTS lists the names that people call it by, separated by commas, such as notes.example.com or a router's nas.lan or nas.fritz.box. The server refuses any other, apart from an address or a local name such as localhost.
- STET_BEHIND_PROXY=https says that a proxy in front of it handles TLS. With no proxy, as on a local network, set it to `none`. Passwords and cookies then travel unencrypted.
- DATA is the folder that it saves in, which has to be on a disk that lasts. After the first start, set DATA_THERE=1, so that it won't start empty if that disk is missing. Back it up with `out/backup --from FOLDER --to NEW_FOLDER`, and never with cp. A release from before deliveries were recorded refuses this one's data, so going back to it takes a backup.
- ADMIN_EMAIL and ADMIN_PASSWORD add the first coordinator. Use an address that's yours, since its mail can reset the password. If no coordinator can sign in, a new address adds another. Any coordinator can demote or disable the others.
- SMTP is the mail relay's HOST:PORT, and SMTP_LOGIN is user:password@HOST if it needs a login. MAIL_FROM is the sender's address, and SITE_URL is where a mail's links lead.
