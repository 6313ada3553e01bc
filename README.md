# Who Asked the Question

This is a feedback log for flood relief. Field workers in Pakistan ask households whether supplies were enough and fairly shared, and enter the answers without names. It's hard to complain to the person who brought the aid, so the app compares what families tell *distributors* with what they tell *independent listeners* in the same village. Coordinators see where praise may be mere politeness, and send someone to the villages that haven't been heard.

## Try it
You need Stet, and Node 22.15 or later. This starts an empty server, which saves its data in the folder data/:

    ADMIN_EMAIL=nadia@example.com ADMIN_PASSWORD=a-long-password stet run

1. Open http://127.0.0.1:8080, and sign in with that address and password. You're now a coordinator.
2. Under **Villages**, add the village Johi in the district Dadu.
3. Under **Record**, choose "Johi, Dadu" and tick "Yes, I handed out aid". Answer Yes to both questions, and press "Save interview". Do that for five households in all.
4. Open **Findings**. Johi is under "Independent visit needed", since only a distributor has heard its praise.
5. Under **People**, invite Bina at bina@example.com. The server prints her invitation in place of mailing it. Open its link, choose a password, and sign in as Bina.
6. She starts on **Record**. Choose "Johi, Dadu" and tick "No, I only listen". Save two households that answer Yes to both questions, and three that answer No to the first and Yes to the second.
7. Sign out, and sign in as nadia@example.com again. Johi is now under **Praise may be politeness**. Supplies were enough for 100% of those who spoke to you and 40% of those who spoke to Bina, so its card says "60 points rosier".

## How a village is judged
Coordinators record each day that aid reaches a village. Each delivery begins a *round*, which lasts until the day before the next, and the time before the first is a round too. An interview belongs to the round of its date. Each round is judged on its own interviews, and a village's finding is its latest round's.

A *gap* is the percentage who said yes to distributors, less the percentage who said yes to independent listeners. It takes five interviews of each kind, and "partly" isn't a yes. The first row that fits gives the finding.

| Finding | When |
|-|-|
| Independent visit needed | It has fewer than five independent interviews |
| Praise may be politeness | The gap on either question is 25 points or more |
| Not satisfied | On either question, fewer than four in five told independent listeners yes |
| Accounts conflict | The gap on either question is 25 points or more the other way |
| Accounts conflict, with no gap | Two to four households spoke to distributors, and on either question at least two, and at least half, answered no or partly |
| Satisfied | Otherwise |

Someone is a distributor in all of a village's rounds if one of their interviews there says so, or a coordinator has listed them. If they *retract* that, by correcting, moving or deleting the interview, they stay a distributor until a coordinator takes them off the list, which nobody can do for themselves. A village's page also gives each distributor's *own gap*, which compares just their interviews with the independent ones in the latest round.

A *complaint* is an interview with no or partly to either question. A worker can mend a slip, and findings use only the saved answers. But if they delete a complaint, move it to another village, date it into another round or change a no or partly to yes, coordinators see it counted as *taken back*.

NOTES.md has the other rules.

## What's proved
`stet prove` shows that the rules below hold for every input. The proofs stop at the server's reply, so nothing about the page is proved. They take Stet's own storage and sign-in on trust, and say nothing of a call that ends in a panic. "Today" is the day in Pakistan.

- **A finding follows the table above.** It counts every interview there that's dated on or after the latest delivery, and no other, each under the right kind. There's a gap exactly when there are five of each kind. So a village is satisfied only with five independent interviews, and never while at least two households, and at least half of those that spoke to distributors, didn't say yes to the same question.
- **Rounds are never mixed.** Findings has each village once, with the finding and the number of complaints of its most recent earlier round that has interviews, and the spreadsheet's rows have the latest round's figures. A village's page gets every round, except perhaps an empty first one, each judged on just its own interviews. It gets the right own gap, or a mark of too few, for each distributor with interviews in the latest round, and for nobody else.
- **Interviews are saved as they were given.** A new one is accepted exactly when its village is on the list and its date is from 2000 to today. Only its own worker can enter, correct or delete one, never with a date after today, and that changes no other. Before it's searched or cut into pages, a coordinator's log has every interview and a field worker's has just their own, each with its saved date and answers and the right kind.
- **A field worker learns nothing of anyone else's work.** What they're sent doesn't depend on anyone else's interviews, listings or visits, or on anyone's count of complaints taken back. That includes refusals, but not how long a reply takes, an interview's random id, signing in, passwords or the notices that refresh a page. An interview is only ever opened for its own worker or a coordinator, though that rule doesn't guard the indexes of who entered it and where.
- **Only a coordinator can turn a distributor into a listener.** They can't do it for themselves, short of removing a village that has no interviews. A village's page gets every reason that each worker on it counts as a distributor, and taking someone else off the list succeeds exactly when those are still as the coordinator saw them.
- **No complaint is taken back uncounted.** A deletion or a correction adds exactly one to its worker's count in that village if it takes one back, and otherwise changes no count. Nobody can raise someone else's count, and none falls unless another coordinator removes the village. Findings has each village's total, and its page gets everyone who has a count, with the day of their last.
- **A delivery is recorded for all of its villages or for none.** It's accepted exactly when they're all on the list and its day is from 2000 to today. Recording or removing one changes nothing else that's saved.
- **Nobody is asked to visit a village where they're a distributor,** and the coordinators' list of open visits never has such a visit. Unless it's called off or they're disabled, a listener's visit stays on that list at least until they have five interviews in one round, dated on or after the day that they were asked. Its progress counts nothing that's dated before that day or before the latest delivery, and asking again while it's open keeps the time that it was first asked for.
- **Only a coordinator changes** the villages, the deliveries, who is listed as a distributor, the visits or someone else's name. No interview, delivery, listing, count or visit is left without its village. A change about one worker or one village leaves the others' listings and visits alone.

## What's only tested
`stet test --scripts` runs the tests, and also needs Python 3 and Chromium.

- **All of the page is only tested.** The tests read its figures back, follow the example above, and try lost replies, stale screens, races and crashes. They check that an interview's form is saved as it's shown, comes back whole after a reload, and has the right date after midnight. Sleep and touch screens are imitated, and no real phone was tried.
- **That the coordinators' routes refuse everyone else** is up to Stet's server, which checks it on every call. The tests try each route as the wrong person.
- **Accounts are only tested,** as are invitations, roles, telling namesakes apart and keeping village names unique.
- **So are some details of what's shown.** Those are the findings' names, the spreadsheet's headings and CSV, the rounds' order and leaving out an empty first one, a round's needs, the day that a village was last heard, who else is under "Who asked" and their numbers of interviews, and a worker's own visits and totals. In the log they're the names, the search and its limit, the filters, the order and the pages.
- **A visit's exact progress is only tested.** That means that it counts every interview that it should, that one entered before the asking doesn't count, and that a finished visit leaves the list.
- **Only the tests show** that a valid correction, deletion or removal of a delivery is accepted, and that a call which is sent twice is saved once. They also cover the finding that's forecast before a delivery is removed. That the removal leaves that finding is checked on every call.

Two larger tests compare the server with a separate calculation. src/routes.tests plays generated steps against a plain model, and test/full_season.py takes the built server through a season of 6,000 interviews in 300 villages.

## Limits
A finding can mislead:
- A wide gap is a reason to look closer, and not a test of significance.
- The app can't tell if a distributor never says that they are one, and no coordinator lists them.
- It can't tell if a household is entered twice, or if an old interview is given a new date so that it counts towards a visit or the latest finding.
- Listing a listener as a distributor can set aside a single complaint, or a minority among many. So can their own word that they handed out aid.
- More praise to distributors, or taking back complaints that they heard, can settle "Accounts conflict". The village is then satisfied if its independent interviews alone make it so.
- The app takes a coordinator's word for a delivery, and recording or removing one leaves no trace. Nothing is counted as taken back if a complaint is dated across a delivery that isn't recorded at that moment, or if it was taken back before the release that added the counts.
- Renaming a village leaves no trace, so swapping two names swaps their findings.
- Percentages are rounded, so 39 of 49 is shown as 80%, though it's fewer than four in five.

The screens have rough edges:
- No native speaker has read the questions' Roman Urdu, and there's no Sindhi, Saraiki, Balochi or Pashto.
- Saving needs a connection. An unfinished interview or correction stays on the worker's device, but there's no queue of several.
- An earlier date on the interview form never expires, and a warning beside Save is all that marks it.
- The form doesn't offer a village's exact name first, so "Johi" and Enter can choose "Goth Johi".
- Village names that look the same but have different letters, such as an Urdu and an Arabic yeh, are two villages.
- A district's spelling can't be corrected in case alone while another village has it, and the dialog doesn't say so.
- Under Villages, a ticked village loses its tick if a new finding takes it out of the filter, and so misses that delivery.
- Disable, Withdraw and Call off don't ask first, and a second tap can land on the next person's button.
- On a phone, the bars of answers give up their scale to fit their labels, though the counts are right.
- Stet's support for web pages is experimental.

## Putting it online
For a hosting service, run `stet release --verify --target x86_64-linux-gnu` and then `stet deploy docker`, which adds a Dockerfile and out/backup. Ship everything in out/, and give it these settings.
- HOST=0.0.0.0 serves other machines, and PORT is 8080 by default. HOSTS lists the names that people call it by, separated by commas, such as notes.example.com or a router's nas.lan or nas.fritz.box. The server refuses any other, apart from an address or a local name such as localhost.
- STET_BEHIND_PROXY=https says that a proxy in front of it handles TLS. With no proxy, as on a local network, set it to `none`. Passwords and cookies then travel unencrypted.
- DATA is the folder that it saves in, which has to be on a disk that lasts. After the first start, set DATA_THERE=1, so that it won't start empty if that disk is missing. Back it up with `out/backup --from FOLDER --to NEW_FOLDER`, and never with cp. A release from before deliveries were recorded refuses this one's data, so going back to it takes a backup.
- ADMIN_EMAIL and ADMIN_PASSWORD add the first coordinator, and without them nobody can sign in to a new server. Use an address that's yours, since its mail can reset the password. If no coordinator can sign in, a new address adds another. Any coordinator can demote or disable the others.
- SMTP is the mail relay's HOST:PORT, and SMTP_LOGIN is user:password@HOST if it needs a login. MAIL_FROM is the sender's address, and SITE_URL is where a mail's links lead.

## Changing it
AGENTS.md says where the code and its tests are.

The page uses Stet's look, data table, combobox, dialogs, toasts, avatars and icons. The people, and a village's workers and needs, are plain lists and not data tables, since they're short and have nothing to sort by. A worker is chosen from the browser's own select for the same reason. A round is chosen from a data table and not with tabs, since each has figures and there may be many. Record's "Saved" isn't a toast, since the page can't take one down when the next household is begun. Stet has no part for charts, so those are drawn here.
