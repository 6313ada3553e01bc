# Notes

## Open questions about the spec
There are none.

## Rules that must always hold

### Who may see and do what
- A visitor can only sign in or choose a password. Nobody joins without a coordinator's invitation.
- A field worker can read only the interviews that they entered, and learns nothing about anyone else's. They also see the list of villages with each one's latest delivery, the visits that they've been asked to make, and where they count as a distributor.
- A coordinator can read every interview, and sees the findings. A field worker doesn't see them, since totals give away what others entered.
- Nobody can enter an interview in someone else's name. Only the person who entered one can correct or delete it, so not even a coordinator can improve an answer.
- Only a coordinator manages villages and people, records or removes a delivery, lists someone as a distributor, or asks for a visit.

### Interviews
- An interview has no place for a household's name. Every answer is a choice, and nothing is typed.
- Every interview is of a village on the list, and says whether its worker also handed out aid there.
- No interview is dated later than today in Pakistan.
- An interview or a correction is saved with the village, date and answers that its form showed when Save was pressed.
- Once it's begun, an unsaved interview or correction never changes by itself, or comes back only in part.
- An interview is saved once, however often a poor connection sends it. If the page can't tell whether it was saved, as after a day with no signal, it asks the worker to check.

### Deliveries and rounds
Each delivery begins a *round*, which runs from its day to the day before the next delivery. The time before the first is a round too. An interview belongs to the round of its date, whenever either was entered.
- A delivery is to a village on the list, on a day from 2000 to today in Pakistan. A village has each day once.
- A delivery to several villages is recorded for all of them, or for none if one has been removed.
- Recording or removing a delivery changes no interview, no count of complaints taken back, and nobody's standing as a distributor.
- A coordinator who removes a delivery is shown the finding that the village would then have, and is stopped if that has changed since.

### Findings
Each round is judged on its own interviews by these rules, and a village's finding is its latest round's.
- No finding or gap mixes interviews from different rounds, so a village is "Satisfied" only with five independent interviews dated on or after its latest delivery.
- A village is never shown as satisfied on distributors' interviews alone.
- A village is never "Satisfied" while at least two households, and at least half of those that spoke to distributors, didn't say yes to the same question.
- A gap is reported only with five interviews of each kind, from that same village. A distributor's own gap takes five of their own and five independent.
- A distributor's own gap comes from just their interviews and the independent ones, in that village's latest round. It has no part in a finding, a card or the spreadsheet.
- Someone who handed out aid in a village never counts as independent there, in any round, even for the interviews that they did beforehand. It's enough that one of their interviews there says so, or that a coordinator has listed them. Neither can overrule the other.
- No correction or deletion turns a distributor into an independent listener. Only a coordinator can, never for themselves, and only once none of that worker's interviews there says that they handed out aid.
- A coordinator who takes someone off the list is shown every reason that they're on it, and is stopped if those have changed since.

### Complaints
A complaint is an interview with no or partly to either question. It's *taken back* when its worker deletes it, moves it to another village, dates it into another round, or changes a no or partly to yes. Rounds go by the deliveries that are recorded at that moment.
- No complaint is deleted, moved out of its village or its round by a correction, or has a no or partly turned into yes, without coordinators seeing it counted.
- Each such deletion or saved correction counts once, against that worker in the village where the complaint was, however often a poor connection sends it.
- Nothing lowers a count, short of removing the village. A coordinator can't remove one where they've taken back a complaint themselves.
- Field workers see no such counts, not even their own.

### Visits
- Nobody is asked for an independent visit to a village where they handed out aid.
- No interview dated before a visit was asked for counts towards it. That goes by the day in Pakistan.
- Interviews from different rounds never add up to a finished visit.

## Other rules that a user would notice
- The next household starts with the same village and answer about handing out aid. Choosing another village asks that question again.
- "Saved" stays in view on Record until anything is ticked or typed for the next household. A tap goes through it, and through any toast that's over an interview's form.
- While an interview or a correction is being saved, its fields and the visits' Start buttons are disabled. If the save fails, the form is still as it was sent.
- Start is the same as choosing that village, so it keeps the date and any answers that are ticked, even those of a household whose save has failed.
- An interview is dated on the day in Pakistan that its form was begun, even if the phone has just woken, unless the worker types another. An earlier day that they've typed is kept for the next households, until the page is left or reloaded.
- Whenever the date on Record is before today, it says so beside "Save interview", and can still be saved. The correction screen has no such warning.
- A date before the year 2000 is refused as a slip.
- With fewer than five interviews of a kind, its answers are shown as counts, with no percentage or bar.
- If accounts conflict with no gap, the village's card and page give the counts for each question that caused it. Nothing said of that round speaks of points, including the village's heading on Findings.
- A village's name is unique in its district, ignoring case, stray spaces of any kind and invisible characters. Another spelling or script is another village. A district keeps the spelling that its other villages have.
- A village can be removed only while it has no interviews. Its deliveries, its visits, its record of distributors and its counts of complaints taken back go with it. A coordinator who has taken back a complaint there is told that another coordinator can remove it.
- Withdrawing an invitation forgets where that person was listed. If they or a removed village are added again, a distributor counts as independent until they say so or are listed again.
- A team's only coordinator has to appoint a second to be taken off the list, or to remove such a village.
- An interview counts towards its worker's visit if it was entered after the asking, and is dated that day or later. A corrected date counts as corrected. Other interviews still count in the findings.
- A visit is over once five that count are in one round. Until then, its progress is those in the latest round. So a later delivery leaves a finished visit finished, and starts an unfinished one again, with the same due date.
- An open visit is on its village's card with its progress, whatever the finding.
- A visit opens again, perhaps overdue, if it's left with fewer than five, if a delivery splits its five, or if it ended because its worker was a distributor and they stop being one.
- A visit also ends if its worker turns out to be a distributor there, or is disabled. One that was called off, or ended because they were disabled, never opens again.
- If an interview that says that its worker handed out aid is moved to another village, that's a retraction, and they still count as a distributor in the first.
- A deleted interview's answers are gone from every finding and log. If it said that its worker handed out aid, or was a complaint, coordinators still see that. There's no other history of corrections.
- Under "Who asked", a village's page shows how many complaints each worker took back, and the day of the last in Pakistan. They stay in that list with no interviews left. The village's card shows the total, unless that's zero, and the spreadsheet doesn't.
- Under "Who asked", each distributor with interviews in the latest round has their own gap on each question, whether they said so or were listed. It's rounded and worded like the village's, and one of 25 points or more, either way, stands out. It's the latest round's whichever round is chosen, and the page says so.
- An unsaved correction stays on the device, and comes back with a notice whenever that interview is opened there. Cancel drops it, and so does deleting the interview.
- If the same interview is corrected on another device meanwhile, the first Save is stopped, and shows what changed there. A correction that comes back after a reload or a link is laid over the interview as it's saved by then.
- The correction screen tells the worker that coordinators see when a complaint is taken back.
- More praise to distributors, or their taking complaints back, may settle "Accounts conflict". The village is then satisfied only if the independent interviews alone would make it so.
- A village's card, answers, needs and spreadsheet row are its latest round's, as are the totals on Findings and the figures under Villages. The log, the list and the counts under "Who asked", the counts of complaints taken back and the day that it was last heard independently cover all rounds.
- A card gives the latest delivery's day. It also gives the finding and the number of complaints, to either kind of asker, of the most recent earlier round that has interviews.
- A village's page lists its rounds, newest first, leaving out an empty one before the first delivery. Choosing one shows its answers and needs, while the finding at the top stays the latest round's.
- The interview form and the correction screen give the chosen village's latest delivery. If the interview is dated before it, they say that it's about an earlier delivery, and still save it.
- Searching or filtering the list under Villages clears the ticks for a delivery.
- Removing a village is stopped if its latest delivery has changed since it was shown.
- A visit can't be asked for by a day that has passed. One that's late stays open, marked as overdue. Asking the same person again while it's open only moves its due date.
- People may share a name. A village's page gives their addresses too, but the log and the findings don't. Where a worker is chosen, someone has their address if anyone else on the team has their name, ignoring spaces and invisible characters.
- A disabled worker's interviews stay, and still count.
- A coordinator can enter interviews and be asked to visit, like anyone else.
- A search of the log is refused if it's over 1,000 bytes. Every village can be ticked in its filter at once.
- The spreadsheet has every village, whichever district is shown, and no single interview. Its last column is the latest delivery, such as 2026-12-01, or blank.
