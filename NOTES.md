# Notes

## Open questions about the spec
There are none.

## Rules that must always hold
README.md says what a round, a gap, a retraction and a complaint that's taken back are. "Today" is the day in Pakistan.

### Who may see and do what
- Nobody joins without a coordinator's invitation, and a visitor can only sign in or choose a password.
- A field worker reads only the interviews that they entered, and learns nothing about anyone else's. So they see no findings, and no count of complaints taken back, even their own. They do see the villages with their latest deliveries, their own visits, and where they count as a distributor.
- Only a coordinator reads every interview, manages villages and people, records or removes a delivery, lists a distributor, or asks for a visit.
- Only its own worker enters, corrects or deletes an interview, so not even a coordinator can improve an answer.

### Interviews and deliveries
- An interview has no place for a household's name, and always says whether its worker handed out aid there.
- Every interview and delivery is of a village on the list, and is dated from 2000 to today.
- An interview or a correction is saved as its form showed it when Save was pressed. Until then, one that's begun never changes by itself or comes back only in part.
- However often a poor connection sends it, an interview is saved once, and a complaint that's taken back is counted once. If the page can't tell whether an interview was saved, it asks the worker to check.
- A delivery is recorded for all of the chosen villages or for none, and a village has each day once. Recording or removing one changes nothing else that's saved.

### Findings
- No finding, gap or finished visit mixes interviews from different rounds or villages.
- A village is "Satisfied" only with five independent interviews in its latest round. It never is while at least two households, and at least half of those that spoke to distributors, didn't say yes to the same question.
- A gap is reported only with five interviews of each kind. For an own gap, those are five of that distributor's own and five independent.
- Someone who handed out aid in a village never counts as independent there, in any round, and is never asked to visit it. Their own word and a coordinator's listing are each enough, and neither overrules the other.
- No correction or deletion turns a distributor into a listener. Only another person, who is a coordinator, can do that, and only once none of that worker's interviews there says that they handed out aid.
- A coordinator who takes someone off the list is shown every reason that they're on it, and one who removes a delivery is shown the finding that it would leave. Either is stopped if that has changed since.
- No complaint is taken back without being counted, against its worker in the village where it was. Nothing lowers a count but removing the village, which a coordinator with a count there can't do.
- No interview that's dated before the day that a visit was asked for counts towards it.

## Other rules that a user would notice

### The interview form
- The next household starts with the same village and answer about handing out aid. Choosing another village, or pressing Start on a visit there, asks that question again. It keeps the date and the ticked answers, even those of a household whose save has failed.
- An interview is dated on the day that its form was begun, even if the phone has just woken. An earlier day that the worker types is kept for the next households, until the page is left or reloaded.
- The form gives the village's latest delivery, and says so if the interview is dated before it.
- During a save, the fields and the Start buttons are disabled. If it fails, the form is still as it was sent.
- "Saved" stays in view until anything is ticked or typed for the next household. A tap goes through it, and through any toast that's over the form.
- An unsaved correction comes back with a notice whenever that interview is opened on the same device, laid over the interview as it's saved by then. Cancel, Discard or deleting the interview drops it. If another device corrects the interview while the screen is open, the first Save is stopped and shows what changed.
- The correction screen says that coordinators see when a complaint is taken back. Apart from those counts and retractions, there's no history of corrections or deletions.

### Findings and a village's page
- A village's card, answers, needs and spreadsheet row are its latest round's, as are the totals on Findings and the figures under Villages. The log, the people and counts under "Who asked", and the day that it was last heard independently cover all rounds.
- A card also gives the latest delivery's day, any open visit with its progress, and any total of complaints taken back. An earlier round's complaints are those to either kind of asker.
- A village's page lists its rounds, newest first. Choosing one shows its answers and needs, while the finding at the top and the own gaps stay the latest round's.
- With fewer than five interviews of a kind, its answers are shown as counts, with no percentage or bar. If accounts conflict with no gap, the counts that caused it are given, and nothing said of that round speaks of points.
- A village's gap or an own gap stands out at 25 points or more, either way.
- The spreadsheet has every village, whichever district is shown, and no single interview. Its last column is the latest delivery, such as 2026-12-01, or blank.
- A search of the log is refused if it's over 1,000 bytes, but every village can be ticked in its filter at once.

### Visits
- An interview counts towards its worker's visit if it was entered after the asking, and its date, as last corrected, is that day or later.
- A visit is over once five that count are in one round. Until then, its progress is those in the latest round, so a delivery starts it again with the same due date.
- A visit also ends if its worker turns out to be a distributor there. It opens again, perhaps overdue, if they stop being one, or if it's left with fewer than five in one round. One that was called off, or whose worker was disabled, never opens again.
- A visit can't be asked for by a day that has passed, and a late one stays open, marked as overdue. Asking again while it's open only moves its due date.

### Villages and people
- A village's name is unique in its district, ignoring case, stray spaces and invisible characters. A district keeps the spelling that its other villages have.
- A village can be removed only while it has no interviews, and its latest delivery is still as it was shown. Its deliveries, visits, distributors and counts go with it.
- Searching or filtering the list under Villages clears the ticks for a delivery.
- People may share a name. A village's page gives their addresses too, but the log and Findings don't. Where a worker is chosen, they have their address if anyone on the team has the same name, ignoring spaces and invisible characters but not case.
- A coordinator can enter interviews and be asked to visit, like anyone else.
- A disabled worker's interviews stay, and still count. Withdrawing an invitation forgets where that person was listed, so they're independent if they're invited again.
