# Notes

## Open questions about the spec
Each has the answer that the app gives today.

- **What if someone listens first, and hands out aid in that village later?** All of their interviews there then count as a distributor's, even the earlier ones. That never lets a distributor vouch for a village, but it can set complaints aside. If one listener heard four noes and another five yeses, listing the first turns "Not satisfied" into "Satisfied", since four interviews make no gap. The other choice is to withhold "Satisfied" while distributors mostly hear no.
- **What if a worker takes back that they handed out aid?** They may correct or delete that interview, but still count as a distributor in its village until a coordinator takes them off the list. So an honest slip needs a coordinator. The other choice lets a distributor make a village satisfied by deleting one interview.
- **May a coordinator take themselves off the list?** No, it takes another coordinator, since otherwise one who handed out aid could vouch for that village alone. So a team's only coordinator has to appoint a second to clear a slip of their own.
- **How many independent interviews does "satisfied" take?** The spec only rules out none. The app asks for five, as it does for a gap.
- **Should more praise to distributors settle "Accounts conflict"?** It does, once the gap is under 25 points, and so does their deleting complaints. The village is then satisfied, though only if the independent interviews alone would make it so.
- **Should a coordinator see that answers were corrected or deleted?** They don't, unless the interview said that its worker handed out aid. So a listener can delete complaints unnoticed. The other choice is to keep a history, or to lock an interview after a day.
- **When is a visit over?** Once its worker has entered five interviews there since being asked, even if they're old ones from paper. It opens again, perhaps overdue, if they delete or move interviews and are left with fewer than five, or if it ended because they were a distributor and they stop being one. The other choice is to go by the interviews' dates, and to close a visit for good.
- **Should a distributor be remembered after their village or invitation is removed?** They aren't. If it's added again, they count as independent until they say so or are listed again.
- **How large a gap suggests politeness?** 25 points. With five interviews of each kind, one household is 20 points, so one household is never enough. It's a reason to look closer, and not a test of significance.
- **Should field workers see a village's findings?** They don't, since totals give away what other workers entered.
- **Do interviews go out of date, as after a second delivery?** They don't. A village's page says when it was last heard independently.
- **Is the Roman Urdu wording right?** No native speaker has checked it, and there's no Sindhi, Saraiki, Balochi or Pashto.

## Rules that must always hold

### Who may see and do what
- A visitor can only sign in or choose a password. Nobody joins without a coordinator's invitation.
- A field worker can read only the interviews that they entered, and learns nothing about anyone else's. They also see the list of villages, the visits that they've been asked to make, and where they count as a distributor.
- A coordinator can read every interview, and sees the findings.
- Nobody can enter an interview in someone else's name. Only the person who entered one can correct or delete it, so not even a coordinator can improve an answer.
- Only a coordinator manages villages and people, lists someone as a distributor, or asks for a visit.

### Interviews
- An interview has no place for a household's name. Every answer is a choice, and nothing is typed.
- Every interview is of a village on the list, and says whether its worker also handed out aid there.
- No interview is dated later than today in Pakistan.
- An interview is saved once, however often a poor connection sends it. If the page can't tell whether it was saved, as after a day with no signal, it asks the worker to check.

### Findings
- A village is never shown as satisfied on distributors' interviews alone.
- A gap is reported only with five interviews of each kind, from that same village.
- Someone who handed out aid in a village never counts as independent there. It's enough that one of their interviews there says so, or that a coordinator has listed them. Neither can overrule the other.
- No correction or deletion turns a distributor into an independent listener. Only a coordinator can, never for themselves, and only once none of that worker's interviews there says that they handed out aid.
- A coordinator who takes someone off the list is shown every reason that they're on it, and is stopped if those have changed since.
- Nobody is asked for an independent visit to a village where they handed out aid.

## Other rules that a user would notice
- The next household starts with the same village and answer about handing out aid. Choosing another village asks that question again.
- An interview is dated on the day that its form was begun, unless the worker types another. An earlier day that they've typed is kept for the next households, until the page is left or reloaded.
- A date before the year 2000 is refused as a slip.
- With fewer than five interviews of a kind, its answers are shown as counts, with no percentage or bar.
- A village's name is unique in its district, ignoring case, stray spaces of any kind and invisible characters. Another spelling or script is another village. A district keeps the spelling that its other villages have.
- A village can be removed only while it has no interviews. Its visits and its record of distributors go with it.
- A visit also ends if its worker turns out to be a distributor there, or is disabled. One that was called off, or ended because they were disabled, never opens again.
- Moving an interview to another village takes back what it said about the first. If it said that they handed out aid, they still count as a distributor there.
- A deleted interview's answers are gone from every finding and log. If it said that its worker handed out aid, coordinators still see that.
- A visit can't be asked for by a day that has passed. One that's late stays open, marked as overdue. Asking the same person again only moves its date.
- People may share a name. A village's page gives their addresses too, but the log and the findings don't.
- A disabled worker's interviews stay, and still count.
- A coordinator can enter interviews and be asked to visit, like anyone else.
- A search of the log is refused if it's over 1,000 bytes. Every village can be ticked in its filter at once.
- The spreadsheet has every village, whichever district is shown, and no single interview.
