# Reviews

## 2027-01-09, at bdc5eb3
I read the code, ran the built server, and used the page in scenes and in Chromium, at phone sizes too. I found three bugs, all in the page.

These showed nothing wrong:
- **Callers:** a stranger and a field worker on the coordinators' queries, coordinators demoting each other at once, a demotion with the log open, a shared phone, and what a worker's page is sent while another saves.
- **Saving:** double presses, slow and lost replies, no signal, reloads, drafts, one interview corrected in two tabs, dialogs that go out of date, and a killed server.
- **Input:** Urdu, invisible characters, markup and formulas in names, an address invited twice, and odd pages, sorts and filters in the log.
- **Size:** 60,800 interviews in 3,000 villages, with 12 deliveries each and 1,500 open visits. No query took over 0.2 s, and Findings was drawn in 4.5 s.

### Bugs, worst first
1. **On a phone that has slept, the morning's first interview is dated yesterday.**
   - *Input:* Bina leaves Record open and untouched on 8 January, and the phone sleeps. On the 9th she wakes it, and ten seconds later presses Start on a visit that was asked for that morning, or ticks an answer. She saves over a minute later. (I imitated sleep in Chromium: the page was frozen and resumed, and its clock moved on 12 hours while its timers didn't. I had no real phone.)
   - *Right:* 9 January. NOTES.md dates an interview "on the day that its form was begun".
   - *Seen:* the Date field said 8 January, and it was saved so with no warning. It didn't count towards the visit, while the next household, dated the 9th, did. A scene needs no sleep to show it: a form that was begun at 00:00:05 on 2 March, in Pakistan, was saved as 1 March.
2. **On a phone, the last household's "Saved" message can swallow the next one's Save.**
   - *Input:* a touch screen of 390 by 844 pixels. Save a household, and without scrolling, tick the next one's two answers and tap the middle of "Save interview" within five seconds, as when copying from paper.
   - *Right:* the second household is saved, or at least the screen doesn't say that it is.
   - *Seen:* nothing was saved, and "Saved. Ready for the next household." lay over the button. The only sign was that the answers stayed ticked, and the next household's replaced them. Of six households entered three seconds apart, three were saved. It depends on where the page is scrolled to: at 390 by 800 and 412 by 915 the message covered the button's lower part, and taps in the middle got through.
3. **Two workers with one name can't be told apart, if one has a stray space.**
   - *Input:* invite "Ali" at ali1@example.com, and "Ali " at ali2@example.com, with the trailing space that a phone's keyboard adds. Open a village's page.
   - *Right:* each is offered with their address. NOTES.md says "People may share a name. A village's page gives their addresses too".
   - *Seen:* "Who should go?" and "Who else handed out aid here?" each offer "Ali" and "Ali", with no address. A coordinator has to guess whom they're sending or listing, and sees the address only afterward.

### For the owner to decide
These follow README.md and NOTES.md, but could hurt someone. I saw each one.
- **Should giving old praise a new date leave a trace?** Asif has five independent yes/yes from 1 December, and a delivery on 5 January leaves the village needing a visit. He dates all five today. It's now "Satisfied", with no earlier round on its card and nothing counted.
- **Should a listener's own word be able to set their complaints aside?** Bina, a listener, has five yes/yes, Chandni five no/no, and Asif, a distributor, 16 yes/yes. Chandni corrects one to say that she handed out aid. "Praise may be politeness" becomes "Satisfied", with nothing taken back. Her own gap of 100 points worse is on the village's page, but not on its card.
- **Should praise to distributors settle a conflict?** With five independent yes/yes and three no/no to Asif, accounts conflict. Ten yes/yes to Asif then make the village "Satisfied".
- **Should complaints be counted if they're dated back before the delivery is recorded?** Bina has five yes/yes and Chandni five no/no, all from today. Chandni dates hers 31 December, and then 5 January's delivery is recorded. "Not satisfied" becomes "Satisfied" with nothing taken back, though the card's earlier round has the five complaints.
- **Should an old date on the form expire, or bring a warning?** Bina types 10 February for one interview from paper, and leaves the page open. On 3 March she presses Start on a visit to another village, and hears five households. All are dated 10 February, and the visit stays at 0 of 5. Likewise, choosing a village on Monday gives Monday's date to an interview that's held on Thursday. Neither village had a delivery, so the form gave no warning.
- **Should a district's spelling be correctable?** With two villages in "dadu", editing one to "Dadu" closes the dialog as if it had worked, and leaves "dadu".
- **Should names that look the same be one village?** میہڑ and ميہڑ, with an Urdu and an Arabic yeh, are both accepted in one district, which would split its interviews.
