# Reviews

## 2027-01-09, at bdc5eb3
I read the code, ran the built server, and used the page in scenes and in Chromium, at phone sizes too. I found three bugs, all in the page.

These showed nothing wrong:
- **Callers:** a stranger and a field worker on the coordinators' queries, coordinators demoting each other at once, a demotion with the log open, a shared phone, and what a worker's page is sent while another saves.
- **Saving:** double presses, slow and lost replies, no signal, reloads, drafts, one interview corrected in two tabs, dialogs that go out of date, and a killed server.
- **Input:** Urdu, invisible characters, markup and formulas in names, an address invited twice, and odd pages, sorts and filters in the log.
- **Size:** 60,800 interviews in 3,000 villages, with 12 deliveries each and 1,500 open visits. No query took over 0.2 s, and Findings was drawn in 4.5 s.

### Bugs, worst first
1. **On a phone that has slept, the morning's first interview is dated yesterday.**
   - *Input:* Bina leaves Record open and untouched on 8 January, and the phone sleeps. On the 9th she wakes it, and ten seconds later presses Start on a visit that was asked for that morning, or ticks an answer. She saves over a minute later. (I imitated sleep in Chromium: the page was frozen and resumed, and its clock moved on 12 hours while its timers didn't. I had no real phone.)
   - *Right:* 9 January. NOTES.md dates an interview "on the day that its form was begun".
   - *Seen:* the Date field said 8 January, and it was saved so with no warning. It didn't count towards the visit, while the next household, dated the 9th, did. A scene needs no sleep to show it: a form that was begun at 00:00:05 on 2 March, in Pakistan, was saved as 1 March.
2. **On a phone, the last household's "Saved" message can swallow the next one's Save.**
   - *Input:* a touch screen of 390 by 844 pixels. Save a household, and without scrolling, tick the next one's two answers and tap the middle of "Save interview" within five seconds, as when copying from paper.
   - *Right:* the second household is saved, or at least the screen doesn't say that it is.
   - *Seen:* nothing was saved, and "Saved. Ready for the next household." lay over the button. The only sign was that the answers stayed ticked, and the next household's replaced them. Of six households entered three seconds apart, three were saved. It depends on where the page is scrolled to: at 390 by 800 and 412 by 915 the message covered the button's lower part, and taps in the middle got through.
3. **Two workers with one name can't be told apart, if one has a stray space.**
   - *Input:* invite "Ali" at ali1@example.com, and "Ali " at ali2@example.com, with the trailing space that a phone's keyboard adds. Open a village's page.
   - *Right:* each is offered with their address. NOTES.md says "People may share a name. A village's page gives their addresses too".
   - *Seen:* "Who should go?" and "Who else handed out aid here?" each offer "Ali" and "Ali", with no address. A coordinator has to guess whom they're sending or listing, and sees the address only afterward.

### For the owner to decide
These follow README.md and NOTES.md, but could hurt someone. I saw each one.
- **Should giving old praise a new date leave a trace?** Asif has five independent yes/yes from 1 December, and a delivery on 5 January leaves the village needing a visit. He dates all five today. It's now "Satisfied", with no earlier round on its card and nothing counted.
- **Should a listener's own word be able to set their complaints aside?** Bina, a listener, has five yes/yes, Chandni five no/no, and Asif, a distributor, 16 yes/yes. Chandni corrects one to say that she handed out aid. "Praise may be politeness" becomes "Satisfied", with nothing taken back. Her own gap of 100 points worse is on the village's page, but not on its card.
- **Should praise to distributors settle a conflict?** With five independent yes/yes and three no/no to Asif, accounts conflict. Ten yes/yes to Asif then make the village "Satisfied".
- **Should complaints be counted if they're dated back before the delivery is recorded?** Bina has five yes/yes and Chandni five no/no, all from today. Chandni dates hers 31 December, and then 5 January's delivery is recorded. "Not satisfied" becomes "Satisfied" with nothing taken back, though the card's earlier round has the five complaints.
- **Should an old date on the form expire, or bring a warning?** Bina types 10 February for one interview from paper, and leaves the page open. On 3 March she presses Start on a visit to another village, and hears five households. All are dated 10 February, and the visit stays at 0 of 5. Likewise, choosing a village on Monday gives Monday's date to an interview that's held on Thursday. Neither village had a delivery, so the form gave no warning.
- **Should a district's spelling be correctable?** With two villages in "dadu", editing one to "Dadu" closes the dialog as if it had worked, and leaves "dadu".
- **Should names that look the same be one village?** میہڑ and ميہڑ, with an Urdu and an Arabic yeh, are both accepted in one district, which would split its interviews.

## 2027-01-09, at ababe6e
A second review, of what the one above left out. I read the code, and used the built server and its page in Chromium. I found two more bugs, both in the page, and a scene shows each of them too. The code hasn't changed since the review above, so its bugs are still open.

These showed nothing wrong:
- **Accounts:** replaced and withdrawn invitations, a disabled person's reset link, restarts with another ADMIN_EMAIL, 80 people joining from one address, and a mail relay that was down for a while.
- **Running it:** an upgrade from a5f8749 with a half-filled form open, going back to that release, a second server on the same data, a data file that was cut short, damaged or missing, and plain HTTP on a local network. I didn't try the Docker image or out/backup.
- **The page:** a session that ends mid-interview, another worker then signing in, a draft from three days before, ten tabs at once, ticks on two pages of Villages, punctuation in districts, other time zones, and screens 320 pixels wide.
- **Size:** one village with 10,000 interviews, 40 workers and 365 deliveries, among 1,000 villages. The slowest query that I timed took 0.22 s, and Findings stayed usable during two saves a second.

### Bugs, worst first
1. **Start is undone if the last household is still being saved, and the next interviews go to another village.**
   - *Input:* Bina has been asked to visit Mehar. On Record, she saves a yes/yes in Warah, as a listener. She then fills in a household in Johi, as a distributor, and presses "Save interview" on a connection that takes three seconds. A second later she presses Start on Mehar, and Village says Mehar. Once the save is through, she ticks yes/yes and saves, for each of five households in Mehar.
   - *Right:* the form stays on Mehar, and asks whether she handed out aid there. Or Start waits for the save, and the form stays on Johi. NOTES.md says "The next household starts with the same village", and "Choosing another village asks that question again".
   - *Seen:* when the reply came, Village changed by itself to Warah, with "No, I only listen" ticked and no message, not even "Saved". Johi's household was saved correctly. All five from Mehar were saved in Warah, which became "Satisfied" with one real interview, and her visit stayed at 0 of 5. It also goes back to Warah if both earlier households were there, and if the signal is lost for 17 seconds. In a scene, use `:late_request(5s)`.
2. **After a reload or Back, only part of a correction comes back, and it looks whole.**
   - *Input:* open a yes/yes interview to correct it, and tick No for Enough and then No for Fair. Reload the page, or follow the link to Interviews and press Back. Press "Save correction".
   - *Right:* no/no is saved. Or else the form starts over, and says that the changes weren't kept, as it does when the village was changed.
   - *Seen:* the form came back as no/yes with no notice, and was saved so, without the complaint about fairness. Of the three questions that take one choice, only the first that she changed comes back. Ticking Fair first gave yes/no. Ticking Enough and then "Yes, I handed out aid" lost the latter, so the interview was still saved as independent. A draft on Record comes back whole.

### For the owner to decide
I saw each of these. None breaks a written rule, but each could mislead or hurt someone.
- **Should a ticked village stay ticked when its finding changes?** Filter Villages by "Independent visit needed", and tick Kakar, Miro and Sono. A worker then saves Miro's fifth independent yes/yes from December. Miro leaves the list and loses its tick, and today's delivery is recorded for the other two, so Miro is "Satisfied" on the old interviews. The only signs are the count of ticks, and that the dialog doesn't name Miro.
- **Should Disable and Call off ask first?** On a phone, I tapped each button twice, 0.6 s apart. "Call off" also called off the next person's visit. "Disable" left Asif enabled, with his visit gone for good. "Withdraw" on an invitation also disabled Asif, whose button had moved under the finger. Taps 0.3 s apart counted once.
- **Should renaming a village that has interviews leave a trace?** A coordinator can swap the names of Johi and Warah, which swaps their interviews and findings, with nothing counted as taken back.
- **Should a village's exact name be offered first?** Typing "Johi" on the form and pressing Enter chooses "Goth Johi, Dadu", though "Johi, Dadu" is on the list.
- **Should 79.6% be shown as 80%?** With 39 of 49 saying yes, the page and the spreadsheet give 80% and "Not satisfied", and the page adds "Fewer than four in five".
- **Should the bars of answers keep to scale on a phone?** At 360 pixels wide, 146 yes, 3 partly and 1 no are drawn with yes as little over half of the bar, to make room for the labels. The counts are right.
