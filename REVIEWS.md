# Reviews

## 8 January 2027, at 2c7e52b

### What I tried
I ran the built server, with a local mail relay, through its calls and in Chromium.
- **Responses:** odd titles, the picker on a docket of 150, the search, the links, lawyers-only titles, and a five-page printout.
- **Forms:** a reload, a double click on the desk, and a change to the case or the court's date while one was open.
- **Dates:** a lawyer who is stopped, or reaches their last midnight, with a lawyers-only filing on screen. A paper from either side of that midnight, and the years 0 to 9999.
- **The server:** a stranger, a repeated call, 130 filings from 16 callers at once, a kill and a restart, and a relay that delays or refuses one address.
- **Size:** 90,000 filings in 900 small cases, 6,000 copies on the desk, and a case with 200 parties.

Only the last of those showed a bug.

### Bugs
**1. One case with many parties locks its people out of the whole app, for good.**
- **Input:** a case with 200 parties, nearly all with one lawyer each, and 2,500 ordinary one-line filings, as in a mass claim. Every copy has been posted. Pat is a party and Lee is her lawyer, both here and in a second case that has one filing.
- **Right answer:** everyone sees the filings that they may read (SPEC.md), in both cases. No rule limits the number of parties, and README.md gave 30,000 filings as a size that loads, with twelve.
- **What it did:** all was well at 2,400 filings. At 2,500, `docket/list`, `cases/list` and `inbox/count_new` answered 507. Pat and Lee got only "Something went wrong" on each screen that I opened, including the second case and its filing. The clerk lost the list of all cases, and this docket. Closing the case and restarting didn't help, and no filing can be removed.

**2. In such a case, about 1,000 waiting copies take the desk away from the clerks.**
- **Input:** the same 200 parties, one of whom is served by post, and 1,000 filings whose copies haven't been marked as posted.
- **Right answer:** a desk with 1,000 rows. NOTES.md keeps each flag there until it's settled, and README.md gave 200,000 copies as a size that loads, with twelve parties.
- **What it did:** `follow_ups/waiting` answered with 500 copies waiting, and gave 507 with 1,000 and with 1,500. The edge is near 1,000, since another run loaded with that many. The desk is the only screen on which any case's copies can be served, posted or excused, so the clerks can't work the backlog down.

### For the owner to decide
README.md or NOTES.md allows each of these. I saw each happen, and it could hurt someone.
1. **A party can come to read a lawyers-only filing.** A clerk unlinked Pat's account, gave it a bar number and recorded it as her own lawyer, with no warning. And once their case had closed, a chief who was a party made a second account a clerk. Both then read one.
2. **A copy at a wrong address can stay served.** One was posted to "1 Quay St". Respelling that as "1 Quay Street" needs an answer, and "They moved" is the nearer. Calling the new spelling wrong then flagged nothing, and the history didn't say that it was wrong.
3. **A lawyer may never hear of a filing, and no clerk is told.** The relay refused Lee's address, and the desk showed nothing. Nor did it flag the copies served on Lee when his account was disabled before he had opened them.
4. **A copy can be marked as posted to a party who now has a lawyer.** It leaves the desk, and nothing reaches that lawyer's inbox.
5. **A response gives something away.** Pat could see that a lawyers-only notice responds to filing 1 (question 15). An ordinary filing whose title quotes a lawyers-only one is accepted with no warning.

### Smaller things
- On a docket of 159, typing "1" in **Filing to strike** offers filings 159 to 110, and not filing 1, with no sign that the list is cut short. "1." finds it, and so does **Strike this filing**.
- A printed copy is headed by the app's bar, with the name of whoever printed it and the sign-out icon.

## 8 January 2027, a second look, at b0e004e

### What I tried
I ran the built server through its calls and in Chromium, where the review above hadn't looked.
- **Old data:** a case saved by each of three earlier releases (daf56d9, 8917640 and a45937a), as six people see it before and after the upgrade. Then responding to and striking its filings, a restart, and going back.
- **Accounts:** inviting again, disabling an invitee, acting on a higher rank, two chiefs demoting each other at once, and an ADMIN_EMAIL that's taken. On a shared browser, signing out and pressing Back, and signing in as a party over a lawyer's ended session.
- **Forms:** the party and lawyer dialogs, half-typed dates, a picker that's typed in but not picked, leaving a form and coming back, and another clerk's change or strike while one is open. Also a phone's width, and printing in dark mode.
- **Settings and mail:** odd time zones and case numbers, line breaks in a case's title, and mail that waits through a start with no relay.
- **Size:** 72,000 cases with no filings, and changes to the record of a long case with 12, 60 or 200 parties.

Only the changes to a case with 200 parties showed a new bug.

### Bugs
**1. The record of a large case can't be corrected, so the wrong people go on reading it.** This starts at about the size of bug 1 above, but here it's saving that fails. I made the calls directly, since that bug already takes the case's screen away.
- **Input:** 200 parties, all but two with one lawyer each. Pat is linked to a stranger's account by mistake, Bo is served by post at a wrong address, and Max acts for a third party. At 2,400 one-line notices, a clerk links Pat's real account, or just unlinks the stranger's, and says that Bo's address was wrong. At 5,000, the clerk stops Max.
- **Right answer:** each change is saved. The stranger loses the case, Pat's and Bo's copies are flagged (NOTES.md), and no lawyers-only filing opens to Max once he has left (SPEC.md). README.md warns that a large case may not load, but not that it can't be changed.
- **What it did:** the corrections worked at 2,300 filings. From 2,400, `parties/update` answered 413, "nothing was saved, so ask for less at once", though there's no smaller change to ask for. The stranger could still open a filing by its number, and Pat couldn't. Stopping Max worked at 4,000, and at 5,000 that and closing the case answered 413 too. He was then served with a new lawyers-only filing, and read it. A clerk could still disable his account, but that shuts him out of all his cases.

Bug 2 above needs no great number of parties. With twelve, one of them served by post, the desk loaded with 10,000 copies waiting and answered 507 with 20,000. README.md gives 200,000 as a size that loads.

### For the owner to decide
README.md or NOTES.md allows each of these, and the list above doesn't have them. I saw each happen.
1. **An ordinary clerk can stop the chief from removing them.** Rog opened a made-up case, and named the only chief and the other clerk as its parties. The chief then couldn't disable or demote Rog, invite another chief or close that case, and Rog went on reading lawyers-only filings. It took a restart with a new ADMIN_EMAIL to disable him.
2. **A clerk can shut the others out of a real case for good.** Rog added the same two as parties, and removed them at once. That case's waiting copies left their desks with no notice, and the chief could no longer read the history that says who did it.
3. **A reply's length gives away a lawyers-only title.** One read "Offer of 48213 to settle", and a party filed guesses at it. The right figure added 36 to 38 bytes to a lawyer's compressed docket, and each of three wrong ones added 41 to 43, in five tries each. The party would have to be able to watch that lawyer's traffic.
4. **A lawyer who has left can learn a party's new address.** After Lee had stopped, a clerk recorded Bo's address and served an old filing there. Lee saw the address on that filing, though the list of parties hides it from him.
5. **One lawyer on both sides means that nobody hears of a filing.** Lee was recorded for Pat and for Cam with no warning, and filed for Pat. Cam counted as served through Lee, and there was no mail, no copy for Cam and no flag.
6. **A party who is a clerk can read their own case after an upgrade.** Their account had been unlinked under daf56d9, before the app kept track. It then opened a lawyers-only filing.

### Smaller things
- Searching the list of cases for "Open", or a docket for "Struck" or "Lawyers only", finds nothing, though rows show those words.
- Someone who has picked a filing to respond to, and then leaves the form and comes back, finds it empty. Their title and text are only quoted in a notice.
