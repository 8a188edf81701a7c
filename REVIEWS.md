# Reviews

## 8 January 2027, at 2c7e52b

### What I tried
I ran the built server, with a local mail relay, through its calls and in Chromium.
- **Responses:** odd titles, the picker on a docket of 150, the search, the links, lawyers-only titles, and a five-page printout.
- **Forms:** a reload, a double click on the desk, and a change to the case or the court's date while one was open.
- **Dates:** a lawyer who is stopped, or reaches their last midnight, with a lawyers-only filing on screen. A paper from either side of that midnight, and the years 0 to 9999.
- **The server:** a stranger, a repeated call, 130 filings from 16 callers at once, a kill and a restart, and a relay that delays or refuses one address.
- **Size:** 90,000 filings in 900 small cases, 6,000 copies on the desk, and a case with 200 parties.

Only the last of those showed a bug.

### Bugs
**1. One case with many parties locks its people out of the whole app, for good.**
- **Input:** a case with 200 parties, nearly all with one lawyer each, and 2,500 ordinary one-line filings, as in a mass claim. Every copy has been posted. Pat is a party and Lee is her lawyer, both here and in a second case that has one filing.
- **Right answer:** everyone sees the filings that they may read (SPEC.md), in both cases. No rule limits the number of parties, and README.md gave 30,000 filings as a size that loads, with twelve.
- **What it did:** all was well at 2,400 filings. At 2,500, `docket/list`, `cases/list` and `inbox/count_new` answered 507. Pat and Lee got only "Something went wrong" on each screen that I opened, including the second case and its filing. The clerk lost the list of all cases, and this docket. Closing the case and restarting didn't help, and no filing can be removed.

**2. In such a case, about 1,000 waiting copies take the desk away from the clerks.**
- **Input:** the same 200 parties, one of whom is served by post, and 1,000 filings whose copies haven't been marked as posted.
- **Right answer:** a desk with 1,000 rows. NOTES.md keeps each flag there until it's settled, and README.md gave 200,000 copies as a size that loads, with twelve parties.
- **What it did:** `follow_ups/waiting` answered with 500 copies waiting, and gave 507 with 1,000 and with 1,500. The edge is near 1,000, since another run loaded with that many. The desk is the only screen on which any case's copies can be served, posted or excused, so the clerks can't work the backlog down.

### For the owner to decide
README.md or NOTES.md allows each of these. I saw each happen, and it could hurt someone.
1. **A party can come to read a lawyers-only filing.** A clerk unlinked Pat's account, gave it a bar number and recorded it as her own lawyer, with no warning. And once their case had closed, a chief who was a party made a second account a clerk. Both then read one.
2. **A copy at a wrong address can stay served.** One was posted to "1 Quay St". Respelling that as "1 Quay Street" needs an answer, and "They moved" is the nearer. Calling the new spelling wrong then flagged nothing, and the history didn't say that it was wrong.
3. **A lawyer may never hear of a filing, and no clerk is told.** The relay refused Lee's address, and the desk showed nothing. Nor did it flag the copies served on Lee when his account was disabled before he had opened them.
4. **A copy can be marked as posted to a party who now has a lawyer.** It leaves the desk, and nothing reaches that lawyer's inbox.
5. **A response gives something away.** Pat could see that a lawyers-only notice responds to filing 1 (question 15). An ordinary filing whose title quotes a lawyers-only one is accepted with no warning.

### Smaller things
- On a docket of 159, typing "1" in **Filing to strike** offers filings 159 to 110, and not filing 1, with no sign that the list is cut short. "1." finds it, and so does **Strike this filing**.
- A printed copy is headed by the app's bar, with the name of whoever printed it and the sign-out icon.
