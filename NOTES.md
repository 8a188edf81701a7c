# Notes

## Open questions
Each has the answer that the app gives today. The other numbers have been settled.

- **Question 6. Can a party be dismissed from a case?** Not yet. Once a service list has named a party, they're on every later one.
- **Question 14. Is a chief still restricted once an open case has stopped naming them?** No, since the restriction is for while it names them. They stay shut out of the case, but can appoint clerks again. So a chief who is still the party, and whose account another clerk unlinks, could read through a second account. Restricting them until the case closes would stop that, but would do the same to a chief who was named by mistake.

## Rules that always hold

### Who may see and do what
| Person | Sees | Does |
|-|-|-|
| A visitor, or an account that no case names | No case | Joins, and signs in |
| A party | Their case, and its ordinary filings | Files for themselves, on days when they have no lawyer |
| A lawyer who is acting today | The case, and all of its filings | Files for a party that they represent, for everyone or for lawyers only |
| A lawyer who has left, or hasn't started | Who is in the case, and the ordinary filings that were served on them | Nothing |
| A clerk | Every case that has never named them, with its filings, and each party who is left without a recipient | Records cases, parties, lawyers and dates, and follows up flags. Never files |
| The chief clerk | The same | Also appoints clerks, and sets the court's name and time zone |

- Being a clerk never opens a filing, or allows a change, in a case that has ever named that account as a party or a lawyer, even by mistake. There it sees and does only what it could if it weren't a clerk.

### Reading
- The docket isn't public. A case is seen only by its clerks and the people that it names.
- A clerk reads lawyers-only filings, as an officer of the court, unless the case has ever named them.
- A lawyer who has left keeps only the ordinary filings that were served on them, which include their own.
- A lawyers-only filing never opens to a party, even one who is a lawyer or a clerk by trade.
- A lawyers-only filing never opens to a lawyer who has left or hasn't started, even the one who wrote it.

### Serving
- Every party is on every service list once: through their lawyers, in person, or as a flag for the clerk.
- No list or late service names a party directly on a day when they have a lawyer.
- Nobody is served as a party's lawyer unless they act for that party on that day.
- A lawyers-only filing is never served on a party.
- A filing and its service list stay exactly as issued. What the clerk does later is added below the list, and stays too.
- A flag stays on the clerk's desk until a clerk serves the party or records why not, even if the case is closed. Marking a copy as posted never clears one.
- If a change to a case shows that a party's copy went to the wrong person, that party is flagged afresh.
- Once a clerk says that a party's address was wrong, no copy that went to them there until then counts as service.
- A party whom a list names stays in the case, and every entry on a docket has its document.

### Recording
- Nobody files in someone else's name, for a party that they don't speak for today, or in a closed case.
- Nobody enters over 100 filings in a case in one day. A clerk can't raise the limit.
- Only a clerk changes a case.
- Nobody is both a party and a lawyer in one case.
- A lawyer's terms for one party never overlap.
- Every change to a case is in its history, which is never rewritten.
- Only a clerk changes a name, or puts someone on the roll of lawyers.
- Only the chief clerk appoints clerks.
- A chief whom an open case names never changes who the clerks are, or the court's time zone.
- Only the chief clerk changes the court's settings. Once there's a case, that never turns the court's date back.

## Other rules that a user would notice
- A lawyer's stop date is their first day off the case, so stopping someone "today" shuts them out at once. If they alone were served for a party that day, even hours earlier, the party is flagged.
- One lawyer may act for opposing parties. Conflicts of interest are left to the court.
- A party sees a lawyers-only filing's number, date, filer and service list, but neither its title nor its text.
- A party isn't flagged when a lawyer who was rightly served leaves before opening the copy, even if nobody on that side can then read it.
- A list shows a postal address to everyone who can see that filing's entry. So does a late service, even to a lawyer who had left by then.
- A party with no lawyer is served through their account, or by post if they can't sign in. With neither, they're flagged. Both ways count as "in person".
- A party with no lawyer is always flagged for a lawyers-only filing, and can't enter one.
- An account that's disabled, or whose invitation hasn't been accepted, is never a recipient. If that's true of all of a party's lawyers, the party is flagged.
- The filer's own party is on the list too. The filer gets no mail, and no copy in their inbox, even when they're served late.
- A mail gives the case's title and number, so it's dropped if the case has stopped naming that person by the time it can be sent. It's tried for three days, and only the log says if it never went.
- A filing is refused if its list has changed since the filer saw it. A title has up to 150 characters, and a text up to 10,000.
- A party or a lawyer who joins late can read the earlier filings that their standing allows, but isn't served with them.
- A follow-up shows a clerk's reason to everyone who can see that filing's entry.
- A filing is headed with the names that its case and the court have today. An inbox dates a copy from the first time that it was served on that account.
- A copy goes astray when a clerk backdates a lawyer's dates, strikes their entry, changes a party's account or says that an address was wrong. The party isn't flagged if another of their lawyers was rightly served, or if they've been excused. A copy that was served on the party on their lawyer's first day stands.
- A clerk who changes or removes an address has to choose "They moved" or "The address was wrong" if any copy's latest service on that party is by post to exactly that address, posted or waiting, and not excused. A wrong address flags the party once for each of those copies, even in a closed case, and a move flags nothing. The history says which was chosen. With no such copy nothing is asked, and an answer is ignored.
- If a party gets a lawyer or moves before their copy is posted, the desk offers to serve them that way instead. If they're left with no recipient, it warns against posting. The copy can still be marked as posted, since it may have gone already.
- A lawyer can't leave the roll until all of their terms have ended.
- A party can be removed only if no list names them and they have no lawyer on record. An invitation can't be withdrawn while a case names that account.
- If a case has ever named a clerk, it isn't on their desk, and they can't edit, disable or change the role of an account that it names today. A neutral clerk may name them again. A case that was saved before the app kept track starts from the accounts that it named then.
- A chief whom an open case names can't give or take away the role of clerk or chief, send or withdraw an invitation for one, or disable or enable one. The refusal gives the case's number, and says that another chief has to do it. A lawyer who has left is still named.
- No two cases have the same number, whatever its capitals. Clerks can still correct a closed case.
