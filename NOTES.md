# Notes

## Rules that always hold

### Who may see and do what
| Person | Sees | Does |
|-|-|-|
| A visitor, or an account that no case names | No case | Joins, and signs in |
| A party | Their case, and its ordinary filings | Files for themselves, on days when they have no lawyer |
| A lawyer who is acting today | The case, and all of its filings | Files for a party that they represent, for everyone or for lawyers only |
| A lawyer who has left, or hasn't started | Who is in the case, and the ordinary filings that were served on them | Nothing |
| A clerk | Every case that has never named them, with its filings, and each party who is left without a recipient | Records cases, parties, lawyers and dates, and follows up flags. Enters orders, notices and filings received on paper, and strikes a filing by an order or a notice |
| The chief clerk | The same | Also appoints clerks, and sets the court's name and time zone |

- Being a clerk never opens a filing, or allows a change, in a case that has ever named that account as a party or a lawyer, even by mistake. There it sees and does only what it could if it weren't a clerk.
- A struck filing's title and text open only to the case's clerks, and not even to its filer. Whoever could see its entry still does.

### Reading
- The docket isn't public. A case is seen only by its clerks and the people that it names.
- A clerk reads lawyers-only filings, as an officer of the court, unless the case has ever named them.
- A lawyer who has left keeps only the ordinary filings that were served on them, which include any that they entered themselves.
- Signing or entering a filing gives no right to read it.
- A lawyers-only filing never opens to a party, even one who is a lawyer or a clerk by trade.
- A lawyers-only filing never opens to a lawyer who has left or hasn't started, even the one who wrote it.

### Serving
These hold for every kind of filing.
- Every party is on every service list once: through their lawyers, in person, or as a flag for the clerk.
- No list or late service names a party directly on a day when they have a lawyer.
- Nobody is served as a party's lawyer unless they act for that party on that day.
- A lawyers-only filing is never served on a party.
- A filing and its service list stay exactly as issued. What the clerk does later is added below the list, and stays too.
- A flag stays on the clerk's desk until a clerk serves the party, records why not or strikes the filing, even if the case is closed. Marking a copy as posted never clears one.
- If a change to a case shows that a party's copy went to the wrong person, that party is flagged afresh, unless the filing is struck.
- A change to a case is saved together with every flag that it raises, or not at all, even if the server stops midway.
- Once a clerk says that a party's address was wrong, no copy that went to them there until then counts as service.
- No party is dismissed, even by an order. Once a service list has named a party, they're on every later one.
- A party whom a list names stays in the case, and every entry on a docket has its document.

### Recording
- No lawyer or party files in someone else's name, for a party that they don't speak for today, or in a closed case.
- Only a clerk whom the case has never named enters an order, a notice or a paper filing, and it names that clerk.
- An order or a notice belongs to no party, and an order names its judge. A closed case takes both, and a case with no parties takes neither.
- A paper filing is entered in an open case, and was received today or up to 30 days before. By the record when it's entered, its signer is a lawyer who acted for that party on the day received, or the party if they had no lawyer that day. Only a lawyer's paper is for lawyers only.
- A list follows the record on the day that its filing is entered, whenever that was received.
- Nobody enters over 100 filings in a case in one day. What a clerk enters counts toward their 100, and not the signer's. A clerk can't raise the limit.
- Only a clerk changes a case.
- Nobody is both a party and a lawyer in one case.
- A lawyer's terms for one party never overlap.
- Every change to a case is in its history, which is never rewritten.
- Only a clerk changes a name, or puts someone on the roll of lawyers.
- Only the chief clerk appoints clerks.
- Only another chief makes a case name a chief's account that it doesn't name already, as a party or a lawyer. That covers a chief who is disabled or only invited, and one whom the case once named. Anyone else is told that another chief clerk has to do it.
- A chief whom an open case names never changes who the clerks are, or the court's time zone. That lasts only while the case names them, though they stay shut out of it for good.
- Only the chief clerk changes the court's settings. Once there's a case, that never turns the court's date back.

### Striking
- Nothing is struck except by an order or a notice that's for everyone, and whose list has every party. It strikes one earlier filing in its own case, of any kind.
- A filing is struck once, and for good, even if the one that struck it is struck later.
- A struck filing keeps its number, list and follow-ups, and gets no more. Its flags and unposted copies leave the desk, it can't be served, marked as posted or excused, and no correction flags it.

### Responding
- A filing responds to one filing at most, which is an earlier one in the same case. That choice never changes once it's entered.
- A filing's page lists as its responses only filings that respond to it.
- Whoever sees a filing's entry sees which filing it responds to, even if it's struck or for lawyers only. So a party can tell that a motion has been answered or ruled on, though not how.
- A response opens nothing. Where one filing names another, its title shows only to those who may read that other one, and a response is listed only to those who may see its entry.
- A printed copy may go to a party, whoever prints it. So it never gives the title of a struck filing that it responds to, or of a lawyers-only one unless it's for lawyers only too, and it lists no responses.

### Size
- There's no limit on a case's parties or filings. Everything works with 200 parties and 5,000 filings, on the server's ordinary settings, and there the list of cases and the count of new copies each take under half a second.
- If a list comes in parts, every row can be reached, and its search covers them all.
- Data that an earlier release saved opens with the same lists, flags and follow-ups.

## Other rules that a user would notice
- Any filing may respond to any earlier one, even one that's struck, or that its filer can't read. An order or a notice may also strike a filing, whether that one or another.
- A picker offers up to 50 matches. The filing with exactly the number that's typed, or the account with exactly that address, comes before them. "Filing to strike" never offers one that's struck.
- Where a title is withheld, the line is just "Responds to filing 2". A lawyer who has left sees that number even if they can't see that filing's entry.
- A filing's page lists its direct responses, oldest first, with the day that each was entered. One that's struck stays there, and is marked.
- Searching the docket for a title also finds the responses to that filing, if the searcher may read it. An inbox's search doesn't.
- A lawyer's stop date is their first day off the case, so stopping someone "today" shuts them out at once. If they alone were served for a party that day, even hours earlier, the party is flagged.
- The chart marks the days on which a party has no lawyer between one who stops and one who starts. It doesn't mark those before the first or after the last.
- One lawyer may act for opposing parties. Conflicts of interest are left to the court.
- A party sees a lawyers-only filing's number, date, kind, filer and service list, and any judge, signer, day received and filing that it responds to, but neither its title nor its text. The same goes for a struck filing, which says what struck it.
- A filing's kind, the clerk who entered it, and its judge, signer, party and day received stay as they were entered. A judge's name has 1 to 100 characters. A paper's signer needn't be able to sign in.
- A party who signs for themselves is shown "without a lawyer". If their account has another name than the party, both are shown.
- A party isn't flagged when a lawyer who was rightly served leaves before opening the copy, even if nobody on that side can then read it.
- A list shows a postal address to everyone who can see that filing's entry. So does a late service, even to a lawyer who had left by then.
- A party with no lawyer is served through their account, or by post if they can't sign in. With neither, they're flagged. Both ways count as "in person" in these rules.
- A party with no lawyer is always flagged for a lawyers-only filing, and can't enter one.
- An account that's disabled, or whose invitation hasn't been accepted, is never a recipient. If that's true of all of a party's lawyers, the party is flagged.
- The filer's own party is on the list too. A lawyer or a party who enters a filing gets no mail, and no copy in their inbox, even when they're served late. Whatever a clerk enters goes to everyone who's served: its signer too, by account or by post, and that clerk if they're later served in the case.
- A mail gives the case's title and number, so it's dropped if the case has stopped naming that person by the time it can be sent. It's tried for three days, and only the log says if it never went. Striking a filing doesn't stop a mail that's waiting.
- A filing is refused if its list has changed since the filer saw it. A title has up to 150 characters, and a text up to 10,000.
- A party or a lawyer who joins late can read the earlier filings that their standing allows, but isn't served with them.
- A follow-up shows a clerk's reason to everyone who can see that filing's entry.
- A filing is headed with the names that its case and the court have today. An inbox dates a copy from the first time that it was served on that account.
- A copy goes astray when a clerk backdates a lawyer's dates, strikes their entry, changes a party's account or says that an address was wrong. The party isn't flagged if another of their lawyers was rightly served, or if they've been excused. A copy that was served on the party on their lawyer's first day stands.
- A clerk who changes or removes an address has to choose "They moved" or "The address was wrong" if any copy's latest service on that party is by post to exactly that address, posted or waiting, and neither excused nor struck. A wrong address flags the party once for each of those copies, even in a closed case, and a move flags nothing. The history says which was chosen. With no such copy nothing is asked, and an answer is ignored.
- The desk shows its flags, and its copies to post, 50 at a time, oldest filing first. Its search covers every page of both, and finds the rows that have each word in the party's name, the filing's title or number, or the case's. Its counts ignore the search.
- If a party gets a lawyer or moves before their copy is posted, the desk offers to serve them that way instead. If they're left with no recipient, it warns against posting. The copy can still be marked as posted, since it may have gone already.
- A lawyer can't leave the roll until all of their terms have ended.
- A party can be removed only if no list names them and they have no lawyer on record. An invitation can't be withdrawn while a case names that account.
- If a case has ever named a clerk, it isn't on their desk, and they can't edit, disable or change the role of an account that it names today. Any neutral clerk may name an ordinary clerk, even again, and may correct or unlink a chief who is already named. A case that was saved before the app kept track starts from the accounts that it named then.
- A chief whom an open case names can't give or take away the role of clerk or chief, send or withdraw an invitation for one, or disable or enable one. The refusal gives the case's number, and says that another chief has to do it. A lawyer who has left is still named.
- No two cases have the same number, whatever its capitals. Clerks can still correct a closed case.
