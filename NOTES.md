# Notes

A case *names* an account while it has that account as a party, or as a lawyer whatever their dates. A *neutral clerk* is one whom the case has never named.

## Rules that always hold

### Who may see and do what
| Person | Sees | Does |
|-|-|-|
| A visitor, or a member whom no case names | No case | Joins, and signs in |
| A party, even one who is a lawyer by trade | Their case, and its ordinary filings | Files for themselves, for everyone, on days when they have no lawyer |
| A lawyer who is acting today | The case, and all of its filings | Files for a party that they represent, for everyone or for lawyers only |
| A lawyer who has left, or hasn't started | Who is in the case, and the ordinary filings that were served on them, including their own | Nothing |
| A neutral clerk | The case, all of its filings, its history, and its work on the desk | Records the case, its parties, lawyers and dates, and follows up flags. Enters orders, notices and papers, and strikes filings |

- Nobody else sees or changes a case, and nobody reads a filing that this table doesn't give them. So a lawyers-only filing never opens to a party, or to a lawyer who has left or hasn't started, even the one who signed or entered it.
- A struck filing is the exception. Its title and text open only to neutral clerks, though whoever could see its entry still does.
- Only a clerk changes a name, or puts someone on the roll of lawyers.
- Only a chief clerk appoints clerks, demotes or disables another chief, or sets the court's name and time zone. Once there's a case, that never turns the court's date back.

### A clerk whom a case names
- Once a case has named a clerk's account, even by mistake, it sees and does there only what it could if it weren't a clerk, for good. Nor can it edit, disable or change the role of an account that the case names today.
- While an open case names a chief, they can't change the time zone or who the clerks are. That covers giving or taking away the role of clerk or chief, sending or withdrawing an invitation for one, and disabling or enabling one. The refusal gives the case's number, and says that another chief has to do it.
- Only another chief makes a case begin to name a chief, even one who is disabled or only invited, or whom it once named. Anyone else is told so. Any neutral clerk may correct or unlink a chief who is named already.

### The record
- Every change to a case is in its history, which is never rewritten.
- Nobody is both a party and a lawyer in one case, and a lawyer's terms for one party never overlap.
- A party whom a service list names stays in the case.

### Entering filings
- A lawyer or a party files only in their own name, and only in an open case.
- An order, a notice or a paper names the clerk who entered it, and its case has to have parties. An order or a notice belongs to no party, and a closed case takes both. An order names its judge.
- A paper is entered in an open case, and was received today or up to 30 days before. By the record when it's entered, its signer is a lawyer who acted for that party on the day received, or the party if they had no lawyer that day. Only a lawyer's paper is for lawyers only.
- Nobody enters over 100 filings in a case in one day. What a clerk enters counts toward their 100, and not the signer's.
- Every entry on a docket has its document. A filing, all that was entered with it and its service list stay exactly as issued. What a clerk does later is added below the list, and stays too.

### Serving
- Every party is on each new service list once: through their lawyers, in person, or as a flag for the clerk.
- A list follows the record on the day that its filing is entered, whenever that was received, and a late service on the day that it's made. A party who has lawyers that day is served only through them, and nobody else is served as their lawyer.
- A lawyers-only filing is never served on a party, so one with no lawyer is flagged.
- A flag stays on the desk until a clerk serves the party, records why not or strikes the filing, even if the case is closed. Marking a copy as posted never clears one.
- If a change to a case shows that a party's copy went to the wrong person, or to an address that a clerk says was wrong, it no longer counts as service, and the party is flagged afresh. The change is saved with all of its flags or not at all, even if the server stops midway.

### Striking
- Nothing is struck except by an order or a notice that's for everyone, and whose list has every party. It strikes one earlier filing in its own case, of any kind.
- A filing is struck once, and for good, even if the one that struck it is struck later.
- A struck filing keeps its number, list and follow-ups, and gets no more. Its flags and unposted copies leave the desk, and no correction flags it.

### Responding
- A filing responds to one filing at most, which is an earlier one in the same case. A filing's page lists as its responses only filings that respond to it.
- Whoever sees a filing's entry sees the number that it responds to, even if either filing is struck, for lawyers only, or hidden from them. So a party can tell that a motion has been answered, though not how.
- A response opens nothing. Where one filing names another, its title shows only to those who may read that other one, and a response is listed only to those who may see its entry.
- A printed copy may go to a party, whoever prints it. So it never gives the title of a struck filing that it responds to, or of a lawyers-only one unless it's for lawyers only too, and it lists no responses.

### Size
- There's no limit on a case's parties or filings. Everything works with 200 parties and 5,000 filings, on the server's ordinary settings, and there the list of cases and the count of new copies each take under half a second.
- If a list comes in parts, every row can be reached, and its search covers them all.

## Other rules that a user would notice

### Cases and people
- No two cases have the same number, whatever its capitals. Clerks can correct a closed case.
- A lawyer's stop date is their first day off the case. If they alone were served for a party that day, even hours earlier, the party is flagged.
- The chart marks the days on which a party has no lawyer between one who stops and one who starts. It doesn't mark those before the first or after the last.
- A lawyer can't leave the roll until all of their terms have ended.
- A party can't be removed while they have a lawyer on record. An invitation can't be withdrawn while a case names that account.
- A picker offers up to 50 matches. The filing with exactly the number that's typed, or the account with exactly that address, comes before them. "Filing to strike" never offers one that's struck.

### Filings
- A filing is refused if its list has changed since the filer saw it. A title has up to 150 characters, a text up to 10,000, and a judge's name 1 to 100. A paper's signer needn't be able to sign in.
- A filing may respond to one that's struck, or that its filer can't read. An order or a notice may also strike a filing, whether that one or another.
- The docket, the inbox, a filing's page and its printed copy say what it responds to. Where that title is withheld, the line is just "Responds to filing 2". Only the docket's search finds a response by that title, and only if the searcher may read it.
- A filing's page lists its direct responses, oldest first, with the day that each was entered. One that's struck stays there, and is marked.
- A party sees the entry of a lawyers-only or a struck filing: its number, date, kind, filer and service list, and any judge, signer, day received and filing that struck it.
- A party who signs for themselves is shown "without a lawyer". If their account has another name than the party, both are shown.
- A filing is headed with the names that its case and the court have today.

### Copies and mail
- A party with no lawyer is served through their account, or by post if they can't sign in. With neither, they're flagged. Both ways count as "in person" in these rules.
- An account that's disabled, or whose invitation hasn't been accepted, is never a recipient. If that's true of all of a party's lawyers, the party is flagged.
- The filer's own party is on the list too. A lawyer or a party who enters a filing gets no mail, and no copy in their inbox, even when they're served late. Whatever a clerk enters goes to everyone who's served: its signer too, by account or by post, and that clerk if they're later served in the case.
- A party or a lawyer who joins late can read the earlier filings that their standing allows, but isn't served with them.
- An inbox dates a copy from the first time that it was served on that account.
- A mail gives the case's title and number, so it's dropped if the case has stopped naming that person by the time it can be sent.

### Corrections and the desk
- A copy goes astray when a clerk backdates a lawyer's dates, strikes their entry, changes a party's account or says that an address was wrong. The party isn't flagged if another of their lawyers was rightly served, or if they've been excused. A copy that was served on the party on their lawyer's first day stands.
- A clerk who changes or removes an address has to choose "They moved" or "The address was wrong" if any copy's latest service on that party is by post to exactly that address, posted or waiting, and neither excused nor struck. A wrong address flags the party once for each of those copies, and a move flags nothing. The history says which was chosen. With no such copy nothing is asked, and an answer is ignored.
- The desk shows its flags, and its copies to post, 50 at a time, oldest filing first. Its search finds the rows that have each word in the party's name on the list, the filing's title or number, or the case's. Its counts ignore the search.
- If a party gets a lawyer or moves before their copy is posted, the desk offers to serve them that way instead. If they're left with no recipient, it warns against posting. The copy can still be marked as posted, since it may have gone already.
