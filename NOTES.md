# Notes

## Open questions
The brief leaves these open. Each has the answer that the app gives today.

1. **May a clerk read a lawyers-only filing?** Yes, as an officer of the court, unless the case names them as a party or a lawyer.
2. **What does a lawyer keep after leaving?** Only the ordinary filings that were served on them, which include their own.
3. **Is a lawyer still acting on the day that they stop?** No. The stop date is their first day off the case, so stopping someone "today" shuts them out at once.
4. **May a party know that a lawyers-only filing exists?** Yes. They see its number, date, filer and service list, but neither its title nor its text.
5. **Is the docket public?** No. A case is seen only by clerks and the people that it names.
6. **Can a party be dismissed from a case?** Not yet. Once a service list has named a party, they're on every later one.

## Rules that always hold

### Who may see and do what
| Person | Sees | Does |
|-|-|-|
| A visitor, or an account that no case names | No case | Joins, and signs in |
| A party | Their case, and its ordinary filings | Files for themselves, on days when they have no lawyer |
| A lawyer who is acting today | The case, and all of its filings | Files for a party that they represent, for everyone or for lawyers only |
| A lawyer who has left, or hasn't started | Who is in the case, and the ordinary filings that were served on them | Nothing |
| A clerk | Every case and filing, and each party who is left without a recipient | Records cases, parties, lawyers and dates, and follows up flags. Never files |
| The chief clerk | The same | Also appoints clerks, and sets the court's name and time zone |

### Reading
- A lawyers-only filing never opens to a party, even one who is a lawyer or a clerk by trade.
- A lawyers-only filing never opens to a lawyer who has left or hasn't started, even the one who wrote it.

### Serving
- Every party is on every service list once: through their lawyers, in person, or as a flag for the clerk.
- A party who has a lawyer is never served directly.
- Nobody is served as a party's lawyer unless they act for that party on that day.
- A lawyers-only filing is never served on a party.
- A filing and its service list stay exactly as issued. What the clerk does later is added below the list, and stays too.
- A flag stays on the clerk's desk until a clerk serves the party or records why not.

### Recording
- Nobody files in someone else's name, for a party that they don't speak for today, or in a closed case.
- Only a clerk changes a case, and never one that names them.
- Nobody is both a party and a lawyer in one case.
- Every change to a case is in its history, which is never rewritten.
- Only a clerk changes a name, or puts someone on the roll of lawyers.
- Only the chief clerk changes the court's settings. Once there's a case, that never turns the court's date back.
