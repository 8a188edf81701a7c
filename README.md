# Counsel of Record

A court docket that works out who may read each filing, and who must be sent a copy, as lawyers join and leave a case.

- **Clerks** record cases, parties and each lawyer's dates. From a case's docket they enter the court's orders and notices, and filings received on paper. Their desk lists every flagged copy and every copy to post, in pages with a search, and each party who has no recipient or will lose theirs within 30 days.
- **Lawyers, and parties without one,** enter filings, and see the service list before they do. A lawyer can mark a filing for lawyers only.
- **Everyone** sees the filings that they may read today. Whoever is served through their account gets the filing in an inbox, and a link by email.

NOTES.md has the rules.

## Starting it

    ADMIN_EMAIL=you@example.com ADMIN_PASSWORD=choose-one stet run --watch

Open http://127.0.0.1:8081, and sign in as that chief clerk. Mail is printed instead of sent. It needs Node 22.15 or later.

1. Under **Court**, set the court's name and time zone.
2. Under **People**, invite lawyers and parties, or let them join. Give each lawyer a bar number.
3. Open a case, add its parties, and record their lawyers.

A chief clerk appoints other clerks, and can demote or disable another chief.

## Responding to a filing

Whoever enters a filing can pick one earlier filing that it responds to, by its number or title. The docket, the inbox, its page and its printed copy then say so, and the earlier filing's page lists its responses. That choice can't be changed.

Someone who may not read the earlier filing sees just its number. A printed copy may be posted to a party, so it gives just the number of a struck filing, and of a lawyers-only one unless the copy is for lawyers only too. The list of responses isn't printed.

## Striking a filing

A clerk opens the filing, chooses **Strike this filing**, and enters an order or a notice for everyone. The filing keeps its number and its list, and from then on its title and text open only to the case's clerks.

## What's proved, and what's only tested

    stet prove --thorough
    stet test --thorough --scripts

The proofs are about what the server saves and sends. **Nothing is proved about what the page draws or prints.** They know people only by their accounts, so "a party" is the account that's linked to that party now. A "neutral clerk" is one whom the case has never named.

### Reading

| Proved | Only tested |
|-|-|
| A filing's title and text open to just those whom the table in NOTES.md allows, whatever its kind, and whoever signed or entered it. Only one function in the server can open them. | Who sees a filing's entry when they can't read it. |
| A lawyers-only filing never opens to a party, or to a lawyer who has left or hasn't started. Such a lawyer reads only the ordinary filings that were served on them. | Working out the court's date, which decides who has left. |
| Acting lawyers read every filing that isn't struck. Neutral clerks read them all, and a struck one opens to nobody else. | |
| Being a clerk opens nothing in a case that has ever named that account, and a case never forgets whom it has named. | |
| The docket lists every filing that its reader may read, and gives a title for just those. A filing's screen gets the saved title, text and service list. | That the docket has the right title for each filing. The kinds, names and strikes on the docket, in an inbox and on a filing's screen. |
| If someone may not read a filing, its words make no difference to their docket, inbox or desk, or to any filing's screen. | That no other call, mail or log gives those words away. |

### Serving

| Proved | Only tested |
|-|-|
| Every new service list has a line for each party. A party with acting lawyers is served through those who can sign in, and is flagged if none can. A lawyers-only filing is never served on a party. A clerk's later service follows the same rules. | The names on a list, the reason that a flag gives, what's in each inbox, and who is mailed. |
| A flag is on a page of every neutral clerk's desk until the party is served or excused, or the filing is struck. So is a copy that waits for the post, and only such a copy can be marked as posted. | That a clerk can settle one, and that a settled or struck one leaves the desk. The desk's order, counts and search. Its list of parties who have no recipient, or will lose theirs within 30 days. |
| If a change to a case shows that a copy went astray, it's flagged in that same change, unless its filing is struck. The change saves no list again. A copy that went only to accounts which were neither the party's nor their lawyer's that day always counts as astray. One that was served as the record requires never does. NOTES.md has the cases in between. | That a crash saves the change with all of its flags or not at all. That the desk warns of a change before a copy is posted. |
| A clerk can't change or remove an address that a party's copies depend on without saying why. If it was wrong, each of those copies is flagged, unless its filing is struck. | That it's flagged just once, that a move flags nothing, and that nothing is asked otherwise. |
| A notice of service is mailed only if its case still names that account. | That it goes to that account's address. |

### Entering filings

| Proved | Only tested |
|-|-|
| A filing is saved with the words and the audience that its filer chose, and the list that they saw. | That filings are numbered with no gap, and that one which is sent twice is entered once, even across a crash. |
| A lawyer or a party files under their own account, in an open case, for a party that they speak for that day. | The names that it's signed with. |
| An order, a notice or a paper names the neutral clerk who entered it, and its case has parties. It's saved with the judge, party, signer and day that were given. | The signers that the form offers. |
| A paper's case is open, and it was received that day or up to 30 days before. By the record when it's entered, its signer spoke for the party on the day received. Only a lawyer's paper is for lawyers only. | That its signer gets a copy and a mail, if they're on its list. |
| Nobody enters over 100 filings in a case in a day. What a clerk enters counts toward their own 100. | |
| A filing that meets these rules, and the limits on length, is refused only if its list has changed, it responds to a filing that the case doesn't have, or it asks for a strike that isn't allowed. | What each refusal says. |
| A filing and its list are never changed or removed, and every entry has its title and text. Follow-ups are only added, by a neutral clerk, and dated when they're made. A party whom a list names stays in the case. | That a filing's screen shows its follow-ups, in order. |

### Striking and responding

| Proved | Only tested |
|-|-|
| A filing is struck only by a later order or notice in its case, which says so, is for everyone, and has every party on its list. One that says so always does strike it. A struck filing never changes again, so it's struck once, for good, and gets no more follow-ups. | |
| A filing responds to one filing at most, which its filer chose from those already in its case. That never changes. | The form's choices. |
| The docket and a filing's screen give the number of the filing that it responds to, and a title just when the reader may read that one. | That the title is the right one. The inbox's line, and the docket's search. |
| A filing's screen lists only filings that respond to it, including every one that its reader may read. It gives a title for just those. | Their order, dates and titles, and which are listed to someone who can't read them. |
| The "Responds to" line for a printed copy has no title if the filing that it names is struck, or is closed to a party who may read that copy. **For a lawyers-only title, that's proved only if some party in the case has an account.** | That the line has the right number and title, and that no list of responses is printed. No test prints in a case where no party has an account. |

### The record and the clerks

| Proved | Only tested |
|-|-|
| Only a neutral clerk changes a case, and each change adds to a history that's never rewritten. Nobody is both a party and a lawyer in one case, and a lawyer's terms for one party never overlap. | What the history says, that counsel are on the roll, and that a screen which is out of date overwrites nothing. |
| Only another chief makes a case begin to name an account that has a chief's role. | That a disabled or an invited chief still has that role, that a clerk can correct or unlink one who is named, and what the refusal says. |
| Only clerks change names and the roll. Only a chief changes the court's settings, and once there's a case, that never turns the date back. | Joining and signing in. That a clerk can't touch the accounts in a case that has ever named them. |
| A chief whom an open case names can't change the time zone, or make anyone a clerk or a chief. Nor can they change such a person's role, disable or enable them, or withdraw their invitation. | That such a chief can still do their other work, and what the refusal says. |

### Beyond the proofs

**Checked on every save, and not proved:**
- Only a chief clerk appoints clerks.
- No two parties in a case share an id.
- "Can sign in", above, is read from a copy in each person's row. That copy is compared with the account when the row changes, when its owner saves anything, and whenever a filing in their case is served. The compiler checks that no other call disables, enables, invites or removes an account.

The proved rules in src/state.stet are checked on every save as well. A new release also checks the rows that it finds for listed parties, documents, overlapping terms and party ids, and won't start if one is wrong.

**Where the proofs stop:**
- They don't rule out a crash, a slow reply, or one that's refused for its size. The sizes below are only measured.
- They trust Stet's store and its accounts. Reading a filing that was saved before filings had kinds or responses is only tested.
- The claims have their own definitions of who is in a case and who may read (src/model/plain.stet), which the code can't call. But they share four things with the code, so they'd miss a mistake in one: the court's date, the days between two dates, the roles' ranks and the count of a day's filings. The rules about lists also call the function that makes one, which has its own claims.

src/whole_court.tests also plays random days on the real server and on a separate model, and compares every docket, inbox, mail, list and desk, what responds to what, and what each clerk may change, enter and strike.

## Known limits

**Service and filings**
- No clerk is told of a refused mail, or of a copy that was never opened. A mail is tried for three days, and only the log says if it never went. A party isn't flagged if their lawyer was rightly served and leaves without opening the copy.
- If an address is respelt as a move, and is later called wrong, the copies at the old spelling aren't flagged.
- A party can't be dismissed from a case, even by an order.
- One lawyer may act for opposing parties, with no warning. Conflicts of interest are left to the court.
- Striking can't be undone. It can't recall a copy that's been read or posted, or stop a mail that's waiting.

**Secrets**
- The app can't stop a filer from quoting a lawyers-only or a struck filing.
- Whoever sees a filing's entry sees the postal addresses and the clerks' reasons on its list and below it, even a lawyer who left before those were added.
- Replies are compressed, so someone who can both file and watch a lawyer's traffic might test guesses at a title by a reply's length.
- The app can't know who is behind an account. A party can read through their former account, if a clerk records it as a lawyer's. They can even act as their case's clerk, and so read, enter and strike filings, through:
  - another account of theirs that was made a clerk beforehand, or after the case closed;
  - an account that they make a clerk, as chief, once their own has been unlinked from the case;
  - their own clerk's account, if it was never linked to the party, or was unlinked before the app began to keep track.

**Clerks with a case of their own**
- A clerk can shut another ordinary clerk out of a case for good, by naming them in it, even by mistake. If a case has named every clerk, its flags are on nobody's desk.
- A sole chief with a case of her own has to appoint a second chief to link her to it. Until then she counts as its clerk.
- Any neutral clerk may reopen a closed case that names a chief. If she's the only chief, she then can't demote or disable any clerk until it's closed again or she's unlinked. The other way out is to restart the server with a new ADMIN_EMAIL and ADMIN_PASSWORD, which adds a chief. That address has to be a neutral person's, and have no account yet.

**Screens**
- A printed copy has the app's bar at its top.
- A search doesn't find labels such as "Lawyers only".
- A form that's left or reloaded after a filing was picked comes back empty, and only quotes what was typed.

**Size**
- An inbox, a docket and a filing's responses each load whole, and each form for a filing loads the docket.
- Each change to a case reads all of its lists, and everyone else's saves wait for it. With 200 parties, a change was refused for its CPU time at 60,000 filings, though everything still loaded. A lawyer who can't be stopped is only shut out by disabling their account.
- With 12 parties, the inbox and the count of new copies were refused for their memory at 250,000 copies, across all of a person's cases. Every screen shows that count, so this shuts them out of the app. The daily limit on filings gives a clerk time to disable an account that's flooding a case.

## How large a case can be

Nothing limits a case's parties or filings, but the server stops a request that takes over 256 MiB or 10 seconds of CPU. These were measured through the built server's calls, on its ordinary settings, with one-line filings that all respond to the first. Nearly every party had a lawyer, and one was served by post.

| | 200 parties, 5,000 filings | 200 parties, 40,000 | 12 parties, 150,000 |
|-|-|-|-|
| The list of cases | 0.03 s | 0.1 s | 0.3 s |
| The count of new copies | 0.05 s | 0.3 s | 1.1 s |
| The docket, the inbox or a filing's page | 0.1 s | 0.7 s | 2.8 s |
| A page of the desk, or a search of it | 0.2 s, with 10,000 rows | 1.3 s, with 200,000 | 1.8 s, with 600,000 |
| A change to the record that flags every filing | 1.5 s | 11 s | 5.4 s |
| The server's memory, with its mail unsent | 0.6 GB | 4.4 GB | 1 GB |

The first size was also tried in a browser, and with every lawyer stopped, which left 990,000 flags. The desk then took half a second, and a change up to 3.4 s. test/large_case.py runs that size in the gate. The case with 12 parties also had 300 former accounts. At 400,000 filings its docket, the list of cases and a desk of 2.4 million rows still loaded, and changes were saved in 11 s. Nothing larger was tried.

## Reading the code

- src/model/ has the plain rules. Start with service.stet, which makes a service list.
- src/access.stet says who may see what, and src/state.stet has the saved data and the rules for changing it, which are spelled out in src/rules.stet and src/invariants.stet. src/privacy.stet proves that replies keep a filing's secret.
- src/astray.stet keeps the flags that corrections raise apart from the lists, so that a large case can be corrected.
- Most other files in src/ export the calls that the screens in site/src/ make. The .tests files play scenes against the real server and page.

The page uses Stet's look, data table, pagination, dialogs, menus, tabs, toasts, combobox and icons. Service lists, responses and the desk are the look's plain lists and not data tables: a service list has to keep the order that it was issued in, responses are always oldest first, and a row on the desk is a few lines of text with buttons. The chart of lawyers' dates is drawn by hand, since there's no part for charts.

## Putting it online
Stet's pages are experimental.

For a hosting service, run `stet release --verify --target x86_64-linux-gnu` and then `stet deploy docker`, which adds a Dockerfile and out/backup. Ship everything in out/, and give it these settings. `stet doc DEPLOY BACKUPS` has the rest.
- HOST=0.0.0.0 serves other machines, and PORT is 8080 by default. HOSTS lists the names that people call it by, separated by commas, such as notes.example.com or a router's nas.lan or nas.fritz.box. The server refuses any other, apart from an address or a local name such as localhost.
- STET_BEHIND_PROXY=https says that a proxy in front of it handles TLS. With no proxy, as on a local network, set it to `none`. Passwords and cookies then travel unencrypted.
- DATA is the folder that it saves in, which has to be on a disk that lasts. After the first start, set DATA_THERE=1, so that it won't start empty if that disk is missing. Back it up with `out/backup --from FOLDER --to NEW_FOLDER`, and never with cp.
- ADMIN_EMAIL and ADMIN_PASSWORD add a chief clerk. Use an address that's yours, since its mail can reset the password. Starting with a new address adds another chief, which is the way back in if none can sign in, or if an open case names them all.
- SMTP is the mail relay's HOST:PORT, and SMTP_LOGIN is user:password@HOST if it needs a login. MAIL_FROM is the sender's address, and SITE_URL is where a mail's links lead.

Take a backup before upgrading from a release that had no orders or paper filings. The old data opens as it is, but the old release refuses it once a filing has been entered or followed up. The same goes for a release that had no responses, which refuses the data once a filing responds to another, and for one whose desk had no pages, which refuses it once a correction has flagged a copy.
