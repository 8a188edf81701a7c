# Counsel of Record

A court docket that works out who may read each filing, and who must be sent a copy, as lawyers join and leave a case.

- **Clerks** record cases, parties and each lawyer's dates. From a case's docket they enter the court's orders and notices, and filings received on paper. Their desk lists every flagged copy, every copy to post, and each party who has no recipient or will lose theirs within 30 days.
- **Lawyers, and parties without one,** enter filings, and see the service list before they do. A lawyer can mark a filing for lawyers only.
- **Everyone** sees the filings that they may read today. Whoever is served through their account gets the filing in an inbox, and a link by email.

NOTES.md has the rules, and the questions that are still open.

## Starting it

    ADMIN_EMAIL=you@example.com ADMIN_PASSWORD=choose-one stet run --watch

Open http://127.0.0.1:8081, and sign in as that chief clerk. Mail is printed instead of sent. It needs Node 22.15 or later.

1. Under **Court**, set the court's name and time zone.
2. Under **People**, invite lawyers and parties, or let them join. Give each lawyer a bar number.
3. Open a case, add its parties, and record their lawyers.

A chief clerk appoints other clerks, and can demote or disable another chief.

**A party can't be dismissed from a case,** even by an order. Once a service list has named them, they're on every later one.

## Responding to a filing

Whoever enters a filing can pick one earlier filing that it responds to, by its number or title. The docket, the inbox, its page and its printed copy then say so, and the earlier filing's page lists its responses. That choice can't be changed.

Someone who may not read the earlier filing sees just its number. A printed copy may be posted to a party, so it gives just the number of a struck filing, and of a lawyers-only one unless the copy is for lawyers only too. The list of responses isn't printed. **The app can't stop a filer from quoting such a filing in their own title or text.**

## Striking a filing

A clerk opens the filing, chooses **Strike this filing**, and enters an order or a notice for everyone. The filing keeps its number and its list, and from then on its title and text open only to the case's clerks.

**Striking can't be undone, and can't recall a copy that's been read or posted.**

## When a clerk has a case of their own

An account that a case has ever named, as a party or a lawyer, never again counts as a clerk in that case. That holds even if it was named by mistake, and can't be undone.

While an open case names a chief clerk, another chief has to appoint, demote, disable or enable clerks, and change the time zone. **If the only chief is named,** whoever runs the server restarts it with a new ADMIN_EMAIL and ADMIN_PASSWORD, which adds another. That address has to be a neutral person's, and have no account yet.

The app can't know who is behind an account, so it can't stop a party from acting as the case's clerk, which includes reading, entering and striking filings, through:
- another account of theirs that was made a clerk beforehand, or after the case closed;
- an account that they make a clerk, as chief, after their own has been unlinked from the case, since a chief is restricted only while an open case names them;
- their own clerk's account, if it was never linked to the party, or was unlinked before the app began to keep track.

Nor can it stop them from reading through their former account, if a clerk records it as a lawyer's.

## What's proved, and what's only tested

    stet prove --thorough
    stet test --thorough --scripts

| Proved | Only tested |
|-|-|
| Just one function can open a saved filing's title and text, and it opens exactly what the table in NOTES.md says. A lawyers-only filing never opens to a party, or to a lawyer who has left or hasn't started. Such a lawyer reads only the ordinary filings that were served on them. Acting lawyers read every filing that isn't struck. Clerks whom the case has never named read them all, and a struck one opens to nobody else. All that holds for every kind of filing, whoever signed or entered it. Being a clerk opens none in a case that has ever named that account, and no change makes a case forget one. | Turning a moment into the court's date. Who sees a filing's entry when they can't read it. |
| The docket lists every filing that its reader may read, with its title. A filing's screen shows the saved title, text and list. Rewording a filing makes no difference to that screen's reply, the docket, the inbox or the desk, refusals included, for anyone who may not read it. | That no other call, mail or log gives its words away. That the docket, an inbox and a filing's screen show its kind, its names and any strike. |
| Every new service list has a line for each party. A party with acting lawyers is served through just those who can sign in, or else flagged. A lawyers-only filing is never served on a party. A clerk's later service follows the same rules. | The names on a list, the reason that a flag gives, what's in each inbox, and who is mailed. |
| A flag is on the desk of every clerk whom the case has never named, until the party is served or excused, or the filing is struck. So is a copy that waits for the post, and only such a copy is marked as posted. | That a settled or struck one leaves the desk, that a clerk can settle it, and the 30-day warnings. |
| A change to a case leaves no copy unflagged that the new record shows went astray, unless its filing is struck, and the search for those finds no others. Service that the record calls for never counts as astray. Service through accounts always does if none was the party's own, or that of a lawyer who acted for them that day. NOTES.md says what else counts. | That the desk warns of a change before a copy is posted. |
| Editing a party doesn't change or remove an address that one of their copies depends on unless the clerk says why. If they say that it was wrong, each such copy becomes an open flag. A struck filing's copies don't count. | That it's flagged just once, that a move flags nothing, and that nothing is asked otherwise. |
| No change alters or removes a filing or its list. Follow-ups are only added, dated when they're made, by a clerk whom the case has never named. A party whom a list names stays in the case. | |
| A lawyer's or a party's own filing is saved under their account, in an open case, for a party that they speak for that day, with the words and the audience that they chose and the list that they saw. Nobody enters over 100 in a case in a day, and someone who may file is refused only at that limit, if the list has changed, or if it responds to a filing that the case doesn't have. No entry is saved without its document. | That filings are numbered with no gap, and that one which is sent twice is entered once, even across a crash. The names that it's signed with. |
| An order, a notice or a paper names the clerk who entered it, whom the case has never named, and counts toward that clerk's 100. Its case has parties. It's saved with the words, audience, judge, party, signer and day that were given, and the list that the clerk saw. A paper's case is open, and it was received that day or up to 30 days before. Its signer spoke for the party on that day, by the record when it was entered, and is a lawyer if it's for lawyers only. Short of a changed list, a strike that isn't allowed or a response to a filing that the case doesn't have, nothing else is refused. | That its signer gets a copy and a mail. The signers that the form offers. |
| Nothing is struck except by a new order or notice in its case that's for everyone, says which earlier filing it strikes, and has every party on its list. One that says so always does strike it. A struck filing never changes again, so it's struck once, for good, and gets no more follow-ups. | What each refusal says. |
| A filing responds to one filing at most, which is the one that its filer chose, and was already in its case. That never changes. A filing's screen is sent as its responses only filings that respond to it, including every one that its reader may read. That screen and the docket are sent the number that a filing responds to. They get a title for that filing, or for a response, just when the reader may read it. | The order and the dates of responses, and which are listed to someone who can't read them. That each of those titles is the right one. The inbox's line, the docket's search and the form's choices. |
| The line that's sent for a printed copy never has a struck filing's title, or one that's closed to a party who may read that copy. | That it has the title otherwise, and that the page prints that line and no list of responses. |
| Only a clerk whom a case has never named changes it. Each change adds to a history that's never rewritten. None makes an account both a party and a lawyer in it, or makes a lawyer's terms for one party overlap. | What the history says, that counsel are on the roll, and that a screen which is out of date overwrites nothing. |
| A notice of service is mailed only if its case names that account when the mail is tried. | That it goes to that account's address. |
| Only clerks change names and the roll. Only a chief changes the court's settings, and once there's a case, that never turns the date back. | Joining and signing in. That a clerk can't touch the accounts in a case that has ever named them. |
| A chief whom an open case names doesn't change the time zone, or give anyone the role of clerk or chief. Nor do they change the role of a clerk or a chief, disable or enable one, or withdraw their invitation. | That such a chief can still do their other work, and what the refusal says. |

**Checked on every save, and not proved:**
- Only a chief clerk appoints clerks.
- No two parties in a case share an id.
- "Can sign in", above, is read from a copy in each person's row. That copy is compared with the account when the row changes, when its owner saves anything, and whenever a filing in their case is served. The compiler checks that no other call disables, enables, invites or removes an account.

The proved rules in src/state.stet are checked on every save as well. A new release also checks the rows that it finds for listed parties, documents, overlapping terms and party ids, and won't start if one is wrong.

**Where the proofs stop.** They're about calls that return, so they don't rule out a panic, and they say nothing of how long a reply takes, or whether it fits in memory. "On the desk" means nothing if the case has named every clerk. Replies are compressed, so someone who can both file and watch a lawyer's traffic might test guesses at a title by a reply's length. They trust Stet's store and its accounts. Reading a filing that was saved before filings had kinds or responses is only tested. Nothing about the page is proved. The rules and claims say who is in a case, and who may read, in words of their own (src/model/plain.stet), which the compiler keeps the code from calling. They do share the court's date, the count of days between two dates, the roles' ranks and the index that counts a day's filings with the code. The rules about lists call the function that makes one, which has its own claims.

src/whole_court.tests also plays random days on the real server and on a separate model, and compares every docket, inbox, mail, list and desk, what responds to what, and what each clerk may change, enter and strike.

The desk, an inbox, a docket and a filing's responses each load whole, and each form for a filing loads the docket to pick from. With twelve parties in a case, the desk loaded with 200,000 copies waiting and was refused with 300,000, and the docket and the inbox loaded with 30,000 filings and were refused with 80,000. The server also answered for both, and for a filing's screen, when 30,000 responded to that filing. The desk holds less for a case with many accounts: with 300 former ones, it was refused with 30,000 filings waiting. The daily limit on filings gives a clerk time to disable an account that's heading there.

## Reading the code

- src/model/ has the plain rules. Start with service.stet, which makes a service list.
- src/access.stet says who may see what, and src/state.stet has the saved data and the rules for changing it, which are spelled out in src/rules.stet and src/invariants.stet. src/privacy.stet proves that replies keep a filing's secret.
- Most other files in src/ export the calls that the screens in site/src/ make. The .tests files play scenes against the real server and page.

The page uses Stet's look, data table, dialogs, menus, tabs, toasts, combobox and icons. Service lists, responses and the desk are the look's plain lists and not data tables: a service list has to keep the order that it was issued in, responses are always oldest first, and a row on the desk is a few lines of text with buttons. The chart of lawyers' dates is drawn by hand, since there's no part for charts.

## Putting it online
Stet's pages are experimental.

For a hosting service, run `stet release --verify --target x86_64-linux-gnu` and then `stet deploy docker`, which adds a Dockerfile and out/backup. Ship everything in out/, and give it these settings. `stet doc DEPLOY BACKUPS` has the rest.
- HOST=0.0.0.0 serves other machines, and PORT is 8080 by default. HOSTS lists the names that people call it by, separated by commas, such as notes.example.com or a router's nas.lan or nas.fritz.box. The server refuses any other, apart from an address or a local name such as localhost.
- STET_BEHIND_PROXY=https says that a proxy in front of it handles TLS. With no proxy, as on a local network, set it to `none`. Passwords and cookies then travel unencrypted.
- DATA is the folder that it saves in, which has to be on a disk that lasts. After the first start, set DATA_THERE=1, so that it won't start empty if that disk is missing. Back it up with `out/backup --from FOLDER --to NEW_FOLDER`, and never with cp.
- ADMIN_EMAIL and ADMIN_PASSWORD add a chief clerk. Use an address that's yours, since its mail can reset the password. Starting with a new address adds another chief, which is the way back in if none can sign in, or if an open case names them all.
- SMTP is the mail relay's HOST:PORT, and SMTP_LOGIN is user:password@HOST if it needs a login. MAIL_FROM is the sender's address, and SITE_URL is where a mail's links lead.

Take a backup before upgrading from a release that had no orders or paper filings. The old data opens as it is, but the old release refuses it once a filing has been entered or followed up. The same goes for a release that had no responses, which refuses the data once a filing responds to another.
