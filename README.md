# Counsel of Record

This is a court docket. It works out who may read each filing, and who must be sent a copy, as lawyers join and leave a case.

Clerks record the parties and each lawyer's dates. Lawyers, and parties without one, enter filings, and a lawyer can mark one for lawyers only. Clerks enter orders, notices and filings that came on paper. A filing can respond to an earlier one, and an order or a notice can strike one.

Each filing gets a *service list*, which says how every party gets their copy. Whoever is served through their account finds it in an inbox, and is mailed a link. A party who can't be served is *flagged*. The clerks' desk lists the flags, the copies to post, and each party who has no recipient or will lose theirs within 30 days. NOTES.md has the rules.

## Serving a filing

Start an empty server, which needs Node 22.15 or later:

    ADMIN_EMAIL=ada@example.com ADMIN_PASSWORD=choose-one stet run

1. Open http://127.0.0.1:8080, and sign in with that address and password. You're Ada, the chief clerk. The court is on UTC until you set its name and time zone under **Court**.
2. Under **People**, choose **Invite someone** for each of Pat, Lee and Max, at pat@example.com, lee@example.com and max@example.com. From Lee's row and from Max's, choose **Edit name and bar number**, and enter any number. That makes them lawyers.
3. Accept the invitations. The server prints its mail in the terminal instead of sending it. Open each of the three links that it has printed, and set a password.
4. Go back to http://127.0.0.1:8080 as Ada, signing in again if you have to. Choose **Open a case**, with the number 27-CV-1 and the title "Pat v. Cam". Choose **Add a party** for Pat, with her account, for Cam, and for Bo, with the address 1 Quay St. Choose **Add a lawyer** to record Lee for Pat and Max for Cam.
5. Sign out, and sign in as Lee. Open the case, and choose **New filing**. Enter the title "Offer" and any text, and choose **Lawyers only** and **File and serve**. The filing is issued with this service list:

   | Party | Service |
   |-|-|
   | Pat | Through Lee |
   | Cam | Through Max |
   | Bo | No recipient: no lawyer to take a lawyers-only filing |

6. Sign in as Max. The offer is under **Served on you**, and he can read it.
7. Sign in as Ada, and open the case's **Parties and counsel**. From Max's row, choose **Stop, or change dates**, and have him stop on the day that he started.

Max has now left, so only Lee and Ada can read the offer. Max and Pat see "Title withheld". The list still says "Through Max", but a flag for Cam has been added below it, and Ada's **Desk** has both Cam and Bo.

## What's proved, and what's only tested

    stet prove --thorough
    stet test --thorough --scripts

The proofs are about what the server saves and sends. **Nothing is proved about what the page draws or prints.** They know people only by their accounts, so "a party" is the account that's linked to that party now. A "neutral clerk" is one whom the case has never named as a party or a lawyer.

### Proved

**Reading.** A filing's title and text open to just those whom NOTES.md allows. So a lawyers-only filing never opens to a party, or to a lawyer who has left or hasn't started, and a struck one opens only to neutral clerks. The docket lists every filing that its reader may read, and gives a title for just those. A filing's screen gets the saved words and list. If someone may not read a filing, its words make no difference to their docket, inbox or desk, or to any filing's screen.

**Serving.** Every new list has a line for each party. A party with acting lawyers is served through those who can sign in, and is flagged if none can. A lawyers-only filing is never served on a party. Later service follows the same rules. A notice of service is mailed only if its case still names that account.

**Flags.** An open flag or an unposted copy is on a page of every neutral clerk's desk. If a change to a case shows that a copy of an unstruck filing went astray, that same change flags it. A copy that went only to accounts which were neither the party's nor their lawyer's that day always counts as astray, and service that the record calls for never does. A clerk has to say why before giving up an address that copies depend on, and if it was wrong, they're flagged.

**Entering filings.** A filing is saved with the words and the audience that were chosen, and the list that its filer saw. It meets the rules in NOTES.md on who may enter it, who signed it and when, and the daily limit. One that meets those and the limits on length is refused only if its list has changed, or over what it responds to or strikes. A filing and its list never change, and follow-ups are only added, by a neutral clerk.

**Striking and responding.** A filing is struck once, for good, and only by a later order or notice to every party. A filing responds only to an earlier one in its case. Its screen lists only true responses, including all that its reader may read. A printed copy's "Responds to" line is sent no title that's struck, or that's closed to a party who may read that copy. For a lawyers-only title, that's proved only if some party in the case has an account.

**The record.** Only a neutral clerk changes a case, each change adds to a history that's never rewritten, and a case never forgets whom it has named. A listed party stays in the case, nobody is both a party and a lawyer, and a lawyer's terms for one party never overlap. Only clerks change names and the roll, and only a chief changes the court's settings. Only another chief makes a case begin to name a chief, and one whom an open case names can't change the time zone or who the clerks are.

### Checked on every save

The server checks that only a chief appoints clerks, and that no two parties in a case share an id. "Can sign in" is read from a copy in each person's row, which is compared with their account when the row changes, when they save anything, and when a filing in their case is served. None of that is proved. The proved rules in src/state.stet are checked on every save too, and a new release won't start on rows that break its invariants.

### Only tested

The rest is only tested. That includes:
- signing in, and working out the court's date, which decides who has left;
- who sees the entry of a filing that they can't read, and that no other call, mail or log gives its words away;
- that the names and titles in a list are the right ones, what's in each inbox, and who is mailed;
- that a clerk can settle a flag, and the desk's order, counts, search and warnings;
- that filings are numbered with no gap, and that a crash or a repeated call never saves half a change or enters a filing twice;
- that a clerk can't touch the accounts in a case that has named them, and that a filing from an earlier release still opens.

src/whole_court.tests plays random days on the real server and on a separate model, and compares every docket, inbox, mail, list and desk. No test prints in a case where no party has an account.

The proofs trust Stet's store and its accounts, and don't rule out a crash, a slow reply, or one that's refused for its size. They have their own definitions of who is in a case and who may read. But they share with the code the court's date, the days between two dates, the roles' ranks and the count of a day's filings, so they'd miss a mistake in one of those. The rules about lists also call the function that makes one, which has its own claims.

## Known limits

**Service and filings**
- No clerk is told of a refused mail, or of a copy that was never opened. A mail is tried for three days, and only the log says if it never went. A party isn't flagged if their lawyer was rightly served and leaves without opening the copy.
- If an address is respelt as a move, and is later called wrong, the copies at the old spelling aren't flagged.
- A party can't be dismissed from a case, even by an order.
- One lawyer may act for opposing parties, with no warning. Conflicts of interest are left to the court.
- Striking can't be undone. It can't recall a copy that's been read or posted, or stop a mail that's waiting.

**Secrets**
- The app can't stop a filer from quoting a lawyers-only or a struck filing.
- Whoever sees a filing's entry sees the postal addresses and the clerks' reasons on its list and below it, even a lawyer who left before those were added.
- Replies are compressed, so someone who can both file and watch a lawyer's traffic might test guesses at a title by a reply's length.
- The app can't know who is behind an account. A party can read through their former account, if a clerk records it as a lawyer's. They can even act as their case's clerk, and so read, enter and strike filings, through:
  - another account of theirs that was made a clerk beforehand, or after the case closed;
  - an account that they make a clerk, as chief, once their own has been unlinked from the case;
  - their own clerk's account, if it was never linked to the party, or was unlinked before the app began to keep track.

**Clerks with a case of their own**
- A clerk can shut another ordinary clerk out of a case for good, by naming them in it, even by mistake. If a case has named every clerk, its flags are on nobody's desk.
- A sole chief with a case of her own has to appoint a second chief to link her to it. Until then she counts as its clerk.
- Any neutral clerk may reopen a closed case that names a chief. If she's the only chief, she then can't demote or disable any clerk until it's closed again or she's unlinked. The other way out is to restart the server with a new ADMIN_EMAIL and ADMIN_PASSWORD, which adds a chief. That address has to be a neutral person's, and have no account yet.

**Screens**
- A printed copy has the app's bar at its top.
- A search doesn't find labels such as "Lawyers only".
- A form that's left or reloaded after a filing was picked comes back empty, and only quotes what was typed.

**Size**
- An inbox, a docket and a filing's responses each load whole, and each form for a filing loads the docket.
- Each change to a case reads all of its lists, and everyone else's saves wait for it. With 200 parties, a change was refused for its CPU time at 60,000 filings, though everything still loaded. A lawyer who can't be stopped is only shut out by disabling their account.
- With 12 parties, the inbox and the count of new copies were refused for their memory at 250,000 copies, across all of a person's cases. Every screen shows that count, so this shuts them out of the app. The daily limit on filings gives a clerk time to disable an account that's flooding a case.

## How large a case can be

Nothing limits a case's parties or filings, but the server stops a request that takes over 256 MiB or 10 seconds of CPU. These were measured through the built server's calls, on its ordinary settings, with one-line filings that all respond to the first. Nearly every party had a lawyer, and one was served by post.

| | 200 parties, 5,000 filings | 200 parties, 40,000 | 12 parties, 150,000 |
|-|-|-|-|
| The list of cases | 0.03 s | 0.1 s | 0.3 s |
| The count of new copies | 0.05 s | 0.3 s | 1.1 s |
| The docket, the inbox or a filing's page | 0.1 s | 0.7 s | 2.8 s |
| A page of the desk, or a search of it | 0.2 s, with 10,000 rows | 1.3 s, with 200,000 | 1.8 s, with 600,000 |
| A change to the record that flags every filing | 1.5 s | 11 s | 5.4 s |
| The server's memory, with its mail unsent | 0.6 GB | 4.4 GB | 1 GB |

The first size was also tried in a browser, and with every lawyer stopped, which left 990,000 flags. The desk then took half a second, and a change up to 3.4 s. test/large_case.py runs that size in the gate. The case with 12 parties also had 300 former accounts. At 400,000 filings its docket, the list of cases and a desk of 2.4 million rows still loaded, and changes were saved in 11 s. Nothing larger was tried.

## Reading the code

- src/model/ has the plain rules. Start with service.stet, which makes a service list.
- src/access.stet says who may see what, and src/privacy.stet proves that replies keep a filing's secret.
- src/copies.stet says how each party's copy stands, and src/desk.stet lists those that wait for a clerk.
- src/state.stet has the saved data, and names the rules that src/rules.stet and src/invariants.stet spell out.
- Most other files in src/ export the calls that the screens in site/src/ make. The .tests files play scenes against the real server and page.

The page uses Stet's look, data table, pagination, dialogs, menus, tabs, toasts, combobox and icons. Service lists, responses and the desk are the look's plain lists and not data tables: a service list has to keep the order that it was issued in, responses are always oldest first, and a row on the desk is a few lines of text with buttons. The chart of lawyers' dates is drawn by hand, since there's no part for charts.

## Putting it online
Stet's pages are experimental.

For a hosting service, run `stet release --verify --target x86_64-linux-gnu` and then `stet deploy docker`, which adds a Dockerfile and out/backup. Ship everything in out/, and give it these settings. `stet doc DEPLOY BACKUPS` has the rest.
- HOST=0.0.0.0 serves other machines, and PORT is 8080 by default. HOSTS lists the names that people call it by, separated by commas, such as notes.example.com or a router's nas.lan or nas.fritz.box. The server refuses any other, apart from an address or a local name such as localhost.
- STET_BEHIND_PROXY=https says that a proxy in front of it handles TLS. With no proxy, as on a local network, set it to `none`. Passwords and cookies then travel unencrypted.
- DATA is the folder that it saves in, which has to be on a disk that lasts. After the first start, set DATA_THERE=1, so that it won't start empty if that disk is missing. Back it up with `out/backup --from FOLDER --to NEW_FOLDER`, and never with cp.
- ADMIN_EMAIL and ADMIN_PASSWORD add a chief clerk. Use an address that's yours, since its mail can reset the password. Starting with a new address adds another chief, which is the way back in if none can sign in, or if an open case names them all.
- SMTP is the mail relay's HOST:PORT, and SMTP_LOGIN is user:password@HOST if it needs a login. MAIL_FROM is the sender's address, and SITE_URL is where a mail's links lead.

Take a backup before upgrading. Data that an earlier release saved opens with the same lists, flags and follow-ups, but you may not be able to go back. A release that had no orders or paper filings refuses the data once a filing has been entered or followed up. One that had no responses refuses it once a filing responds to another, and one whose desk had no pages, once a correction has flagged a copy.
