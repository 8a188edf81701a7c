# Counsel of Record

A court docket that works out who may read each filing, and who must be sent a copy, as lawyers join and leave a case.

- **Clerks** record cases, parties and each lawyer's dates. Their desk lists every flagged copy, every copy to post, and each party who has no recipient or will lose theirs within 30 days.
- **Lawyers, and parties without one,** enter filings, and see the service list before they do. A lawyer can mark a filing for lawyers only.
- **Everyone** sees the filings that they may read today. Whoever is served through their account gets the filing in an inbox, and a link by email.

NOTES.md has the rules, and the questions that the brief leaves open.

## Starting it

    ADMIN_EMAIL=you@example.com ADMIN_PASSWORD=choose-one stet run --watch

Open http://127.0.0.1:8081, and sign in as that chief clerk. Mail is printed instead of sent. It needs Node 22.15 or later.

1. Under **Court**, set the court's name and time zone.
2. Under **People**, invite lawyers and parties, or let them join. Give each lawyer a bar number.
3. Open a case, add its parties, and record their lawyers.

A chief clerk appoints other clerks, and can demote or disable another chief.

## What's proved, and what's only tested

    stet prove --thorough
    stet test --thorough --scripts

| Proved | Only tested |
|-|-|
| Just one function can open a saved filing's title and text. It never opens a lawyers-only filing to a party, or to a lawyer who has left or hasn't started, and opens nothing to a stranger. It opens every filing to acting lawyers, and ordinary ones to parties. | That a filing is saved with its text and the audience that was chosen. That each query passes it the real time, and the court's date for that time. That no reply or mail gives the text away otherwise. Which ordinary filings a former lawyer keeps. |
| Every new service list has a line for each party. A party with acting lawyers is served through just those who can sign in, or else flagged. A lawyers-only filing is never served on a party. A clerk's later service follows the same rules. | Knowing who can sign in, the names on a list, the inbox and the mail. |
| No change alters or removes a filing or its list. Follow-ups are only added, and only by a clerk whom the case doesn't name. | That flags reach the desk, the 30-day warnings, and the flags that a correction to the record raises. |
| A filing is saved under its filer's own account, in an open case, for a party that they speak for that day. | That a filing which is sent twice is entered once, even across a crash. |
| Only a clerk whom a case doesn't name changes it. Each change adds to a history that's never rewritten, and none makes an account both a party and a lawyer in it. | What the history says, that counsel are on the roll, and that a screen which is out of date overwrites nothing. |
| Only clerks change names and the roll. Only a chief changes the court's settings, and once there's a case, that never turns the date back. | Joining, signing in, and giving roles. |

The rules about changes are also checked on every save. Some of them call the same small helpers as the code does, such as whether a case names an account, and those helpers are only tested. The proofs trust Stet's store. Nothing about the page is proved.

The app knows people by their accounts. It can't tell that a lawyer or a clerk is also a party until a clerk links that party to their account.

## Reading the code

- src/model/ has the plain rules. Start with service.stet, which makes a service list.
- src/access.stet says who may see what, and src/state.stet has the saved data and the rules for changing it.
- Most other files in src/ export the calls that the screens in site/src/ make. The .tests files play scenes against the real server and page.

The page uses Stet's look, data table, dialogs, menus, tabs, toasts, combobox and icons. Service lists and the desk are the look's plain lists and not data tables: a service list has to keep the order that it was issued in, and a row on the desk is a few lines of text with buttons. The chart of lawyers' dates is drawn by hand, since there's no part for charts.

## Putting it online
Stet's pages are experimental.

For a hosting service, run `stet release --verify --target x86_64-linux-gnu` and then `stet deploy docker`, which adds a Dockerfile and out/backup. Ship everything in out/, and give it these settings. `stet doc DEPLOY BACKUPS` has the rest.
- HOST=0.0.0.0 serves other machines, and PORT is 8080 by default. HOSTS lists the names that people call it by, separated by commas, such as notes.example.com or a router's nas.lan or nas.fritz.box. The server refuses any other, apart from an address or a local name such as localhost.
- STET_BEHIND_PROXY=https says that a proxy in front of it handles TLS. With no proxy, as on a local network, set it to `none`. Passwords and cookies then travel unencrypted.
- DATA is the folder that it saves in, which has to be on a disk that lasts. After the first start, set DATA_THERE=1, so that it won't start empty if that disk is missing. Back it up with `out/backup --from FOLDER --to NEW_FOLDER`, and never with cp.
- ADMIN_EMAIL and ADMIN_PASSWORD add a chief clerk. Use an address that's yours, since its mail can reset the password. If no chief clerk can sign in, a new address adds another.
- SMTP is the mail relay's HOST:PORT, and SMTP_LOGIN is user:password@HOST if it needs a login. MAIL_FROM is the sender's address, and SITE_URL is where a mail's links lead.
