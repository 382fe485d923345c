# Authority to Settle

A creditors' committee states in advance what settlements it would accept, so a case accountant can tell at once whether an offer has enough support.

The accountant opens a case, appoints its committee by email, and enters the debts. For each debt, each member states the sums that they would accept, and by when. As the accountant types in an offer, the page shows whom it satisfies, by how much it misses the others, and whether that's a majority. An acceptance keeps the instructions as they stood, in a record that can be printed. NOTES.md has the rules, and the questions that the brief left open.

## Starting it

    stet run --watch    # serves it at http://127.0.0.1:8081, and needs Node 22.15 or later
    stet prove          # proves the claims
    stet test           # runs the tests, some of them in Chromium

It needs no settings. Create an account with the code that's printed in place of an email, and open a case. To play a member too, appoint another address, and join with that in a private window.

## What's proved
These hold for every mutation, including any that's added later. They take the word of Stet's store and sign-in.
- A debt is only settled by an offer that satisfies more than half of all the seats, under the instructions standing at that moment. That offer was entered, hasn't been withdrawn, and has no date before today. Working out today's date in the case's time zone is only tested.
- Only the member who holds a seat changes its instructions.
- Only the accountant makes a seat, and only the owner of the invited address takes it. It never passes to anyone else, or to the accountant.
- Only the accountant changes a debt, or enters or withdraws an offer. An offer is never edited.
- A debtor and an amount don't change once anyone has given instructions on them, and a debt that's settled or closed doesn't change at all.
- Each change to a case's seats, debts, instructions or offers adds to its history, which is never edited. What the entry says is only tested.

These are proved of the functions that decide.
- An offer satisfies a member exactly when the installments due by one of their deadlines add up to that deadline's sum. A sum that has expired never supports an offer that can still be accepted.
- The check on an acceptance passes every offer that's live and has a majority. That the settlement is then saved is only tested.
- An offer that meets one of the sums under "What a majority would accept" has a majority. That those are the lowest single payments that would do is only tested.
- A case's debts, instructions, offers and history can only be opened for its accountant, or for someone who holds one of its seats.

## What's only tested
- That no route shows an outsider anything else about a case, such as its committee, and that nobody gets two seats.
- That what's saved is what was typed, through old screens, races, lost replies and crashes.
- All that the page shows, including the totals and the chart. Also the email, and accounts.

## Finding your way
- share/support.stet counts an offer's support, for both the server and the page.
- src/ is the server. Start with rows.stet and state.stet for what's saved, rules.stet for how it may change, and access.stet for who may see it. The .tests files there play scenes with several people.
- site/ is the page, which starts in site/src/app.stet. It uses Stet's look, data tables, dialogs, menus, tabs, toasts, tooltips and combobox. The history and the members' instructions are plain lists and not data tables, since they're sentences in a fixed order. A case's sections are links and not tabs, since each has an address. Stet has no part for charts, so that one is drawn by hand.

Anyone can join, with a code that's mailed to their address. The site's staff and admins manage accounts at /people, and see no cases. Admins give roles, and can demote or disable each other.

## Putting it online
Stet's pages are experimental. If the saved types have changed, run `stet accept` before a release.

For a hosting service, run `stet release --verify --target x86_64-linux-gnu` and then `stet deploy docker`, which adds a Dockerfile and out/backup. Ship everything in out/, and give it these settings. `stet doc DEPLOY BACKUPS` has the rest.
- HOST=0.0.0.0 serves other machines, and PORT is 8080 by default. HOSTS lists the names that people call it by, separated by commas, such as notes.example.com or a router's nas.lan or nas.fritz.box. The server refuses any other, apart from an address or a local name such as localhost.
- STET_BEHIND_PROXY=https says that a proxy in front of it handles TLS. With no proxy, as on a local network, set it to `none`. Passwords and cookies then travel unencrypted.
- DATA is the folder that it saves in, which has to be on a disk that lasts. After the first start, set DATA_THERE=1, so that it won't start empty if that disk is missing. Back it up with `out/backup --from FOLDER --to NEW_FOLDER`, and never with cp.
- ADMIN_EMAIL and ADMIN_PASSWORD add an admin. Use an address that's yours, since its mail can reset the password. If no admin can sign in, a new address adds another.
- SMTP is the mail relay's HOST:PORT, and SMTP_LOGIN is user:password@HOST if it needs a login. MAIL_FROM is the sender's address, and SITE_URL is where a mail's links lead. A built server starts without these, but nobody can join until it can send mail. To try one out, set SMTP=log, which prints each mail.
