# Authority to Settle

This web app is for an accountant who is collecting the debts owed to a failed company, and for the committee of creditors that oversees them. Each member says in advance what they would accept, such as £600 within a month. When a debtor makes an offer, the accountant sees at once whom it satisfies, and can accept it if that's more than half of the committee.

Members can also give general instructions, in *lines* such as "For debts of up to £5,000, at least 70% within 3 months". Those cover a debt once it has waited 7 days. The accountant can paste up to 500 debts from a spreadsheet. To change the committee, or to write off a debt that it has given instructions on, the accountant makes a *proposal* that the members answer. NOTES.md has all the rules.

## Settle a first debt
You need Stet, and Node 22.15 or later. Start the server from this folder:

    stet run --watch

It needs no settings, and it prints each email in the terminal instead of sending it.

1. Open http://127.0.0.1:8081 and click **Create an account**. Join as Ann, with ann@example.com and the password `mills-in-winter`. Type in the code that's printed in the terminal, and click **Join** again.
2. Click **Open a case**, name the company Harlow Mills, leave the currency as pounds, and click **Open the case**. Ann is now its accountant.
3. **Appoint** three creditors: Bank at bo@example.com, Dyers at cy@example.com, and Haulage at di@example.com.
4. Go to **Debts**, click **Enter a debt**, and enter Kestrel's debt of 1,000.
5. In a private window, join as Bo, with bo@example.com. Click **Take your seat**, **Kestrel** and **Give your instructions**. Ask for at least 600, choose **Within** and **1 month**, and save.
6. Sign out there, and do the same as Cy, with cy@example.com, asking for 750 within **1 year**. Haulage's seat stays empty.
7. Back in Ann's window, click **Enter an offer**. Type 600 with tomorrow's date. Click **Add one**, and type 200 with a date six months away. The page says "2 of 3 satisfied. A majority is 2."
8. Click **Save the offer**, **Record acceptance** and **Accept the offer**. The debt now says "Settled for £800 in 2 installments", above a record of everyone's instructions that can be printed.

## What is proved
A proof covers every input, where a test covers only those that it tries. `stet prove` checks the proofs, and `stet test` runs the tests. The proofs take the word of Stet's store and sign-in, and working out today's date in a case's time zone is only tested.

**No change can break these rules,** even one that's added later, and each is also checked whenever something is saved.
- A debt is only settled by an offer that satisfies more than half of all the seats, under the instructions standing at that moment. That offer hasn't been withdrawn, and has no date before today. The record has every seat, with the sums that counted.
- A member whose account is disabled counts in the whole, and never in favor.
- Only a member changes their own instructions, lines and answers. Only the accountant changes debts, offers and proposals, and makes seats.
- Only the owner of the invited address takes a seat, and it never passes on. The accountant has none, nobody has two, and a committee has at most 25.
- A seated member's line covers a debt just when that is open, is within the line's limit and has waited 7 days since its debtor or amount last changed, and the member has no instructions of their own there. It never counts for a smaller sum or a later date than it says.
- A debt's debtor and amount are *fixed* once anyone has given instructions on it, and while a line covers it. Its debtor doesn't change while an offer stands, and a settled or closed debt doesn't change at all.
- While anyone is seated, appointing a member, removing one or closing a fixed debt takes a proposal for just that change, to which more than half of the seated members agree.
- Offers, proposals and the history are never edited, nor is a case's accountant, currency or time zone. Instructions and offers can't be backdated, and no case's rows are saved as another's.
- Each change to a case has exactly one entry in its history, with the right author, time and figures, and each entry tells of a real change.

**These are proved of the functions that decide.** That the server and the page give those the right input, and show just their answer, is only tested.
- An offer satisfies a member exactly when the installments due by one of their deadlines add up to that deadline's sum. The members' sums that a debt lists are those that it counts, apart from a disabled member's.
- The check on an acceptance passes every offer that has a majority, unless it's withdrawn, one of its dates has passed, or the supporters that the accountant was shown are no longer a majority.
- Any offer that meets a sum under "What a majority would accept" has a majority, and each of those sums is the lowest single payment that would do on its date.
- A paste is only saved by the accountant, and only if each row that was shown as new or changed would still do just that. It makes those changes and no others, and the same rows then change nothing more.
- A removal queues one mail to the seat's address. The sentence that tells a committee of an event doesn't depend on any debtor, sum or reason.
- Each entry that's added to the history in the usual way uses one of its author's 2,000 changes for the day. Adding up a case's totals never crashes.

**Only a case's accountant and seated members can read** its debts, instructions, lines, offers, proposals, answers and history. Each of the nine queries that take a case's id gives anyone else the same refusal, whether or not the case exists, unless the store itself refuses the read. That proof says nothing of timing, of a query that panics, or of a new query until it's added to src/privacy.stet. A case's name, its seats, how many rows it has, and which offers and proposals were ended aren't guarded in this way.

## What is only tested
- Valid requests are accepted, and what's saved is what was typed, through old screens, races, lost replies and crashes. Acceptances are also compared with a plain model.
- Mutations, the list of cases and the list of invitations show an outsider nothing.
- Nothing that others do to an open debt stops a member from withdrawing their sums.
- Amounts are read and written alike in every browser.
- A paste's text is split into rows, and its names are matched to debtors or taken for totals. The reason for leaving a row out is only tested too, and so is refusing a paste when such a row, or one that was the same, would now do something else.
- A creditor's name is refused if it has a control character, or differs from another only in its capitals.
- The tests read back who is mailed and what they're told, the history's order, accounts, and all that the page shows, including the example above.

Three more rules aren't proved, but are checked on every change. A new seat inherits nothing from an old one, a new debtor or amount ends any proposal to close that debt, and only staff set someone else's name.

## Limits

### The committee's safeguards
- **The accountant chooses the first members alone.** The app can't tell whose addresses those are, that two accounts are one person's, or that "Bank." only looks like "Bank". Members should check who sits beside them.
- **A seat that hasn't been taken has no say in its own removal.** So the accountant and the first member to sit can remove the rest.
- **The accountant can write a debt off alone while no line covers it.** That's so for its first 7 days, for 7 more each time that they change its debtor or amount, and always if it's above every line's limit. The committee is only mailed afterward. A member can prevent that by giving instructions on the debt, or excluding it.
- **Only a day's first new or changed debt is mailed.** So a debt can be cut to fit the members' lines with no mail of its own. Only the history has the old amount.
- **If half of the seated members are disabled or never answer, no proposal can pass,** not even one to remove them. The case waits until they answer or resign.

### Accounts
The site's staff and admins manage accounts at /people, and see no cases. Admins give roles, and can demote or disable each other.
- **Strangers can join and open cases, unless that's turned off.** One account can take 60 to 70 MB of the server's memory in a day, and no case is ever deleted. So someone with many addresses could fill it, and then nobody could save anything. Set `anyone_may_join` to false in share/joining.stet, and staff invite each person.
- **An account counts again the moment that it's enabled.** So an accountant shouldn't also be on the site's staff. They could enable a locked-out member, and use their sums or their agreement before they've signed in to withdraw them. The history wouldn't show that.
- **Members aren't told that the accountant's account is disabled,** and nothing can be settled meanwhile.

### Changing a debtor
- **The history heads each entry with its debt's present debtor.** If Kestrel's offer is withdrawn and the debtor is changed to Swift, that offer's entries are headed Swift, and it's listed as withdrawn on Swift's debt. It can't be accepted.
- **An offer is saved for the debt's present debtor,** even if another window changed that while the offer was being typed. The name is at the top of its screen. A member's instructions are refused in that case.
- **An offer still stands if an earlier release let its debtor be changed,** and it could be accepted in the new name. The history shows such an edit, and the accountant can withdraw the offer.

### What's typed or pasted
The rules for reading are simple on purpose, so check what the page shows before you save.
- **Amounts are British in every browser.** "5,50", "1.250" and "1 250" are refused, so a ledger that's written that way has to be converted first. "1,250" is always 1250, even from someone who meant 1.25. The chart's axis is shortened, as in "£1.5K", which can't be typed in, and nor can a total of zero or of a trillion or more.
- **Each pasted line is one row.** A name with an odd number of `"`, such as `Pipes 12"`, has to be entered by hand, and a ditto mark isn't taken for the name above. A cell of several lines isn't put together again. Its first and last lines are left out for their quotes, and any between them are rows of their own.
- **A paste only matches names** that differ in capitals, spacing, invisible characters, or curly against straight quotes. So "Mill Lane Ltd", "MillLane" and "Mill-Lane" are all new beside "Mill Lane". So is a name with another accent, a look-alike letter from another alphabet, or Turkish capitals, as in "IŞIK" for "Işık". A debt that's entered by hand isn't compared at all.
- **Only "Total", "Subtotal" and "Grand total" are taken for totals,** with or without a colon. "Totals", "Sub-total", "Total due" and "Balance" would be new debtors, since the figures aren't added up to check. A real debtor called Total has to be entered and corrected by hand.

## The page's parts
The page uses Stet's look, data tables and their reader for pasted cells, dialogs, menus, tabs, toasts, tooltips and combobox. The history, and the members' instructions, lines and answers, are plain lists and not data tables, since they're sentences in a fixed order. A list is pasted into a text box and not the data table's grid, which edits rows that are already there. A case's sections are links and not tabs, since each has an address. Stet has no part for charts, so that one is drawn by hand. AGENTS.md says where the code is.

## Putting it online
Stet's pages are experimental. If the saved types have changed, run `stet accept` before a release. Going back to a release from before general instructions takes a backup.

For a hosting service, run `stet release --verify --target x86_64-linux-gnu` and then `stet deploy docker`, which adds a Dockerfile and out/backup. Ship everything in out/, and give it these settings. `stet doc DEPLOY BACKUPS` has the rest.
- HOST=0.0.0.0 serves other machines, and PORT is 8080 by default. HOSTS lists the names that people call it by, separated by commas, such as notes.example.com or a router's nas.lan or nas.fritz.box. The server refuses any other, apart from an address or a local name such as localhost.
- STET_BEHIND_PROXY=https says that a proxy in front of it handles TLS. With no proxy, as on a local network, set it to `none`. Passwords and cookies then travel unencrypted.
- DATA is the folder that it saves in, which has to be on a disk that lasts. After the first start, set DATA_THERE=1, so that it won't start empty if that disk is missing. Back it up with `out/backup --from FOLDER --to NEW_FOLDER`, and never with cp.
- ADMIN_EMAIL and ADMIN_PASSWORD add an admin. Use an address that's yours, since its mail can reset the password. It isn't confirmed, so this admin could take a seat that was meant for its real owner. If no admin can sign in, a new address adds another.
- SMTP is the mail relay's HOST:PORT, and SMTP_LOGIN is user:password@HOST if it needs a login. MAIL_FROM is the sender's address, and SITE_URL is where a mail's links lead. A built server starts without these, but nobody can join until it can send mail. To try one out, set SMTP=log, which prints each mail.
