# Authority to Settle

A creditors' committee states in advance what settlements it would accept, so a case accountant can tell at once whether an offer has enough support.

The accountant opens a case, appoints its committee by email, and enters the debts, one at a time or by pasting up to 500 from a spreadsheet. A corrected list changes their amounts, and the page shows what each row would do before it's saved. For each debt, each member states the sums that they would accept, and by when. They can also give general instructions for the whole case, in lines such as "For debts of up to £5,000, at least 70% within 3 months". Those cover each debt after 7 days, unless the member excludes it or states sums of their own. As the accountant types in an offer, the page shows whom it satisfies, by how much it misses the others, and whether that's a majority. An acceptance keeps the instructions as they stood, in a record that can be printed. Once anyone has taken a seat, the accountant needs the committee's agreement to appoint or remove a member, or to close a debt that has had instructions or that a line covers. NOTES.md has the rules.

It has these limits:
- **The accountant chooses the first members alone,** and the app can't tell whose addresses those are. Members should check who sits beside them.
- **Strangers can join and open cases, unless that's turned off.** One account can take 60 to 70 MB of the server's memory a day, and nothing is ever deleted, so someone with many addresses could fill it, and then nobody could save anything. Set `anyone_may_join` to false in share/joining.stet, and staff invite each person.
- **An account counts again the moment that it's enabled.** So an accountant shouldn't also be on the site's staff. They could enable a locked-out member, and use their sums or their agreement before they've signed in to withdraw them. The history wouldn't show that.
- **If half of the seated members are disabled or never answer, no proposal can pass,** not even one to remove them. The case waits until they answer or resign.
- **The accountant can write a debt off alone while no line covers it.** That's so for its first 7 days, for 7 more each time that they change its debtor or amount, and always if it's above every line's limit. A committee that relies on its lines has no say, and is only mailed afterward. A member can prevent that by giving instructions on the debt, or excluding it.
- **A seat that hasn't been taken has no say in its own removal.** So the accountant and the first member to sit can remove the rest.
- **Only a day's first new or changed debt is mailed.** So a debt can be cut to fit the members' lines with no mail of its own. Only the history has the old amount.
- **Members aren't told that the accountant's account is disabled,** and nothing can be settled meanwhile.
- **The history heads each entry with its debt's present debtor.** If Kestrel's offer is withdrawn and the debtor is changed to Swift, that offer's entries are headed Swift, and it's listed as withdrawn on Swift's debt. It can't be accepted.
- **An offer is saved for the debt's present debtor,** even if another window changed that while the offer was being typed. The name is at the top of its screen. A member's instructions are refused in that case.
- **An offer still stands if an earlier release let its debtor be changed,** and it could be accepted in the new name. The history shows such an edit, and the accountant can withdraw the offer.

The rules for reading what's typed or pasted are simple on purpose, so check what the page shows before you save:
- **Amounts are British in every browser.** "5,50", "1.250" and "1 250" are refused, so a ledger that's written that way has to be converted first. "1,250" is always 1250, even from someone who meant 1.25. The chart's axis is shortened, as in "£1.5K", which can't be typed in, and nor can a total of zero or of a trillion or more.
- **Each pasted line is one row.** A name with an odd number of `"`, such as `Pipes 12"`, has to be entered by hand, and a ditto mark isn't taken for the name above. A cell of several lines isn't put together again. Its first and last lines are left out for their quotes, and any between them are rows of their own.
- **A paste only matches names** that differ in capitals, spacing, invisible characters, or curly against straight quotes. So "Mill Lane Ltd", "MillLane" and "Mill-Lane" are all new beside "Mill Lane". So is a name with another accent, a look-alike letter from another alphabet, or Turkish capitals, as in "IŞIK" for "Işık". A debt that's entered by hand isn't compared at all.
- **Only "Total", "Subtotal" and "Grand total" are taken for totals,** with or without a colon. "Totals", "Sub-total", "Total due" and "Balance" would be new debtors, since the figures aren't added up to check. A real debtor called Total has to be entered and corrected by hand.

## Starting it

    stet run --watch    # serves it at http://127.0.0.1:8081, and needs Node 22.15 or later
    stet prove          # proves the claims
    stet test           # runs the tests, some of them in Chromium
    slow/privacy.sh     # checks that the proof about outsiders refuses a leak

It needs no settings. Create an account with the code that's printed in place of an email, and open a case. To play a member too, appoint another address, and join with that in a private window.

## What's proved
The proofs take the word of Stet's store and sign-in. Wherever a rule says "today", working out the date in the case's time zone is only tested.

### Of every change
These hold for every mutation, including any that's added later, and each is also checked on every change. They say what may be saved, and not that a valid request is.

**Settling**
- A debt is only settled by an offer that satisfies more than half of all the seats, under the instructions standing at that moment. That offer was entered, hasn't been withdrawn, and has no date before today.
- A new settlement's record has every seat: its creditor, its address, whether it was taken or disabled, and the sums that counted, with the lines that they came from.
- A member whose account is disabled never counts in favor of a settlement or a proposal, and still counts in the whole.

**Instructions and lines**
- Only the member who holds a seat changes its instructions or its lines, excludes a debt from those lines, or goes back to them.
- A line counts on a debt just when the debt is open, is within the line's limit and has waited 7 days, and the member has no instructions of their own there. It doesn't count in favor if the member has left or is disabled.
- A line's sum is its percentage of the debt, rounded up to the penny. Its deadline is its months after today, or that month's last day if the month is too short. No offer has a member's support by their lines unless it pays that much by then.
- A debt's wait starts on the day that it's entered, and again on any day that its debtor or amount changes. Nothing else moves it. A debt from before there were lines is taken to have waited.

**Debts and offers**
- Only the accountant changes a debt, or enters or withdraws an offer. An offer is never edited, and nor is a case's accountant, currency or time zone.
- A debt's debtor and amount are *fixed* once anyone has given instructions on it, and while any member's line covers it, even a disabled member's. A debt that's settled or closed doesn't change at all.
- A debt's debtor never changes while it has an offer that hasn't been withdrawn, whatever that offer's dates.
- No new deadline or installment is before today, and instructions and offers carry the time that they were saved.

**Seats and proposals**
- While anyone holds a seat, it takes a proposal to appoint or remove a member, or to close a debt that's fixed. The proposal is for just that change, and more than half of the seated members agree to it when it's carried out. A member can still resign, and an invitee decline.
- Only the accountant makes, withdraws or carries out a proposal. It's never edited, and ends at most once. Only the member who holds a seat gives or changes its answer, and only while the proposal is open.
- Only the accountant makes a seat, and only the owner of the invited address takes it. It never passes to anyone else, or to the accountant, whose own address is never appointed.
- A committee has at most 25 seats, and no account, address or creditor's name has two. The app can't tell that two accounts belong to one person, or that two names look alike. Catching a name that differs only in its capitals is only tested.
- A new creditor's name has no line break or other control character. Recognizing those characters is only tested, and so is mailing an older name on one line.

**The record**
- Each change to a case, or to its seats, debts, instructions, lines, offers, proposals or answers, has exactly one entry in that case's history. A revised offer is two changes, and a proposal that's carried out shares the entry of the change that it makes.
- Each entry tells of a change that was made, and is never edited. It has the right account, time, debt, names, figures, background and comment, but never an offer's note. The entries' order, and the reason for a removal that needed no proposal, are only tested.
- A case's debts, offers, instructions, lines, proposals, answers and history are never saved as another case's.

### Of the functions that decide
These proofs stop at the function that decides. Beyond the rules above, that the server and the page give it the right input, and save or show just its answer, is only tested.

**Counting**
- An offer satisfies a member exactly when the installments due by one of their deadlines add up to at least that deadline's sum. A sum that has expired never supports an offer that can still be accepted.
- The check on an acceptance passes every offer that has a majority, unless it's withdrawn or one of its dates has passed. If the accountant's screen is out of date, the supporters that it showed have to be a majority still. Nothing that the other members do can stop it.
- A proposal has a majority exactly when the members who agree, and aren't disabled, outnumber the other seated members.
- The members that are listed for a debt have the same names, sums and lines as those who are counted, except that a disabled member's sums are listed and not counted.
- An offer that meets one of the sums under "What a majority would accept" has a majority. Each is the lowest single payment that would do on its date, and every single payment from today on that has a majority meets one of them. No offer that can be accepted comes to less than the lowest, even in installments. That they're listed in order, with none to spare, is only tested.
- Adding up a case's totals never crashes, however large they are.

**Pasting**

These start from the rows as the page has read them. Splitting the text into rows, reading the amounts, and deciding which names are the same debtor and which are totals are only tested.
- Only the case's accountant can save a paste.
- A paste is only saved if each row that was shown as new or changed would still do just that. Refusing it when a row that was shown as the same or left out would now do something else is only tested.
- Each new row enters one debt, with that debtor and amount. Each changed row takes its debt from the old amount to the new, and keeps its name and background. No other debt changes.
- A row is new or changed just when its name and amount are usable, it isn't a total, its debtor is in the list once, and they have either no debt at all, or an open one of another amount that isn't fixed, and no others but closed ones. Whether any other row is shown as the same or as left out, and why, is only tested.
- The same rows, pasted again straight after they're saved, change nothing.

**Mail and limits**
- A removal queues one mail to the address on the seat, whether or not it had been taken.
- The sentence that tells a committee of an event doesn't depend on any debtor, sum or reason in it. The rest of each mail is only tested.
- Each entry in the history uses one of its author's 2,000 changes for the day, and is refused when they've gone. Nothing makes a new mutation write its entries by that function.

### Of who sees a case
- A case opens for its accountant and for those who hold its seats, and for nobody else. What its debts, instructions, lines, offers, proposals, answers and history say can't be read any other way.
- Its name, its seats, how many rows it has, and which offers and proposals the accountant has ended aren't guarded like that. Only a test would catch a new query that gave those away.
- Each of the nine queries that take a case's id gives anyone else the same refusal, whether or not the case exists, unless the store itself refuses the read, as when it's too busy. This says nothing of timing, of a query that panics, or of a new query until it's added to src/privacy.stet.

## What's checked at run time
- On every change: a new seat has no instructions, lines or answers left over from an old one, a new debtor or amount ends any proposal to close that debt, and only staff set someone else's name.
- When a new release first starts: in all the saved rows, nobody has two seats, and each private row belongs to its case.

## What's only tested
- That the mutations, the list of cases and the list of invitations show an outsider nothing about a case.
- That valid requests are accepted, and that what's saved is what was typed, through old screens, races, lost replies and crashes. Acceptances are also compared with a plain model, as instructions, lines, seats, accounts, offers, the debt's amount and the date change.
- That an appointment is refused when it's proposed if it would be refused then, and how many proposals await a member.
- That nothing another person does to an open debt stops a member from withdrawing their sums.
- Who is mailed about each kind of change, and every word of that mail.
- All that the page shows, including the totals, which debts need instructions, the lines that don't count yet, how many a member's lines would cover, the chart and the history's sentences. Also accounts.
- That an amount is read and written alike in every browser, and reads back. Fields and pastes share one reader, and tests try drawn texts and sums in several languages. The compiler refuses a page that calls Stet's functions for writing a number in the browser's language.

## Finding your way
- share/support.stet counts an offer's support, and share/agreement.stet a proposal's, for both the server and the page. share/coverage.stet turns a line into a sum, and `sums_of` in src/positions.stet says which lines count.
- src/ is the server. Start with rows.stet and state.stet for what's saved, rules.stet and history_rules.stet for how it may change, and access.stet for who may see it. paste_plans.stet plans a pasted list, pastes.stet saves it, and paste_claims.stet has what its claims say. The .tests files there play scenes with several people.
- site/ is the page, which starts in site/src/app.stet. It uses Stet's look, data tables and their reader for pasted cells, dialogs, menus, tabs, toasts, tooltips and combobox. The history, and the members' instructions, lines and answers, are plain lists and not data tables, since they're sentences in a fixed order. A list is pasted into a text box and not the data table's grid, which edits rows that are already there. A case's sections are links and not tabs, since each has an address. Stet has no part for charts, so that one is drawn by hand.

Anyone can join, with a code that's mailed to their address. The site's staff and admins manage accounts at /people, and see no cases. Admins give roles, and can demote or disable each other.

## Putting it online
Stet's pages are experimental. If the saved types have changed, run `stet accept` before a release. Going back to a release from before general instructions takes a backup.

For a hosting service, run `stet release --verify --target x86_64-linux-gnu` and then `stet deploy docker`, which adds a Dockerfile and out/backup. Ship everything in out/, and give it these settings. `stet doc DEPLOY BACKUPS` has the rest.
- HOST=0.0.0.0 serves other machines, and PORT is 8080 by default. HOSTS lists the names that people call it by, separated by commas, such as notes.example.com or a router's nas.lan or nas.fritz.box. The server refuses any other, apart from an address or a local name such as localhost.
- STET_BEHIND_PROXY=https says that a proxy in front of it handles TLS. With no proxy, as on a local network, set it to `none`. Passwords and cookies then travel unencrypted.
- DATA is the folder that it saves in, which has to be on a disk that lasts. After the first start, set DATA_THERE=1, so that it won't start empty if that disk is missing. Back it up with `out/backup --from FOLDER --to NEW_FOLDER`, and never with cp.
- ADMIN_EMAIL and ADMIN_PASSWORD add an admin. Use an address that's yours, since its mail can reset the password. It isn't confirmed, so this admin could take a seat that was meant for its real owner. If no admin can sign in, a new address adds another.
- SMTP is the mail relay's HOST:PORT, and SMTP_LOGIN is user:password@HOST if it needs a login. MAIL_FROM is the sender's address, and SITE_URL is where a mail's links lead. A built server starts without these, but nobody can join until it can send mail. To try one out, set SMTP=log, which prints each mail.
