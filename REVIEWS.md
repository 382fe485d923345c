# Reviews

## 2027-01-09, at e85ed73
I found two bugs, both in how quotation marks in a pasted list are read. I found none in the counting, in who may see or do what, or in what survives a crash.

**What I tried.**
- Through the page: pastes with odd names, amounts and line endings, and 500 of the longest rows. A paste while another form was open. Offer drafts across debts and reloads, in English and German. Odd addresses, the largest sums, the year 9999, and 600 random steps. "What a majority would accept" against offers a penny or a day either side, with a line at a month's end.
- On the built server: a paste from a visitor, a stranger and a member, a forged plan, eight saves of one list at once, the daily limit, and a kill and restart with 1,000 debts. Saving 500 changes took 0.1 s.
- I had no spreadsheet program, so I wrote the pasted text by hand. I didn't try to fill the server's memory.

### Bugs
Each starts as the ticket's cases do, with only Kestrel's £1,000. An arrow stands for a tab. Both were seen in Chromium too.

**1. Two stray quotation marks swallow every row between them.** Ann pastes a ledger with ditto marks, and saves it:

    Osprey→100
    "→200
    Kestrel→1,400
    Heron→300
    "→400
    Kestrel→50

- *The right answer:* six rows, each with its result. Heron is a new debt. Kestrel is pasted twice, so the ticket leaves out both its rows, and it stays at £1,000.
- *What it did:* it showed three rows, and "1 new, 1 changed, 0 the same, 1 left out". Rows 2 to 5 became one, "200 Kestrel 1,400 Heron 300", with "The name has a line break or a tab in it." Heron wasn't entered, and **Kestrel was saved as £50.**
- With 600 good rows between the marks, it said "2 new, 0 changed, 0 the same, 1 left out" and offered to save, though a list of over 500 is to be refused whole.
- `"Swan Inn→100`, with a later `Pipes 12"→400`, does the same. With the marks in a third column, the swallowed debtors aren't shown anywhere.

**2. One name with quotation marks in it changes how the other rows are read, and false debtors are saved.** Ann pastes a cell of two lines, in a spreadsheet's quotes, and another debtor:

    "Mill Lane
    Bakery"→200
    The "Crown"→100

- *The right answer:* the first row is left out for its line break, as it is when it's pasted alone, and `The "Crown"` is new. NOTES.md says that the quotes a spreadsheet puts round a cell are ignored.
- *What it did:* it showed "2 new, 0 changed, 0 the same, 1 left out", and **saved a debt of £200 from `Bakery"`.**
- Likewise `"Kestrel"→1,250` changes Kestrel's debt if the next row is `The Crown→100`. If that's `The "Crown"→100`, it enters a second debt, from `"Kestrel"`, so the case counts both £1,000 and £1,250.

### For the owner to decide
I saw each of these. They follow from the rules as written, or from gaps that README.md or NOTES.md names, but they could hurt someone.

1. **The accountant can keep a debt from ever being covered, and then write it off alone.** All three members had a line for up to £5,000. Ann changed Wren's £800 by a penny every 6 days, and closed it on day 36 with no proposal. She also closed a debt of £5,001 alone, since it was above every line. README.md gave this limit as "its first 7 days", and I've corrected that.
2. **A debt can be cut to fit the members' lines with no mail of its own.** Ann entered £50,000, which used up the day's one mail. An hour later she pasted it as £100. After 7 days she accepted £70, with a majority from lines of 70%. Only the history has the old amount. A day's first change is mailed, but as "There are new debts".
3. **A name that looks the same enters the debt again.** Beside Kestrel, Mill Lane, O'Brien and Işık Ltd, these were all "New": Kestrel with a zero-width space, Mill Lane with a no-break space or two spaces, O’Brien with a curly apostrophe, and IŞIK LTD, which is its Turkish capitals. Nothing warns of it, and the totals count both.
4. **NOTES.md's two open questions meet badly.** A covered debt can only be corrected by closing it and entering it again. After that, its debtor has "several debts", so every later paste leaves them out. A row that matches a closed debt's amount says only "The same", though that debt is in no total.
5. **Three of README.md's other limits are as it says.** Ann seated her own `ann+1@` and `ann+2@` as "Bank" and "Bank.". With two of three members disabled, a proposal to remove one couldn't pass. Once they were enabled, their sums settled a debt before either had signed in again.

## 2027-01-09, at 5984973
I looked where the review above didn't, and found three bugs, all in how amounts are read in a browser that has a decimal comma. Only the first saves a wrong figure. The code hasn't changed since that review, so its two bugs are still open.

**What I tried,** on the built server, with Chromium for the page.
- Amount fields and pastes in eight browser languages, and editing a sum that a form had filled in.
- A form that's open while another window changes its sums or its debt. An acceptance overtaken by a new offer, regular installments, double clicks, a session that ends, and sorting and searching the debts. Printing a record of 120 installments.
- Data from before there were proposals, upgraded through the next release to this one. A data file cut short, which the server refuses with a clear message.
- A mail relay that refuses or defers some addresses, which held up nobody else's mail. Odd addresses and company names.
- 25 members with 8 lines each, on 1,900 debts. The list of debts took the server 0.2 s, and the history's pages had all 2,039 entries once each.
- This Chromium only has English menus, so I made it German by `--accept-lang` and DevTools' locale override. I didn't try a backup, or another browser.

### Bugs
**1. In a German browser, a form's own thousands comma becomes a decimal mark, and the wrong sum is saved.** Bank has stated £10,000 on a debt of £12,000, and wants £1,000. It clicks "Change your instructions", where the form has filled in `10,000`. It deletes the last zero, which leaves `10,00`, and saves.

- *The right answer:* £1,000, or the refusal that an English browser gives. The form wrote that comma, as a separator, and Bank never typed a decimal mark.
- *What it did:* **it saved £10, and an offer of £10 then satisfied Bank.** The only hint was "0% of the debt", in small print.
- "Edit the debt" has no hint at all. Kestrel's `1,000`, less its last zero, **was saved as a debt of £1.** A scene with `tab.set_language("de")` does that too.
- The form can't read its own format there: `10,000`, with one digit changed to make `12,000`, is refused with "That could be two numbers."

**2. In South African English, an amount is refused if it's written as the page writes it.** The browser's language is en-ZA, and the case is in rand. A debt of 12,500.50 is shown as `R 12 500,50`. Ann puts that in an amount field, or in a pasted row.

- *The right answer:* 12,500.50. NOTES.md says that an amount can be typed with its sign, and that the page writes a point "whatever the browser's language". Either the page writes a point, or it reads what it writes.
- *What it did:* the field didn't take it, and the paste left the row out. So it was for `R1250,50` and `1 250`. A saved sum comes back in its form as `10 000`, and changing one digit to make `12 000` is refused too.

**3. A paste and a field disagree when the browser's first language isn't that of its menus.** Chromium is in English, with German first among its languages (`--accept-lang=de-DE,de`). Ann pastes rows with the amounts `1,250`, `1,250.50` and `1250,50`.

- *The right answer:* the first two are used and the third is left out, since the ticket says "written as in any amount field", and that's what a field does in this browser.
- *What it did:* the reverse. It left out the first two, and showed the third as new. With a German browser that has English first, they disagree the other way round. I found no text that both accept as different sums.

### For the owner to decide
I saw each of these. They follow from the rules as written, or from gaps that README.md names.

1. **The first member to sit, with the accountant, can remove all the rest.** Ann appointed five, and one took its seat. Its agreement alone removed the other four, and a debt of £50,000 was then settled for £1, "1 of 1". An untaken seat counts against a settlement, but has no say in its own removal.
2. **An offer stays live when its debt gets another debtor.** Ann entered Heron's offer of £600, and then changed the debtor to Swift. She was asked to confirm "Swift will pay £600", and it was accepted. The history's earlier entry for that offer now names Swift. A proposal to close the debt would have ended.
3. **Once a debt is settled, its other offers can't be read.** Ann accepted £600 while an offer of £900 was open. The debt's screen no longer shows that offer, and the history keeps only its total, so members can't check its dates or its note. The printed record also leaves out the members' comments.
4. **A ledger's last row is entered as a debt.** `Lark→100`, `Rook→200` and `Total→300` were shown as "3 new", with no warning. That doubles what's owed.
5. **Nobody is told that the accountant's account is disabled.** A disabled member gets a notice on the case's screens, but these still said "ann runs this case". A case never passes to anyone else, so nothing can be settled meanwhile.
6. **Two more of README.md's gaps are real.** The admin from ADMIN_EMAIL took a seat without confirming the address. And each of three new accounts took about 68 MB of memory in one day, where README.md says about 40: 36 for 2,000 changes, and 32 for the replies to calls that changed nothing, which are kept for a day.
