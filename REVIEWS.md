# Reviews

## 2027-01-09, at e85ed73
I found two bugs, both in how quotation marks in a pasted list are read. I found none in the counting, in who may see or do what, or in what survives a crash.

**What I tried.**
- Through the page: pastes with odd names, amounts and line endings, and 500 of the longest rows. A paste while another form was open. Offer drafts across debts and reloads, in English and German. Odd addresses, the largest sums, the year 9999, and 600 random steps. "What a majority would accept" against offers a penny or a day either side, with a line at a month's end.
- On the built server: a paste from a visitor, a stranger and a member, a forged plan, eight saves of one list at once, the daily limit, and a kill and restart with 1,000 debts. Saving 500 changes took 0.1 s.
- I had no spreadsheet program, so I wrote the pasted text by hand. I didn't try to fill the server's memory.

### Bugs
Each starts as the ticket's cases do, with only Kestrel's £1,000. An arrow stands for a tab. Both were seen in Chromium too.

**1. Two stray quotation marks swallow every row between them.** Ann pastes a ledger with ditto marks, and saves it:

    Osprey→100
    "→200
    Kestrel→1,400
    Heron→300
    "→400
    Kestrel→50

- *The right answer:* six rows, each with its result. Heron is a new debt. Kestrel is pasted twice, so the ticket leaves out both its rows, and it stays at £1,000.
- *What it did:* it showed three rows, and "1 new, 1 changed, 0 the same, 1 left out". Rows 2 to 5 became one, "200 Kestrel 1,400 Heron 300", with "The name has a line break or a tab in it." Heron wasn't entered, and **Kestrel was saved as £50.**
- With 600 good rows between the marks, it said "2 new, 0 changed, 0 the same, 1 left out" and offered to save, though a list of over 500 is to be refused whole.
- `"Swan Inn→100`, with a later `Pipes 12"→400`, does the same. With the marks in a third column, the swallowed debtors aren't shown anywhere.

**2. One name with quotation marks in it changes how the other rows are read, and false debtors are saved.** Ann pastes a cell of two lines, in a spreadsheet's quotes, and another debtor:

    "Mill Lane
    Bakery"→200
    The "Crown"→100

- *The right answer:* the first row is left out for its line break, as it is when it's pasted alone, and `The "Crown"` is new. NOTES.md says that the quotes a spreadsheet puts round a cell are ignored.
- *What it did:* it showed "2 new, 0 changed, 0 the same, 1 left out", and **saved a debt of £200 from `Bakery"`.**
- Likewise `"Kestrel"→1,250` changes Kestrel's debt if the next row is `The Crown→100`. If that's `The "Crown"→100`, it enters a second debt, from `"Kestrel"`, so the case counts both £1,000 and £1,250.

### For the owner to decide
I saw each of these. They follow from the rules as written, or from gaps that README.md or NOTES.md names, but they could hurt someone.

1. **The accountant can keep a debt from ever being covered, and then write it off alone.** All three members had a line for up to £5,000. Ann changed Wren's £800 by a penny every 6 days, and closed it on day 36 with no proposal. She also closed a debt of £5,001 alone, since it was above every line. README.md gave this limit as "its first 7 days", and I've corrected that.
2. **A debt can be cut to fit the members' lines with no mail of its own.** Ann entered £50,000, which used up the day's one mail. An hour later she pasted it as £100. After 7 days she accepted £70, with a majority from lines of 70%. Only the history has the old amount. A day's first change is mailed, but as "There are new debts".
3. **A name that looks the same enters the debt again.** Beside Kestrel, Mill Lane, O'Brien and Işık Ltd, these were all "New": Kestrel with a zero-width space, Mill Lane with a no-break space or two spaces, O’Brien with a curly apostrophe, and IŞIK LTD, which is its Turkish capitals. Nothing warns of it, and the totals count both.
4. **NOTES.md's two open questions meet badly.** A covered debt can only be corrected by closing it and entering it again. After that, its debtor has "several debts", so every later paste leaves them out. A row that matches a closed debt's amount says only "The same", though that debt is in no total.
5. **Three of README.md's other limits are as it says.** Ann seated her own `ann+1@` and `ann+2@` as "Bank" and "Bank.". With two of three members disabled, a proposal to remove one couldn't pass. Once they were enabled, their sums settled a debt before either had signed in again.
