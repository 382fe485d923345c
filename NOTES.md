# Notes

## Open questions
The ticket about debtors' names is silent on these. Each has the answer that the app gives today, and none holds up a release.

1. **Should the history name the debtor of the day?** Each entry is headed by its debt's present debtor. So if Kestrel's offer is withdrawn and the debtor is changed to Swift, the entries for that offer are headed Swift, and it's listed as withdrawn on Swift's debt. It can't be accepted.
2. **Should an offer be refused if the debtor changed while it was being typed?** It's saved for the debt's present debtor, whose name is at the top of its screen. A member's instructions are refused in that case.
3. **What should happen to an offer whose debtor was changed before that was refused?** It still stands, and could be accepted in the new name. The history shows such an edit, and the accountant can withdraw the offer.

## Rules that always hold

### Who may see and do what
- Anyone can join, unless that's turned off. Anyone who has an account can open a case, and is that case's accountant. A case never passes to another.
- Only a case's accountant, and the members who have taken their seats, can see it. To anyone else, including the site's staff and admins, it doesn't exist. Someone who has been invited sees only their invitation.
- Only the accountant appoints and removes members, enters or pastes debts, enters offers, and records an acceptance.
- Only the person whose email address was invited can take a seat, and it never passes to anyone else. A member can resign.
- Nobody has two seats on one committee, and nor does any address or creditor. The accountant has none, and can't appoint their own address.
- A new creditor's name has no line break or other control character, and no name adds a line to a mail.
- Only a member changes their own instructions or lines, excludes a debt from their lines, or goes back to them. The accountant can't, and nor can another member or an admin.

### Amounts
- An amount means the same in every browser, in any field and in a paste, and any that the page writes in full reads back as the same sum. It has a point before the pence, and commas only between its thousands, or in India's groups of two, so "5,50" is refused everywhere.

### Proposals
- While no member holds a seat, the accountant appoints, removes and closes debts alone. That's so again if every seated member resigns, even for a debt that has had instructions.
- Once anyone is seated, nobody is appointed or removed, and no debt that has ever had instructions, or that a line covers, is closed, except by carrying out a proposal to which more than half of the seated members agree at that moment. A member who faces removal is one of those. A seat that hasn't been taken isn't.
- If half of the seated members are disabled or never answer, no proposal can pass, not even one to remove them. The case waits until they answer or resign.
- Taking, declining and resigning a seat need nobody's agreement.
- Only the accountant makes, withdraws or carries out a proposal. It's never edited, changes nothing by itself, and is carried out at most once. One whose seat has gone, or whose debt is no longer open or has had its debtor or amount changed, ends by itself, since the members answered about something else.
- Only a member gives or changes their own answer, and only while the proposal is open. The answer of someone who leaves never counts again.
- The rules for the change itself are checked when it's proposed, and again when it's carried out.

### General instructions
- A line covers an open debt, old or new, whose amount is within its limit, once the debt has waited, and unless its member has instructions of their own on that debt. Those replace all their lines there, even if they've expired or have no sums.
- A debt waits until its debtor and amount have stood for 7 days, so one that's entered on 1 March is covered from 8 March. Changing either starts the wait again. Debts that were saved before there were lines have waited.
- Each line that covers a debt is one of its member's sums: that percentage of the debt, rounded up to the penny, by that many months after today, or the month's last day if it's shorter. It never counts for less, or for longer.
- Excluding a debt is giving instructions with no sums. If the member goes back to their lines, the debt has still had instructions.
- While a debt waits, no line protects it. The accountant can close it alone, unless a member has given instructions on it or excluded it.
- A debt doesn't need the instructions of a member who has excluded it or withdrawn their sums, until they go back to their lines. It does if their sums have expired. The count beside it is of the members who have a current sum.
- The lines of someone who leaves never count again.

### Pasting a list of debts
- A paste saves just what the page showed, or nothing. If any row would by then do something else, nothing is saved, and the page shows the list afresh.
- Pasting the same list again changes nothing.
- Each line that isn't blank is one row, and its debtor and amount never depend on the other lines. One with an odd number of straight double quotation marks is left out.
- A row for a new debtor becomes a new debt. If the debtor is already in the case, that debt takes the amount, and keeps its name and background. If the amount is the same, nothing happens. Debts that aren't in the list are left alone.
- A debtor's closed debts are ignored if they have exactly one other debt, open or settled, since closing and entering again is how a fixed debt is corrected. Otherwise all their debts count, so an old ledger can't bring back one that has been dealt with.
- Names are the same debtor if they differ only in capitals, in the kind or number of spaces between words, in invisible characters, or in curly against straight apostrophes and quotation marks. Any other difference makes another debtor. A name that's all invisible is no debtor.
- A row that can't be used is left out, with the reason. So are all the rows for a debtor who is pasted twice or has several debts in the case, and a row that would change a debt that's settled, closed or fixed. A fixed debt can only be closed and entered again, and there's no quicker way.
- A row whose debtor is "Total", "Subtotal" or "Grand total", compared as names are, is left out. It may have a colon after it, with or without a space. Such a debtor can still be entered by hand, and a paste never changes that debt.
- Each change is treated as one made by hand, by the history, the mail, the daily limit, the wait and any proposal to close the debt. A list that needs more of the day's changes than are left saves nothing.

### Settling
- An offer satisfies a member when, for at least one of their sums, the installments due on or before that sum's deadline add up to that sum or more.
- An offer is accepted only if it satisfies more than half of the whole committee, under the instructions standing at that moment. Each seat counts once, whatever its creditor is owed, and a tie isn't enough. A member who has given no instructions, or hasn't taken their seat yet, counts in the whole and not in favor.
- A member whose account is disabled never counts in favor of anything. They're still a seated member, and count in the whole. Enabling the account makes them count again at once, before they've signed in.
- An offer isn't accepted once it has been withdrawn, or the date of any of its installments has passed. The accountant enters it again with new dates.
- No member outside the majority can hold up an acceptance. It goes through as long as the supporters that the accountant was shown are still a majority. And while a debt is open, no edit to it can stop a member from withdrawing their sums.
- An offer's installments never change after it's entered.
- A debt's debtor never changes while it has an offer that hasn't been withdrawn, even one whose dates have passed. That goes for any change, even to its capitals. An offer doesn't hold its amount or background.
- Once anyone has given instructions on a debt, its debtor and its amount never change. Nor do they while a seated member's line covers it, even a disabled member's.
- A settlement's record gives each seat's address, and says if the seat hadn't been taken or its account was disabled. Older records don't, and stay as they are. It keeps the sums and deadlines of that day, with the lines that they came from.
- A debt is settled at most once. Once it's settled or closed, nothing about it changes.
- Every change to a case's committee, debts, instructions, lines or offers, and each proposal, answer and withdrawal, is in its history once, with who made it and when. The history holds nothing else but the case's opening, and nobody can edit it.

## Other rules
- "Today" is the date in the case's time zone. That and the currency are chosen when the case is opened, and never change.
- A deadline in a member's own instructions is a calendar date that the member chooses, and it doesn't move. The form offers "1 month", "1 year" and so on, counted from the day that it's filled in.
- A new deadline or installment can be today, but no earlier.
- The instructions of someone who has left the committee no longer count, and don't come back if they're appointed again. Someone whose account is disabled still gets the case's mail. The case's screens say that they're disabled, and its history doesn't.
- Everyone on a case sees each member's instructions, lines and answers, and the email address of each seat, and an invitee sees the accountant's.
- The marks that change the direction of text count as control characters. A name that only looks like another, such as "Bank." beside "Bank", gets a seat of its own.
- A member can exclude a debt while it waits, and before they have any lines. Saving the form for a debt with no sums does the same. Going back to their lines drops their own sums and comment there.
- Before saving their lines, a member sees how many open debts those would cover, and their total. Debts that are still waiting are counted apart.
- Each change to a member's lines is one history entry, with the lines. It isn't mailed, and nor is excluding a debt or going back.
- An amount can be typed with the case's own currency sign or code, before or after it, and no other. It's written as a British browser would, as in US$1,250.50 or ZAR 1,250.50. Its field gets a phone's whole keyboard, since the number pad may have no point. Dates still follow the browser.
- While a debt waits, its screens show the lines that will cover it, marked as not counting yet. A disabled member's aren't shown there.
- A pasted list has up to 500 rows, including those that are left out, and a longer one is refused whole. Each is a debtor, a tab and an amount, written as in any amount field. Blank lines, empty cells at a row's end, spaces around either part and the quotes that a spreadsheet puts round a cell are ignored. A debtor counts as pasted twice even if one of their rows can't be used.
- A new debt keeps its name as it was pasted. An accent is the same whether it's one character with its letter or two.
- A member's comment is only for people to read, and makes no difference to the count.
- The open proposals are on the committee's screen, and one to close a debt is on that debt's too. One that has ended is only in the history, which has no entry for its ending by itself.
- A proposal awaits a member until they've answered it. An answer can be changed, but not taken back. Answers and withdrawals aren't mailed.
- The same change can be proposed twice. A proposal that the rules for its change now refuse stays open, until it's withdrawn.
- If a first seat is taken, first instructions are given or a line comes to cover the debt while the accountant's form is open, saving it makes a proposal.
- The history shows each background and comment as it was saved, apart from comments that were saved before it began to keep them. Instructions still stand after a background changes.
- A sum or an offer may be more than the debt, as with interest or costs.
- A debt can have several offers open at once. Revising one withdraws it and enters another, and the history shows both.
- An offer that's being typed is kept on the accountant's device until they save it, cancel it or sign out.
- The accountant can close a debt with no settlement, as when it's paid in full or was entered by mistake, and has to say why.
- Everyone on a case is emailed when someone else makes a proposal, appoints or removes a member, declines or resigns a seat, enters or accepts an offer, or closes a debt. Whoever is removed is emailed too, even if they hadn't taken their seat. A change of debtor or amount is announced as a new debt is, and only a day's first of either is. The app's mail names no debtor and no sum, and so quotes no reason, note or comment. It does give the company's and the creditors' names, as they were typed.
- A member who faces removal can read the reason while it's a proposal. Once they're removed the app doesn't show it, and their mail says to ask the accountant.
- One person can appoint up to 100 members a day, since each is sent an email. A proposal uses one up only when it's carried out, and can't be made while none are left.
- One person can make up to 2,000 changes a day, in all their cases together, so that one account can't quickly fill the server. A revised offer counts as two, and each proposal and answer as one. Nobody else can use up their limit. These days end at midnight UTC.
- A committee has up to 25 seats, a member states up to 8 sums for a debt and up to 8 lines for a case, and an offer has up to 120 installments. A line's percentage is a whole number from 1 to 100, and its months from 1 to 60.
