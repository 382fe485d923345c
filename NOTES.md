# Notes

## Rules that always hold

### Who may see and do what
- Anyone who has an account can open a case, and is that case's accountant. A case's accountant, currency and time zone never change, and "today" is the date in that zone.
- Only a case's accountant, and the members who have taken their seats, can see it. To anyone else, including the site's staff and admins, it doesn't exist. Someone who has been invited sees only their invitation.
- Only the accountant appoints and removes members, changes debts and offers, records an acceptance, and makes, withdraws or carries out a proposal.
- Only a member changes their own instructions, lines or answers, excludes a debt from their lines, or goes back to them. Once they've left, none of those ever counts again, even if they're appointed afresh.
- Only the person whose email address was invited can take a seat, and it never passes to anyone else.
- Nobody has two seats on one committee, and nor does any address or creditor. The accountant has none, and can't appoint their own address.
- A member whose account is disabled never counts in favor of an offer or a proposal. They're still a seated member, so they count in the whole, and their lines still fix a debt.

### Settling
- An offer satisfies a member when, for at least one of their sums, the installments due on or before that sum's deadline add up to that sum or more.
- An offer is accepted only if it satisfies more than half of the whole committee, under the instructions standing at that moment. Each seat counts once, whatever its creditor is owed, and a tie isn't enough. A member who has given no instructions, or hasn't taken their seat yet, counts in the whole and not in favor.
- An offer's installments never change, and it isn't accepted once it has been withdrawn or any of their dates has passed. No new deadline or installment is before today.
- No member outside the majority can hold up an acceptance. It goes through as long as the supporters that the accountant was shown are still a majority. And while a debt is open, no edit to it can stop a member from withdrawing their sums.
- A new settlement's record gives each seat's address, and says if the seat hadn't been taken or its account was disabled. It keeps the sums and deadlines of that day, with the lines that they came from.

### Debts
- A debt is *fixed* once anyone has given instructions on it or excluded it, even if they've since gone back to their lines, and while any seated member's line covers it. Its debtor and amount then can't change, by hand or by a paste, so it's corrected by closing it and entering it again. Its background can change.
- A debt's debtor never changes, even in its capitals, while it has an offer that hasn't been withdrawn, even one whose dates have passed. An offer doesn't hold its amount or background.
- Once a debt is settled or closed, nothing about it changes, so it's settled at most once.

### General instructions
- A line covers an open debt whose amount is within its limit, once the debt has waited, and unless its member has instructions of their own on that debt. Those replace all their lines there, even if they've expired or have no sums. Excluding a debt is giving instructions with no sums.
- A debt waits until its debtor and amount have stood for 7 days, so one that's entered on 1 March is covered from 8 March. Debts that were saved before there were lines have waited.
- Each line that covers a debt is one of its member's sums: that percentage of the debt, rounded up to the penny, by that many months after today, or the month's last day if it's shorter. It never counts for less, or for longer.

### Proposals
- While anyone is seated, nobody is appointed or removed, and no fixed debt is closed, except by carrying out a proposal to which more than half of the seated members agree at that moment. A member who faces removal is one of those. While nobody is seated, as when all have resigned, the accountant acts alone.
- Taking, declining and resigning a seat need nobody's agreement.
- A proposal is never edited, changes nothing by itself, is carried out at most once, and is only answered while it's open. One whose seat has gone, or whose debt is no longer open or has had its debtor or amount changed, ends by itself, since the members answered about something else.
- The rules for the change itself are checked when it's proposed, and again when it's carried out.

### Amounts
- An amount means the same in every browser, in any field and in a paste, and any that the page writes in full reads back as the same sum. It's written as a British browser would, as in US$1,250.50 or ZAR 1,250.50. It's typed with a point before the pence, and commas only between its thousands, or in India's groups of two. It may have the case's own currency sign or code, before or after it, and no other. Other scripts' digits are only read if it has neither.

### Pasting a list of debts
- A paste saves just what the page showed, or nothing. If any row would by then do something else, nothing is saved, and the page shows the list afresh. Pasting the same list again changes nothing.
- Each line that isn't blank is one row, and its debtor and amount never depend on the other lines.
- A row for a new debtor becomes a new debt, with its name as it was pasted. If the debtor is already in the case, that debt takes the amount, and keeps its name and background. If the amount is the same, nothing happens. Debts that aren't in the list are left alone.
- A debtor's closed debts are ignored if they have exactly one other debt, open or settled. Otherwise all their debts count, so an old ledger can't bring back one that has been dealt with.
- A row is left out, with the reason, if it can't be used, is a ledger's total, or would change a debt that's settled, closed or fixed. So are all the rows for a debtor who has several debts in the case or is pasted twice, even if one of those rows can't be used.
- Each change is treated as one made by hand, by the history, the mail, the daily limit, the wait and any proposal to close the debt. A list that needs more of the day's changes than are left saves nothing.

### The history and the mail
- Every change to a case's committee, debts, instructions, lines or offers, and each proposal, answer and withdrawal, is in its history once, with who made it and when. The history holds nothing else but the case's opening, and nobody can edit it.
- The app's mail names no debtor and no sum, and so quotes no reason, note or comment. It does give the company's and the creditors' names, as they were typed.
- No name adds a line to a mail. A new creditor's name has no line break or other control character, such as a mark that changes the direction of text.

## Other rules

### The committee
- Everyone on a case sees each member's instructions, lines and answers, and the email address of each seat, and an invitee sees the accountant's.
- The case's screens say that a member's account is disabled, and its history doesn't. That member still gets the case's mail.
- The open proposals are on the committee's screen, and one to close a debt is on that debt's too. One that has ended is only in the history, which has no entry for its ending by itself.
- A proposal awaits a member until they've answered it. An answer can be changed, but not taken back.
- The same change can be proposed twice. A proposal that the rules for its change now refuse stays open, until it's withdrawn.
- If a first seat is taken or a debt becomes fixed while the accountant's form is open, saving it makes a proposal.
- A member who faces removal can read the reason while it's a proposal. Once they're removed the app doesn't show it, and their mail says to ask the accountant.

### Instructions
- A deadline in a member's own instructions is a calendar date that the member chooses, and it doesn't move. The form offers "1 month", "1 year" and so on, counted from the day that it's filled in.
- A member's comment is only for people to read, and makes no difference to the count.
- A member can exclude a debt while it waits, and before they have any lines. Going back to their lines drops their own sums and comment there.
- A debt doesn't need the instructions of a member who has excluded it or withdrawn their sums, until they go back to their lines. It does if their sums have expired. The count beside it is of the members who have a current sum.
- Before saving their lines, a member sees how many open debts those would cover, and their total. Debts that are still waiting are counted apart.
- While a debt waits, its screens show the lines that will cover it, marked as not counting yet, apart from a disabled member's.

### Debts and offers
- A sum or an offer may be more than the debt, as with interest or costs.
- A debt can have several offers open at once. Revising one withdraws it and enters another, and the history shows both.
- An offer that's being typed is kept on the accountant's device until they save it, cancel it or sign out.
- The accountant can close a debt with no settlement, as when it's paid in full or was entered by mistake, and has to say why.
- An amount's field gets a phone's whole keyboard, since the number pad may have no point. Dates are written in the browser's language.
- A pasted row is a debtor, a tab and an amount. Empty cells at its end, spaces around either part and the quotes that a spreadsheet puts round a cell are ignored. An accent is the same whether it's one character with its letter or two, and a name that's all invisible is no debtor.
- A total's name is compared as a debtor's is, and its colon may have a space before it.

### The history and the mail
- The history shows each background, comment and set of lines as it was saved, apart from comments that were saved before it began to keep them.
- Everyone on a case is emailed when someone else makes a proposal, appoints or removes a member, declines or resigns a seat, enters or accepts an offer, or closes a debt. A change of debtor or amount is announced as a new debt is. Whoever is appointed or removed is emailed too, even if they hadn't taken their seat. Instructions, lines, answers and withdrawals aren't mailed.

### How many
- A committee has up to 25 seats, a member states up to 8 sums for a debt and up to 8 lines for a case, and an offer has up to 120 installments. A line's percentage is a whole number from 1 to 100, and its months from 1 to 60.
- A pasted list has up to 500 rows, including those that are left out, and a longer one is refused whole.
- One person can appoint up to 100 members a day, since each is sent an email. A proposal uses one up only when it's carried out, and can't be made while none are left.
- One person can make up to 2,000 changes a day, in all their cases together, so that one account can't quickly fill the server. A revised offer counts as two, and each proposal and answer as one. Nobody else can use up their limit. These days end at midnight UTC.
