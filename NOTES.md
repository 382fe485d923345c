# Notes

## Open questions
The ticket that brought in proposals is silent on these. Each has the answer that the app gives today, and none holds up a release.

1. **Does the accountant act alone again if every seated member resigns?** Yes, or nobody could ever be appointed. They can then also close a debt that has had instructions. Should that wait for a new member?
2. **Should an account count again the moment that it's enabled?** It does. So an accountant who is also on the site's staff can enable a locked-out member, and use their sums or their agreement before they've signed in to withdraw them. The history doesn't show that. Should they only count once they've signed in?
3. **What if half of the seated members are disabled, or never answer?** No proposal can pass, not even one to remove them. The case waits until they answer or resign.

## Rules that always hold

### Who may see and do what
- Anyone can join, unless that's turned off. Anyone who has an account can open a case, and is that case's accountant. A case never passes to another.
- Only a case's accountant, and the members who have taken their seats, can see it. To anyone else, including the site's staff and admins, it doesn't exist. Someone who has been invited sees only their invitation.
- Only the accountant appoints and removes members, enters debts and offers, and records an acceptance.
- Only the person whose email address was invited can take a seat, and it never passes to anyone else. A member can resign.
- Nobody has two seats on one committee, and nor does any address or creditor. The accountant has none, and can't appoint their own address.
- A new creditor's name has no line break or other control character, and no name adds a line to a mail.
- Only a member changes their own instructions. The accountant can't, and nor can another member or an admin.

### Proposals
- While no member holds a seat, the accountant appoints, removes and closes debts alone.
- Once anyone is seated, nobody is appointed or removed, and no debt that has ever had instructions is closed, except by carrying out a proposal to which more than half of the seated members agree at that moment. A member who faces removal is one of those. A seat that hasn't been taken isn't.
- Taking, declining and resigning a seat need nobody's agreement.
- Only the accountant makes, withdraws or carries out a proposal. It's never edited, changes nothing by itself, and is carried out at most once. One whose seat has gone, or whose debt is no longer open, ends by itself.
- Only a member gives or changes their own answer, and only while the proposal is open. The answer of someone who leaves never counts again.
- The rules for the change itself are checked when it's proposed, and again when it's carried out.

### Settling
- An offer satisfies a member when, for at least one of their sums, the installments due on or before that sum's deadline add up to that sum or more.
- An offer is accepted only if it satisfies more than half of the whole committee, under the instructions standing at that moment. Each seat counts once, whatever its creditor is owed, and a tie isn't enough. A member who has given no instructions, or hasn't taken their seat yet, counts in the whole and not in favor.
- A member whose account is disabled never counts in favor of anything. They're still a seated member, and count in the whole. Enabling the account makes them count again.
- An offer isn't accepted once it has been withdrawn, or the date of any of its installments has passed. The accountant enters it again with new dates.
- No member outside the majority can hold up an acceptance. It goes through as long as the supporters that the accountant was shown are still a majority. And while a debt is open, no edit to it can stop a member from withdrawing their sums.
- An offer's installments never change after it's entered.
- Once anyone has given instructions on a debt, its debtor and its amount never change.
- A settlement's record gives each seat's address, and says if the seat hadn't been taken or its account was disabled. Older records don't, and stay as they are.
- A debt is settled at most once. Once it's settled or closed, nothing about it changes.
- Every change to a case's committee, debts, instructions or offers, and each proposal, answer and withdrawal, is in its history once, with who made it and when. The history holds nothing else but the case's opening, and nobody can edit it.

## Other rules
- "Today" is the date in the case's time zone. That and the currency are chosen when the case is opened, and never change.
- A deadline is a calendar date that the member chooses, and it doesn't move. The form offers "1 month", "1 year" and so on, counted from the day that it's filled in.
- A new deadline or installment can be today, but no earlier.
- The instructions of someone who has left the committee no longer count, and don't come back if they're appointed again. Someone whose account is disabled still gets the case's mail. The case's screens say that they're disabled, and its history doesn't.
- Everyone on a case sees each member's instructions and answers, and the email address of each seat, and an invitee sees the accountant's.
- The marks that change the direction of text count as control characters. A name that only looks like another, such as "Bank." beside "Bank", gets a seat of its own.
- A member's comment is only for people to read, and makes no difference to the count.
- The open proposals are on the committee's screen, and one to close a debt is on that debt's too. One that has ended is only in the history, which has no entry for its ending by itself.
- A proposal awaits a member until they've answered it. An answer can be changed, but not taken back. Answers and withdrawals aren't mailed.
- The same change can be proposed twice. A proposal that the rules for its change now refuse stays open, until it's withdrawn.
- If a first seat is taken, or first instructions are given, while the accountant's form is open, saving it makes a proposal.
- The history shows each background and comment as it was saved, apart from comments that were saved before it began to keep them. Instructions still stand after a background changes.
- A sum or an offer may be more than the debt, as with interest or costs.
- A debt can have several offers open at once. Revising one withdraws it and enters another, and the history shows both.
- An offer that's being typed is kept on the accountant's device until they save it, cancel it or sign out.
- The accountant can close a debt with no settlement, as when it's paid in full or was entered by mistake, and has to say why.
- Everyone on a case is emailed when someone else makes a proposal, appoints or removes a member, declines or resigns a seat, enters or accepts an offer, or closes a debt. Whoever is removed is emailed too, even if they hadn't taken their seat. Only a day's first new debt is announced. The app's mail names no debtor and no sum, and so quotes no reason, note or comment. It does give the company's and the creditors' names, as they were typed.
- A member who faces removal can read the reason while it's a proposal. Once they're removed the app doesn't show it, and their mail says to ask the accountant.
- One person can appoint up to 100 members a day, since each is sent an email. A proposal uses one up only when it's carried out, and can't be made while none are left.
- One person can make up to 2,000 changes a day, in all their cases together, so that one account can't quickly fill the server. A revised offer counts as two, and each proposal and answer as one. Nobody else can use up their limit. These days end at midnight UTC.
- A committee has up to 25 seats, a member states up to 8 sums for a debt, and an offer has up to 120 installments.
