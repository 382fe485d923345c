// How each kind of row may change, which `State.rules` holds every mutation to. A row is none
// before it's added, and after it's removed.
import ./rows { Case, Debt, Seat }

// Whoever is making a change, as the case that it's in knows them.
pub data Author { id: Text, is_accountant: Bool }

// Every sum and date in a case would mean something else in another currency or time zone.
pub fn allows_case(user_id: Str, old_case: Case?, new_case: Case?) -> Bool {
  old_case is none and new_case is some(opened) and opened.accountant_id == user_id
}

// `address` is the author's own email address.
pub fn allows_seat(author: Author, address: Str?, old_seat: Seat?, new_seat: Seat?) -> Bool {
  seat = old_seat else return author.is_accountant and new_seat?.holder_id is none
  is_invitee = seat.holder_id is none and address == seat.email
  if new_seat is none {
    return author.is_accountant or is_invitee or seat.holder_id == author.id
  }

  is_invitee and not author.is_accountant and new_seat == Seat { ..seat, holder_id: author.id }
}

pub fn allows_debt(author: Author, old_debt: Debt?, new_debt: Debt?) -> Bool {
  author.is_accountant and new_debt is not none and (old_debt?.outcome else :open) is :open
}

pub fn stays_same_debt(old_debt: Debt?, new_debt: Debt?) -> Bool {
  old_debt is some(was) and new_debt is some(now) and now.particulars.is_same_debt(was.particulars)
}

pub fn allows_instructions(user_id: Str, seat: Seat?, debt: Debt?) -> Bool {
  seat?.holder_id == user_id and debt?.outcome is some(:open)
}
