// What the accounts say of the people on a case. Accounts aren't in the State.
import server/members { Members }
import ../share/support { Tenure }
import ./rows { Seat }

// A user's email address, spelled as a seat has it. Nobody can sign in until they've shown that the
// address is theirs, apart from the admin that ADMIN_EMAIL adds.
pub fn address_of(accounts: Members, user_id: Str) -> Text? {
  // The rules and the code both go by this. If it dropped a tag or a dot, they would both let
  // someone take a seat that was meant for another mailbox.
  claim if result is some(address) {
    accounts.get(user_id) is some(account) and address.equals_no_case_ascii(account.name)
  }

  accounts.get(user_id).map(account => account.name.lower_ascii())
}

pub fn tenure_of(accounts: Members, seat: Seat) -> Tenure {
  claim (result is :invited) == (seat.holder_id is none)
  claim (result is :disabled)
    == (seat.holder_id is some(id) and accounts.get(id) is some(account) and account.disabled)

  holder_id = seat.holder_id else return :invited
  if accounts.get(holder_id)?.disabled == true { :disabled } else { :active }
}
