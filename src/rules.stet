// How each kind of row may change, which `State.rules` holds every mutation to. A row is none
// before it's added, and after it's removed.
import ./rows { Case }

// Every sum and date in a case would mean something else in another currency or time zone.
pub fn allows_case(user_id: Str, old_case: Case?, new_case: Case?) -> Bool {
  old_case is none and new_case is some(opened) and opened.accountant_id == user_id
}
