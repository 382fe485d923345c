// The rows that the server saves. A form shows the message that follows each `where`.
import time
import tzdata
import ../share/agreement { Answer }
import ../share/coverage { Lines }
import ../share/money { Amount, Currency, Money }
import ../share/support { Position, Schedule, Terms }

pub type Name = Text
  where not it.is_blank() and it.char_count() <= 100, "Enter a name of up to 100 characters."

// Whether a name has no line break or other control character, such as one that reverses text.
pub fn is_one_line(name: Str) -> Bool { not name.chars.any(char => char.is_unsafe_to_print()) }

pub type Reference = Text where it.char_count() <= 60, "Keep the reference to 60 characters."

// The winding up of one company.
pub data Case {
  company: Name,
  reference: Reference,
  currency: Currency,
  time_zone: Text,
  accountant_id: Text,
}

// A deadline has to pass at the same moment for everyone on a case, wherever they are.
pub fn Case.today(self, now: Moment) -> time.Date {
  zone = tzdata.load(@time_zone) else panic("a case's time zone is checked when it's opened")
  zone.to_local(now).date
}

pub const max_seats = 25

// A creditor's place on a case's committee. It counts from when it's made, though `holder_id` is
// none until the owner of `email` takes it.
pub data Seat { creditor: Name, email: Text, holder_id: Text? = none }

pub type Reason = Text
  where not it.is_blank() and it.char_count() <= 500, "Give a reason, in up to 500 characters."

pub type Note = Text where it.char_count() <= 2_000, "Keep this to 2,000 characters."

pub data Particulars { debtor: Name, amount: Amount, background: Note = "" }

// What a member's instructions are about. It's fixed once anyone has given some.
pub data Owing { debtor: Name, amount: Amount }

pub fn Particulars.owing(self) -> Owing { Owing { debtor: @debtor, amount: @amount } }

// An accepted offer, with every seat's instructions as they stood at that moment.
pub data Settlement {
  offer_number: Int,
  schedule: Schedule,
  committee: List<Position>,
  accepted_at: Moment,
}

pub type Outcome = open | settled(Settlement) | closed(reason: Reason)

// `stated_on` is the day that the debtor and the amount were entered, or last changed. It's none
// for a debt from before there were general instructions. The case's first `earlier_proposals` were
// made before the last such change, so one to close this debt was about something else.
pub data Debt {
  particulars: Particulars,
  outcome: Outcome = :open,
  stated_on: time.Date? = none,
  earlier_proposals: Int = 0,
}

// This gives members time to exclude a debt from their general instructions.
const days_to_wait = 7

pub fn Debt.has_waited(self, today: time.Date) -> Bool {
  claim result == (if @stated_on is some(day) { today.day_number() - day.day_number() >= 7 })

  stated_on = @stated_on else return true
  time.days_between(stated_on, today) >= days_to_wait
}

// The first day on which general instructions can cover the debt, if that's still to come.
pub fn Debt.end_of_wait(self, today: time.Date) -> time.Date? {
  if @has_waited(today) { none } else { (try @stated_on).plus_days(days_to_wait) }
}

// A member would accept any one of `terms`.
pub data Instructions { terms: Terms = [], comment: Note = "" }

// `is_dropped` says that the member has gone back to their lines. The row stays, since the debt has
// still had instructions.
pub data Standing { instructions: Instructions, since: Moment, is_dropped: Bool = false }

// A member's own instructions on a debt, which replace their lines there.
pub fn in_force(standing: Standing?) -> Instructions? {
  if standing is some(row) and not row.is_dropped { row.instructions } else { none }
}

// What a member would accept for every debt on which they have no instructions of their own.
pub data GeneralInstructions { lines: Lines }

pub data Offer { schedule: Schedule, note: Note, entered_at: Moment }

// A change that the accountant can only make with the committee's agreement.
pub type Proposal =
  | appoint(creditor: Name, email: Text)
  | remove(seat_id: Text, creditor: Text, reason: Reason)
  | close(debt_id: Text, reason: Reason)

pub fn Proposal.debt_id(self) -> Text? {
  if self is :close(id, _) { id } else { none }
}

// How the accountant ended a proposal.
pub type Ending = carried_out | withdrawn

// Something that happened in a case.
pub type Event =
  | opened
  | appointed(creditor: Text, email: Text)
  | took_seat(creditor: Text)
  | declined(creditor: Text)
  | resigned(creditor: Text)
  | removed(creditor: Text, reason: Text)
  | entered_debt(particulars: Particulars)
  | corrected_debt(particulars: Particulars)
  | closed_debt(reason: Text)
  | gave_instructions(creditor: Text, instructions: Instructions)
  | instructed(creditor: Text, terms: Terms)  // only in older entries, which kept no comment
  | excluded_debt(creditor: Text)
  | returned_to_lines(creditor: Text)
  | gave_lines(creditor: Text, lines: Lines)
  | entered_offer(number: Int, total: Money)
  | withdrew_offer(number: Int)
  | accepted(number: Int, satisfied: Int, seats: Int)
  | proposed(number: Int, proposal: Proposal)
  | answered(number: Int, creditor: Text, answer: Answer)
  | withdrew_proposal(number: Int)

pub data Entry { at: Moment, author_id: Text, event: Event, debt_id: Text? = none }

// How much of a daily limit has been used.
pub data Allowance { day: time.Date, used: Int }
