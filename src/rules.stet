// The rules that `State.rules` holds every change to. Each looks at the rows that differ between
// `before` and `after`, where a row is none before it's added, and after it's removed.
import server/members { Members }
import server/private_rows { Private, Reader }
import ../share/support { Position }
import ./positions
import ./rows { Proposal, Seat, Settlement }
import ./state { State, opened }
import ./votes

// Gives the Reader for a case. It's passed in so that no query can read a case by calling a rule.
pub type ReaderFor = fn(Str) -> Reader

// ## Cases

// Every sum and date in a case would mean something else in another currency or time zone.
pub fn cases_are_fixed(before: State, after: State, user_id: Str) -> Bool {
  after.cases.all_changes(before.cases, (_, old_case, new_case) => {
    old_case is none and new_case?.accountant_id == user_id
  })
}

// ## Seats

// Whoever is changing a seat.
data Author { id: Text, address: Text?, is_accountant: Bool }

pub fn seats_are_rightful(before: State, after: State, user_id: Str, address: Text?) -> Bool {
  after.seats.all_changes(before.seats, (key, old_seat, new_seat) => {
    author = Author { id: user_id, address, is_accountant: before.is_accountant(user_id, key.0) }
    allows_seat(author, old_seat, new_seat)
  })
}

fn allows_seat(author: Author, old_seat: Seat?, new_seat: Seat?) -> Bool {
  seat = old_seat else {
    // The accountant's own address would add a seat to the whole that nobody could take.
    return author.is_accountant
      and new_seat?.holder_id is none
      and new_seat?.email != author.address
  }

  is_invitee = seat.holder_id is none and author.address == seat.email
  if new_seat is none {
    return author.is_accountant or is_invitee or seat.holder_id == author.id
  }

  is_invitee and not author.is_accountant and new_seat == Seat { ..seat, holder_id: author.id }
}

// The limit is written out, so that a slip in `max_seats` is noticed.
pub fn committees_are_within_limit(before: State, after: State) -> Bool {
  after.seats.all_changes(before.seats, (key, old_seat, _) => {
    old_seat is not none or after.seats.count_under(key.0) <= 25
  })
}

// A creditor's name goes into mail. `Name` can't say this, since older seats may break it.
pub fn new_names_are_one_line(before: State, after: State) -> Bool {
  after.seats.all_new_values(before.seats, seat => seat.creditor, name => rows.is_one_line(name))
}

// Instructions, lines and answers outlive their seat, so a new one under its id would inherit them.
pub fn new_seats_are_blank(before: State, after: State) -> Bool {
  after.seats.all_changes(before.seats, ((case_id, seat_id), old_seat, _) => {
    if old_seat is not none { return true }
    debts = after.debts.all().under(case_id).keys()
    proposals = after.proposals.all().under(case_id).keys()
    debts.all(key => not after.instructions.has((case_id, key.1, seat_id)))
      and not after.lines.has((case_id, seat_id))
      and proposals.all(key => not after.answers.has((case_id, key.1, seat_id)))
  })
}

// ## Debts

fn is_open(db: State, reader: Reader, debt_id: Str) -> Bool {
  opened(db.debts.get((reader.owner, debt_id)), reader)?.outcome is some(:open)
}

pub fn debts_are_the_accountants(
  before: State,
  after: State,
  user_id: Str,
  reader_for: ReaderFor,
) -> Bool {
  after.debts.all_changes(before.debts, ((case_id, debt_id), old_row, new_row) => {
    before.is_accountant(user_id, case_id)
      and new_row?.owner == case_id
      and (old_row is none or is_open(before, reader_for(case_id), debt_id))
  })
}

// Whether a debt has ever had instructions, or a line covers it now. This doesn't call
// `fixing.why_fixed`, so that a slip there is noticed.
fn is_fixed(db: State, reader: Reader, debt_id: Str, now: Moment) -> Bool {
  db.has_instructions(reader.owner, debt_id)
    or (db.cases.get(reader.owner) is some(case)
      and positions.is_covered(db, reader, debt_id, case.today(now)))
}

pub fn fixed_debts_are_not_restated(
  before: State,
  after: State,
  now: Moment,
  reader_for: ReaderFor,
) -> Bool {
  after.debts.all_changes(before.debts, ((case_id, debt_id), old_row, new_row) => {
    if old_row is none { return true }
    reader = reader_for(case_id)
    was = opened(old_row, reader)?.particulars else return false
    saved = opened(new_row, reader)?.particulars else return false
    (saved.debtor == was.debtor and saved.amount == was.amount)
      or not is_fixed(before, reader, debt_id, now)
  })
}

// An offer doesn't say who made it, so it would be accepted in the new debtor's name.
pub fn offers_keep_their_debtor(before: State, after: State, reader_for: ReaderFor) -> Bool {
  after.debts.all_changes(before.debts, ((case_id, debt_id), old_row, new_row) => {
    was = opened(old_row, reader_for(case_id))?.particulars else return true
    opened(new_row, reader_for(case_id))?.particulars.debtor == was.debtor
      or not before.has_standing_offer(case_id, debt_id)
  })
}

// So `stated_on` really is the day since which a debtor and an amount have stood.
pub fn waits_start_afresh(before: State, after: State, now: Moment, reader_for: ReaderFor) -> Bool {
  after.debts.all_changes(before.debts, ((case_id, _), old_row, new_row) => {
    debt = opened(new_row, reader_for(case_id)) else return false
    if opened(old_row, reader_for(case_id)) is some(was)
        and was.particulars.debtor == debt.particulars.debtor
        and was.particulars.amount == debt.particulars.amount {
      return debt.stated_on == was.stated_on
    }

    before.cases.get(case_id) is some(case) and debt.stated_on == case.today(now)
  })
}

// Members who agreed to write off one debtor's sum haven't agreed to write off another.
pub fn restated_debts_lose_their_proposals(
  before: State,
  after: State,
  reader_for: ReaderFor,
) -> Bool {
  after.debts.all_changes(before.debts, ((case_id, _), old_row, new_row) => {
    was = opened(old_row, reader_for(case_id)) else return true
    debt = opened(new_row, reader_for(case_id)) else return false
    if debt.particulars.owing() == was.particulars.owing() {
      return debt.earlier_proposals == was.earlier_proposals
    }

    before.proposals.all().under(case_id).keys().all(key => key.1 <= debt.earlier_proposals)
  })
}

// ## Instructions and lines

pub fn instructions_are_own(
  before: State,
  after: State,
  user_id: Str,
  reader_for: ReaderFor,
) -> Bool {
  after.instructions.all_changes(before.instructions, ((case_id, debt_id, seat_id), _, new_row) => {
    // Removing the row would free the debtor and the amount to change again.
    new_row is not none
      and before.seats.get((case_id, seat_id))?.holder_id == user_id
      and is_open(before, reader_for(case_id), debt_id)
  })
}

pub fn lines_are_own(before: State, after: State, user_id: Str) -> Bool {
  after.lines.all_changes(before.lines, (key, _, _) => before.seats.get(key)?.holder_id == user_id)
}

// ## Offers and settlements

pub fn offers_are_the_accountants(
  before: State,
  after: State,
  user_id: Str,
  reader_for: ReaderFor,
) -> Bool {
  after.offers.all_changes(before.offers, ((case_id, debt_id, _), _, _) => {
    before.is_accountant(user_id, case_id) and is_open(before, reader_for(case_id), debt_id)
  })
    and after.withdrawals.all_changes(before.withdrawals, ((case_id, debt_id, _), _, _) => {
      before.is_accountant(user_id, case_id) and is_open(before, reader_for(case_id), debt_id)
    })
}

pub fn settlements_have_authority(
  before: State,
  after: State,
  accounts: Members,
  now: Moment,
  reader_for: ReaderFor,
) -> Bool {
  after.debts.all_changes(before.debts, ((case_id, debt_id), _, new_row) => {
    reader = reader_for(case_id)
    some(:settled(settlement)) = opened(new_row, reader)?.outcome else return true
    today = before.cases.get(case_id)?.today(now) else return false
    settlement.accepted_at == now
      and is_of_live_offer(before, reader, debt_id, settlement)
      and settlement.committee == positions.committee_on(before, accounts, reader, debt_id, today)
      and support.has_majority(settlement.schedule, settlement.committee)
  })
}

// A member who is locked out can't withdraw their sums, so no settlement may rest on them.
pub fn settlements_leave_out_the_disabled(
  before: State,
  after: State,
  accounts: Members,
  reader_for: ReaderFor,
) -> Bool {
  after.debts.all_changes(before.debts, ((case_id, _), _, new_row) => {
    some(:settled(settlement)) = opened(new_row, reader_for(case_id))?.outcome else return true
    omits_disabled(before, accounts, case_id, settlement.committee)
  })
}

pub fn omits_disabled(db: State, accounts: Members, case_id: Str, committee: [Position]) -> Bool {
  spec listed = db.seats.all().under(case_id).to_list()
  claim result
    == (listed.size == committee.size
      and (every i in 0..listed.size {
        if is_locked_out(accounts, listed[i].1) { committee[i].terms.is_empty() }
      }))

  seats = db.seats.all().under(case_id).to_list()
  if seats.size != committee.size { return false }
  for i, (_, seat) in seats {
    invariant every j in 0..i {
      if is_locked_out(accounts, seats[j].1) { committee[j].terms.is_empty() }
    }

    if is_locked_out(accounts, seat) and not committee[i].terms.is_empty() { return false }
  }

  true
}

fn is_locked_out(accounts: Members, seat: Seat) -> Bool {
  seat.holder_id is some(id) and accounts.get(id)?.disabled == true
}

fn is_of_live_offer(db: State, reader: Reader, debt_id: Str, settlement: Settlement) -> Bool {
  case = db.cases.get(reader.owner) else return false
  key = (reader.owner, debt_id, settlement.offer_number)
  opened(db.offers.get(key), reader)?.schedule == settlement.schedule
    and not db.withdrawals.has(key)
    and not support.has_lapsed(settlement.schedule, case.today(settlement.accepted_at))
}

// ## Proposals

pub fn proposals_are_the_accountants(
  before: State,
  after: State,
  user_id: Str,
  reader_for: ReaderFor,
) -> Bool {
  after.proposals.all_changes(before.proposals, ((case_id, _), _, _) => {
    before.is_accountant(user_id, case_id)
  })
    and after.endings.all_changes(before.endings, ((case_id, number), _, _) => {
      before.is_accountant(user_id, case_id)
        and votes.open_proposal(before, reader_for(case_id), number) is not none
    })
}

pub fn answers_are_own(before: State, after: State, user_id: Str, reader_for: ReaderFor) -> Bool {
  after.answers.all_changes(before.answers, ((case_id, number, seat_id), _, new_row) => {
    new_row is not none
      and before.seats.get((case_id, seat_id))?.holder_id == user_id
      and votes.open_proposal(before, reader_for(case_id), number) is not none
  })
}

// ## The record
// history_rules.stet has the rules for what the history says.

pub fn records_are_final(before: State, after: State) -> Bool {
  after.offers.all_old_rows(before.offers, _ => false)
    and after.withdrawals.all_old_rows(before.withdrawals, _ => false)
    and after.proposals.all_old_rows(before.proposals, _ => false)
    and after.endings.all_old_rows(before.endings, _ => false)
    and after.history.all_old_rows(before.history, _ => false)
}

// A deadline that has passed since it was saved may stay.
pub fn dates_are_current(before: State, after: State, now: Moment, reader_for: ReaderFor) -> Bool {
  instructions = after.instructions.all_changes(before.instructions, (key, old_row, new_row) => {
    today = before.cases.get(key.0)?.today(now) else return false
    standing = opened(new_row, reader_for(key.0)) else return false
    kept = opened(old_row, reader_for(key.0))?.instructions.terms else []
    standing.since == now
      and standing.instructions.terms.all(term => term.deadline >= today or kept.has(term))
  })

  offers = after.offers.all_changes(before.offers, (key, _, new_row) => {
    today = before.cases.get(key.0)?.today(now) else return false
    offer = opened(new_row, reader_for(key.0)) else return false
    offer.entered_at == now and not support.has_lapsed(offer.schedule, today)
  })

  instructions and offers
}

// ## What needs the committee's agreement

pub fn carried_proposals_are_agreed(
  before: State,
  after: State,
  accounts: Members,
  reader_for: ReaderFor,
) -> Bool {
  after.endings.all_changes(before.endings, ((case_id, number), _, ending) => {
    ending is not some(:carried_out)
      or votes.has_agreed(before, accounts, reader_for(case_id), number)
  })
}

pub fn appointments_and_removals_are_proposed(
  before: State,
  after: State,
  user_id: Str,
  address: Text?,
  reader_for: ReaderFor,
) -> Bool {
  after.seats.all_changes(before.seats, ((case_id, seat_id), old_seat, new_seat) => {
    if not before.has_seated_member(case_id) { return true }
    reader = reader_for(case_id)
    match (old_seat, new_seat) {
      (none, some(seat)) =>
        carries_out(before, after, reader, it => it == :appoint(seat.creditor, seat.email))
      (some(seat), none) => {
        is_leaving = seat.holder_id == user_id or (seat.holder_id is none and address == seat.email)
        is_leaving
          or carries_out(before, after, reader, it => it is :remove(id, _, _) and id == seat_id)
      }
      else => true
    }
  })
}

pub fn closings_are_proposed(
  before: State,
  after: State,
  now: Moment,
  reader_for: ReaderFor,
) -> Bool {
  after.debts.all_changes(before.debts, ((case_id, debt_id), _, new_row) => {
    reader = reader_for(case_id)
    some(:closed(reason)) = opened(new_row, reader)?.outcome else return true
    not before.has_seated_member(case_id)
      or not is_fixed(before, reader, debt_id, now)
      or carries_out(before, after, reader, it => it == :close(debt_id, reason))
  })
}

// Whether this very change carries out one of the case's proposals that `fits`.
fn carries_out(before: State, after: State, reader: Reader, fits: fn(Proposal) -> Bool) -> Bool {
  none_fits = after.endings.all_changes(before.endings, (key, _, ending) => {
    proposal = opened(before.proposals.get(key), reader) else return true
    key.0 != reader.owner or ending is not some(:carried_out) or not fits(proposal)
  })

  not none_fits
}

// ## Invariants
// A new release also tests these on all the saved rows.

// A row with another owner couldn't be read, so a member's instructions would count as none.
pub fn rows_belong_to_their_case(before: State, after: State) -> Bool {
  State { debts, instructions, lines, offers, history, proposals, answers, .. } = after
  debts.all_changes(before.debts, (key, _, row) => belongs_to(key.0, row))
    and instructions.all_changes(before.instructions, (key, _, row) => belongs_to(key.0, row))
    and lines.all_changes(before.lines, (key, _, row) => belongs_to(key.0, row))
    and offers.all_changes(before.offers, (key, _, row) => belongs_to(key.0, row))
    and history.all_changes(before.history, (key, _, row) => belongs_to(key.0, row))
    and proposals.all_changes(before.proposals, (key, _, row) => belongs_to(key.0, row))
    and answers.all_changes(before.answers, (key, _, row) => belongs_to(key.0, row))
}

fn belongs_to<T>(case_id: Str, row: Private<T>?) -> Bool { row is none or row?.owner == case_id }

// This compares the holders themselves, so it holds even if people can one day change address.
pub fn seats_are_one_each(before: State, after: State) -> Bool {
  after.seats.all_changes(before.seats, (key, old_seat, new_seat) => {
    seat = new_seat else return true
    after.seats.all().under(key.0).keys().all(other_key => {
      other = after.seats.get(other_key) else return true
      other_key == key or not starts_to_share(old_seat, seat, other)
    })
  })
}

// Whether a seat has just been given something that `other` has.
fn starts_to_share(old_seat: Seat?, seat: Seat, other: Seat) -> Bool {
  (seat.email == other.email and seat.email != old_seat?.email)
    or (seat.creditor == other.creditor and seat.creditor != old_seat?.creditor)
    or (seat.holder_id is some(id) and id == other.holder_id and id != old_seat?.holder_id)
}
