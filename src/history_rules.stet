// The rules that tie a case's history to what happened in it. Each row that changes has one new
// entry that tells of it, and each new entry tells of a row that changed.
import server/private_rows { Private, Reader }
import ../share/agreement { Answer }
import ../share/support
import ./rows { Debt, Ending, Entry, Event, GeneralInstructions, Offer, Proposal, Seat, Standing }
import ./rules { ReaderFor }
import ./state { State, opened }

// Who is making a change, and when.
pub data Signature { user_id: Text, address: Text?, at: Moment }

pub fn entries_are_signed(
  before: State,
  after: State,
  by: Signature,
  reader_for: ReaderFor,
) -> Bool {
  after.history.all_changes(before.history, ((case_id, _), _, row) => {
    entry = row?.read(reader_for(case_id)) else return false
    entry.author_id == by.user_id and entry.at == by.at
  })
}

// ## Every change has its entry

pub fn changes_are_recorded(
  before: State,
  after: State,
  by: Signature,
  reader_for: ReaderFor,
) -> Bool {
  cases = after.cases.all_changes(before.cases, (case_id, _, _) => {
    is_told_once(before, after, by, case_id, none, :opened)
  })

  seats = after.seats.all_changes(before.seats, ((case_id, _), was, now) => {
    (reader, is_accountant) = (reader_for(case_id), before.is_accountant(by.user_id, case_id))
    times_told = after.history.total_change(before.history, row => {
      if row.read(reader) is some(entry) and tells_of_seat(entry, by, is_accountant, was, now) {
        1
      } else {
        0
      }
    })

    times_told == 1
  })

  debts = after.debts.all_changes(before.debts, ((case_id, debt_id), was, now) => {
    reader = reader_for(case_id)
    event = debt_event(opened(was, reader), opened(now, reader)) else return false
    is_told_once(before, after, by, case_id, debt_id, event)
  })

  instructions = after.instructions.all_changes(before.instructions, (key, was, now) => {
    (case_id, debt_id, seat_id) = key
    (seat, reader) = (before.seats.get((case_id, seat_id)), reader_for(case_id))
    event = instructions_event(seat, opened(was, reader), opened(now, reader)) else return false
    is_told_once(before, after, by, case_id, debt_id, event)
  })

  offers = after.offers.all_changes(before.offers, ((case_id, debt_id, number), _, now) => {
    event = offer_event(number, opened(now, reader_for(case_id))) else return false
    is_told_once(before, after, by, case_id, debt_id, event)
  })

  withdrawals = after.withdrawals.all_changes(before.withdrawals, (key, _, _) => {
    (case_id, debt_id, number) = key
    is_told_once(before, after, by, case_id, debt_id, :withdrew_offer(number))
  })

  cases and seats and debts and instructions and offers and withdrawals
}

pub fn proposals_are_recorded(
  before: State,
  after: State,
  by: Signature,
  reader_for: ReaderFor,
) -> Bool {
  proposals = after.proposals.all_changes(before.proposals, ((case_id, number), _, now) => {
    proposal = opened(now, reader_for(case_id)) else return false
    is_told_once(before, after, by, case_id, proposal.debt_id(), :proposed(number, proposal))
  })

  answers = after.answers.all_changes(before.answers, ((case_id, number, seat_id), _, now) => {
    reader = reader_for(case_id)
    proposal = opened(before.proposals.get((case_id, number)), reader) else return false
    seat = before.seats.get((case_id, seat_id))
    event = answer_event(number, seat, opened(now, reader)) else return false
    is_told_once(before, after, by, case_id, proposal.debt_id(), event)
  })

  endings = after.endings.all_changes(before.endings, ((case_id, number), _, now) => {
    proposal =
      opened(before.proposals.get((case_id, number)), reader_for(case_id)) else return false
    ending = now else return false
    is_told_once(
      before,
      after,
      by,
      case_id,
      proposal.debt_id(),
      ending_event(number, proposal, ending),
    )
  })

  proposals and answers and endings
}

pub fn lines_are_recorded(
  before: State,
  after: State,
  by: Signature,
  reader_for: ReaderFor,
) -> Bool {
  after.lines.all_changes(before.lines, (key, _, now) => {
    event = lines_event(before.seats.get(key), opened(now, reader_for(key.0))) else return false
    is_told_once(before, after, by, key.0, none, event)
  })
}

pub fn is_told_once(
  before: State,
  after: State,
  by: Signature,
  case_id: Str,
  debt_id: Str?,
  event: Event,
) -> Bool {
  expected = Private(case_id, Entry { at: by.at, author_id: by.user_id, event, debt_id })
  after.history.total_change(before.history, row => if row == expected { 1 } else { 0 }) == 1
}

// ## Every entry has its change

pub fn entries_are_true(before: State, after: State, by: Signature, reader_for: ReaderFor) -> Bool {
  after.history.all_changes(before.history, ((case_id, _), _, row) => {
    reader = reader_for(case_id)
    entry = opened(row, reader) else return false
    if entry.event is :proposed(number, _) | :answered(number, _, _) | :withdrew_proposal(number) {
      happened_to_proposal(before, after, reader, number, entry)
    } else if entry.debt_id is some(debt_id) {
      happened_to_debt(before, after, reader, debt_id, entry.event)
    } else if entry.event is :gave_lines(_, _) {
      happened_to_lines(before, after, reader, entry.event)
    } else {
      happened_to_case(before, after, by, case_id, entry)
    }
  })
}

fn happened_to_case(
  before: State,
  after: State,
  by: Signature,
  case_id: Str,
  entry: Entry,
) -> Bool {
  if entry.event is :opened {
    return after.cases.has(case_id) and not before.cases.has(case_id)
  }

  is_accountant = before.is_accountant(by.user_id, case_id)
  fits_no_seat = after.seats.all_changes(before.seats, (key, was, now) => {
    key.0 != case_id or not tells_of_seat(entry, by, is_accountant, was, now)
  })

  not fits_no_seat
}

fn happened_to_lines(before: State, after: State, reader: Reader, event: Event) -> Bool {
  fits_no_row = after.lines.all_changes(before.lines, (key, _, now) => {
    key.0 != reader.owner or lines_event(before.seats.get(key), opened(now, reader)) != event
  })

  not fits_no_row
}

fn happened_to_debt(
  before: State,
  after: State,
  reader: Reader,
  debt_id: Str,
  event: Event,
) -> Bool {
  case_id = reader.owner
  match event {
    :entered_debt(_) | :corrected_debt(_) | :closed_debt(_) | :accepted(_, _, _) => {
      was = opened(before.debts.get((case_id, debt_id)), reader)
      now = opened(after.debts.get((case_id, debt_id)), reader)
      was != now and debt_event(was, now) == event
    }
    :gave_instructions(_, _) | :excluded_debt(_) | :returned_to_lines(_) => {
      fits_no_row = after.instructions.all_changes(before.instructions, (key, was, now) => {
        seat = before.seats.get((case_id, key.2))
        key.0 != case_id
          or key.1 != debt_id
          or instructions_event(seat, opened(was, reader), opened(now, reader)) != event
      })

      not fits_no_row
    }
    :entered_offer(number, _) => {
      key = (case_id, debt_id, number)
      not before.offers.has(key)
        and offer_event(number, opened(after.offers.get(key), reader)) == event
    }
    :withdrew_offer(number) => {
      key = (case_id, debt_id, number)
      after.withdrawals.has(key) and not before.withdrawals.has(key)
    }
    :opened
      | :appointed(_, _)
      | :took_seat(_)
      | :declined(_)
      | :resigned(_)
      | :removed(_, _)
      | :instructed(_, _)
      | :gave_lines(_, _)
      | :proposed(_, _)
      | :answered(_, _, _)
      | :withdrew_proposal(_) => false
  }
}

fn happened_to_proposal(
  before: State,
  after: State,
  reader: Reader,
  number: Int,
  entry: Entry,
) -> Bool {
  case_id = reader.owner
  key = (case_id, number)
  proposal = opened(after.proposals.get(key), reader) else return false
  if entry.debt_id != proposal.debt_id() { return false }
  match entry.event {
    :proposed(_, told) => told == proposal and not before.proposals.has(key)
    :withdrew_proposal(_) =>
      after.endings.get(key) is some(:withdrawn) and not before.endings.has(key)
    else => {
      fits_no_row = after.answers.all_changes(before.answers, (changed, _, now) => {
        changed.0 != case_id
          or changed.1 != number
          or answer_event(number, before.seats.get((case_id, changed.2)), opened(now, reader))
            != entry.event
      })

      not fits_no_row
    }
  }
}

// ## What an entry has to say

// A removal's reason is kept nowhere else, so there's nothing to compare it with.
fn tells_of_seat(entry: Entry, by: Signature, is_accountant: Bool, was: Seat?, now: Seat?) -> Bool {
  if entry.debt_id is not none { return false }
  match (was, now) {
    (none, none) => false
    (none, some(seat)) => entry.event == :appointed(seat.creditor, seat.email)
    (some(_), some(seat)) =>
      entry.event == :took_seat(seat.creditor) and seat.holder_id == by.user_id
    (some(seat), none) => match entry.event {
      :removed(creditor, _) => creditor == seat.creditor and is_accountant
      :resigned(creditor) => creditor == seat.creditor and seat.holder_id == by.user_id
      :declined(creditor) =>
        creditor == seat.creditor and seat.holder_id is none and by.address == seat.email
      else => false
    }
  }
}

// This and the next four return none for a change that no event describes.
fn debt_event(was: Debt?, now: Debt?) -> Event? {
  Debt { particulars, outcome, .. } = try now
  match outcome {
    :open if was is none => :entered_debt(particulars)
    :open => :corrected_debt(particulars)

    // The entries below give no particulars, so an edit to those would go untold.
    _ if was?.particulars != particulars => none
    :closed(reason) => :closed_debt(reason)
    :settled(settlement) => :accepted(
      settlement.offer_number,
      support.count_satisfied(settlement.schedule, settlement.committee),
      settlement.committee.size,
    )
  }
}

fn instructions_event(seat: Seat?, was: Standing?, now: Standing?) -> Event? {
  creditor = (try seat).creditor
  Standing { instructions, is_dropped, .. } = try now
  had_their_own = was?.is_dropped == false
  if is_dropped {
    if had_their_own { :returned_to_lines(creditor) } else { none }
  } else if not had_their_own and instructions == rows.Instructions {} {
    :excluded_debt(creditor)
  } else {
    :gave_instructions(creditor, instructions)
  }
}

fn lines_event(seat: Seat?, now: GeneralInstructions?) -> Event? {
  :gave_lines((try seat).creditor, (try now).lines)
}

fn offer_event(number: Int, now: Offer?) -> Event? {
  :entered_offer(number, support.total((try now).schedule))
}

fn answer_event(number: Int, seat: Seat?, now: Answer?) -> Event? {
  :answered(number, (try seat).creditor, try now)
}

// A proposal that's carried out is told by the change itself, which therefore has to be made.
fn ending_event(number: Int, proposal: Proposal, ending: Ending) -> Event {
  if ending is :withdrawn { return :withdrew_proposal(number) }
  match proposal {
    :appoint(creditor, email) => :appointed(creditor, email)
    :remove(_, creditor, reason) => :removed(creditor, reason)
    :close(_, reason) => :closed_debt(reason)
  }
}
