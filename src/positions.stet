// Whose sums count on a debt: a member's own, or else those of their lines that cover it.
import time
import server/members { Members }
import server/private_rows { Reader }
import ../share/coverage { GeneralLine, Sums }
import ../share/support { Occupant, Position }
import ./holders { tenure_of }
import ./rows
import ./rules
import ./state { State, opened }

// This takes no account of whether the member is disabled.
pub fn sums_of(db: State, reader: Reader, debt_id: Str, seat_id: Str, today: time.Date) -> Sums {
  spec own_row = opened(db.instructions.row((reader.owner, debt_id, seat_id)), reader)
  spec given = opened(db.lines.row((reader.owner, seat_id)), reader)
  spec subject = opened(db.debts.row((reader.owner, debt_id)), reader)

  // A member's own instructions replace all their lines, whatever they say.
  claim if own_row is some(row) and not row.is_dropped {
    result.terms == row.instructions.terms and result.lines.is_empty()
  } else {
    result.terms.size == result.lines.size
  }

  // Otherwise their lines count on an open debt that has waited, and is within the line's limit.
  claim every line: GeneralLine {
    result.lines.has(line)
      == (own_row?.is_dropped != false
        and given is some(general)
        and general.lines.has(line)
        and subject is some(debt)
        and debt.outcome is :open
        and debt.particulars.amount <= line.limit
        and (if debt.stated_on is some(day) { today.day_number() - day.day_number() >= 7 }))
  }

  // And each one's sum is what the line asks of this debt today.
  claim every i, line in result.lines {
    subject is some(debt) and result.terms[i] == line.term_for(debt.particulars.amount, today)
  }

  standing = opened(db.instructions.get((reader.owner, debt_id, seat_id)), reader)
  if rows.in_force(standing) is some(own) { return Sums { terms: own.terms } }
  general = opened(db.lines.get((reader.owner, seat_id)), reader) else return Sums {}
  debt = opened(db.debts.get((reader.owner, debt_id)), reader) else return Sums {}
  if debt.outcome is not :open or not debt.has_waited(today) { return Sums {} }
  owed = debt.particulars.amount
  lines = general.lines.filter(line => owed <= line.limit)
  Sums { terms: lines.map(line => line.term_for(owed, today)), lines }
}

// A member with no instructions on a debt is never taken to support an offer that pays less, or
// later, than one of their lines says, or that's for a larger debt, or one that they've had under
// a week to exclude.
pub proof fn lines_are_never_stretched(
  db: State,
  reader: Reader,
  debt_id: Str,
  seat_id: Str,
  today: time.Date,
  schedule: support.Schedule,
) {
  spec sums = sums_of(db, reader, debt_id, seat_id, today)

  require opened(db.instructions.row((reader.owner, debt_id, seat_id)), reader)?.is_dropped != false
  require support.satisfies(schedule, sums.terms)

  claim opened(db.debts.row((reader.owner, debt_id)), reader) is some(debt)
    and opened(db.lines.row((reader.owner, seat_id)), reader) is some(general)
    and (if debt.stated_on is some(day) { time.days_between(day, today) >= 7 })
    and (any line in general.lines, deadline: time.Date {
      debt.particulars.amount <= line.limit
        and coverage.is_months_after(deadline, line.months, today)
        and support.paid_by(schedule, deadline).units * 100
          >= debt.particulars.amount.units * line.percent
    })
}

// Whether any member's line covers a debt, even a disabled member's.
pub fn is_covered(db: State, reader: Reader, debt_id: Str, today: time.Date) -> Bool {
  claim result == (any seat_id: Text {
    db.seats.row((reader.owner, seat_id)) is not none
      and not sums_of(db, reader, debt_id, seat_id, today).lines.is_empty()
  })

  claim result == is_under_a_line(db, reader, debt_id, today)

  seat_ids = db.seats.all().under(reader.owner).keys().map(key => key.1)
  prove every seat_id in seat_ids {
    if sums_of(db, reader, debt_id, seat_id, today) returns sums and not sums.lines.is_empty() {
      sums.lines.has(sums.lines[0]) and is_under_a_line(db, reader, debt_id, today)
    }
  }

  seat_ids.any(seat_id => sums_of(db, reader, debt_id, seat_id, today).are_from_lines())
}

// The same in terms of the rows alone, for claims that can't assume that `sums_of` returns.
pub spec fn is_under_a_line(db: State, reader: Reader, debt_id: Str, today: time.Date) -> Bool {
  opened(db.debts.row((reader.owner, debt_id)), reader) is some(debt)
    and debt.outcome is :open
    and (if debt.stated_on is some(day) { today.day_number() - day.day_number() >= 7 })
    and (any seat_id: Text, line: GeneralLine {
      db.seats.row((reader.owner, seat_id)) is not none
        and opened(db.instructions.row((reader.owner, debt_id, seat_id)), reader)?.is_dropped
          != false
        and opened(db.lines.row((reader.owner, seat_id)), reader) is some(general)
        and general.lines.has(line)
        and debt.particulars.amount <= line.limit
    })
}

// Where every seat on a case's committee stands on a debt right now. `reader` is the case's.
pub fn committee_on(
  db: State,
  accounts: Members,
  reader: Reader,
  debt_id: Str,
  today: time.Date,
) -> List<Position> {
  // The rules and the code both count by this, so only these claims would notice a mistake in it.
  spec seats = db.seats.all().under(reader.owner).to_list()
  claim result.size == db.seats.count_under(reader.owner)
  claim every i in 0..result.size {
    ((_, seat_id), seat) = seats[i]
    result[i].creditor == seat.creditor
      and result[i].occupant == Occupant { email: seat.email, tenure: tenure_of(accounts, seat) }
      and (if tenure_of(accounts, seat) is :disabled {
        result[i].terms.is_empty() and result[i].lines.is_empty()
      } else {
        result[i].terms == sums_of(db, reader, debt_id, seat_id, today).terms
          and result[i].lines == sums_of(db, reader, debt_id, seat_id, today).lines
      })
  }

  claim rules.omits_disabled(db, accounts, reader.owner, result)

  db.seats.all().under(reader.owner).to_list().map(((key, seat)) => {
    tenure = tenure_of(accounts, seat)
    sums = if tenure is :disabled { Sums {} } else { sums_of(db, reader, debt_id, key.1, today) }
    Position {
      creditor: seat.creditor,
      terms: sums.terms,
      occupant: Occupant { email: seat.email, tenure },
      lines: sums.lines,
    }
  })
}
