// A debt's file, which is all that the people on its case can see about it.
import time
import server/backend { Now, Request, User }
import server/members { Members }
import ../share/coverage { Lines, Sums }
import ../share/support { OfferStatus, Position, Schedule, Tenure }
import ./access { Viewer }
import ./fixing { why_fixed }
import ./holders
import ./rows { Debt, Instructions, Offer, Outcome, Particulars, Seat }
import ./state { State }

// `instructions` are the member's own on this debt, and `since` is when they last changed those.
// `sums` come from them, or else from their lines. `coming_lines` will count once the debt has
// waited, and are only filled in for the debt's own screens.
pub data MemberStance {
  key seat_id: Text,
  creditor: Text,
  tenure: Tenure,
  is_you: Bool,
  instructions: Instructions?,
  since: Moment?,
  sums: Sums,
  coming_lines: Lines = [],
}

pub data ShownOffer {
  key number: Int,
  schedule: Schedule,
  note: Text,
  entered_at: Moment,
  status: OfferStatus,
}

// `is_fixed` says that the debtor and the amount can't be corrected now. `committee` is what
// offers are counted against, and `members` has the rest of what's shown about the same seats.
// `as_of` is the day that the debt was settled, or else today. `end_of_wait` is the first day on
// which general instructions can cover it, if that's still to come.
pub data DebtFile {
  key id: Text,
  particulars: Particulars,
  is_fixed: Bool,
  outcome: Outcome,
  members: List<MemberStance>,
  committee: List<Position>,
  offers: List<ShownOffer>,
  today: time.Date,
  as_of: time.Date,
  end_of_wait: time.Date?,
}

pub fn file_for(
  db: State,
  accounts: Members,
  viewer: Viewer,
  id: Str,
  today: time.Date,
) -> DebtFile {
  // The screen lists `members` and counts `committee`, so they have to say the same of each seat.
  claim if succeeds {
    result.members.size == result.committee.size
      and (every i, member in result.members {
        Position { creditor, terms, lines, .. } = result.committee[i]
        creditor == member.creditor
          and (if member.tenure is :disabled {
            terms.is_empty()
          } else {
            terms == member.sums.terms and lines == member.sums.lines
          })
      })
  }

  debt = access.debt(db, viewer, id)
  Debt { particulars, outcome, .. } = debt
  members = stances_on(db, accounts, viewer, id, today)
  committee = access.committee_on(db, accounts, viewer, id, today)
  prove members.size == committee.size
  offers = access.offer_numbers(db, viewer, id).map(number => {
    Offer { schedule, note, entered_at } = access.offer(db, viewer, id, number)
    status =
      support.status_of(schedule, access.is_withdrawn(db, viewer, id, number), committee, today)
    ShownOffer { number, schedule, note, entered_at, status }
  })

  as_of = if outcome is :settled(settlement) {
    viewer.case.today(settlement.accepted_at)
  } else {
    today
  }

  is_covered = members.any(member => member.sums.are_from_lines())
  DebtFile {
    id,
    particulars,
    is_fixed: why_fixed(db, viewer, id, today, is_covered) is not none,
    outcome,
    members,
    committee,
    offers,
    today,
    as_of,
    end_of_wait: debt.end_of_wait(today),
  }
}

// Every seat, in order. The claim lets `file_for` tell from these whether a line covers the debt.
fn stances_on(
  db: State,
  accounts: Members,
  viewer: Viewer,
  debt_id: Str,
  today: time.Date,
) -> List<MemberStance> {
  claim result.any(member => member.sums.are_from_lines())
    == access.is_under_a_line(db, viewer, debt_id, today)

  stances = access.seats(db, viewer)
    .map(((seat_id, seat)) => stance_of(db, accounts, viewer, debt_id, seat_id, seat, today))
  prove every member in stances {
    if member.sums.are_from_lines() {
      member.sums.lines.has(member.sums.lines[0])
        and access.is_under_a_line(db, viewer, debt_id, today)
    }
  }

  stances
}

fn stance_of(
  db: State,
  accounts: Members,
  viewer: Viewer,
  debt_id: Str,
  seat_id: Str,
  seat: Seat,
  today: time.Date,
) -> MemberStance {
  standing = access.standing(db, viewer, debt_id, seat_id)
  MemberStance {
    seat_id,
    creditor: seat.creditor,
    tenure: holders.tenure_of(accounts, seat),
    is_you: viewer.seat_id == seat_id,
    instructions: rows.in_force(standing),
    since: standing?.since,
    sums: access.sums_of(db, viewer, debt_id, seat_id, today),
  }
}

export query one(user: User, request: Request, now: Now, case_id: Text, id: Text) -> DebtFile {
  state.read_with_accounts(request, (db, accounts) => {
    viewer = access.viewer_for(db, user, case_id)
    var file = file_for(db, accounts, viewer, id, viewer.case.today(now))
    if file.end_of_wait is some(day) {
      for edit member in file.members {
        member.coming_lines = access.sums_of(db, viewer, id, member.seat_id, day).lines
      }
    }

    file
  })
}
