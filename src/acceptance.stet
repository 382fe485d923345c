// Recording that an offer is accepted, which settles its debt.
import calls { Seen }
import time
import server/backend { Tx, User }
import ../share/support { Position, Schedule }
import ./access
import ./history
import ./rows { Debt, Settlement }
import ./state { State }

// `seen` is the committee as the accountant's screen had it. It's only compared, and the count is
// made afresh, in the same transaction that saves the settlement.
export mutation accept(
  user: User,
  edit db: State,
  edit tx: Tx,
  case_id: Text,
  debt_id: Text,
  number: Int,
  seen: Seen<List<Position>>,
) {
  viewer = access.accountant_for(db, user, case_id)
  debt = access.open_debt(db, viewer, debt_id)
  schedule = access.offer(db, viewer, debt_id, number).schedule
  committee = access.committee_on(db, viewer, debt_id)
  is_withdrawn = access.is_withdrawn(db, viewer, debt_id, number)
  check_authority(schedule, is_withdrawn, committee, viewer.case.today(tx.now))
  check_still_as_seen(schedule, committee, seen)

  settlement = Settlement { offer_number: number, schedule, committee, accepted_at: tx.now }
  db.debts.put(viewer.key(debt_id), viewer.own(Debt { ..debt, outcome: :settled(settlement) }))
  event: rows.Event =
    :accepted(number, support.count_satisfied(schedule, committee), committee.size)
  history.record(edit db, edit tx, case_id, event, debt_id: debt_id)
}

fn check_authority(
  schedule: Schedule,
  is_withdrawn: Bool,
  committee: [Position],
  today: time.Date,
) {
  // Refusing everything would keep the rules too, so this says exactly when an offer gets through.
  claim succeeds
    == (not is_withdrawn
      and (every installment in schedule { installment.due >= today })
      and committee.count(it => support.satisfies(schedule, it.terms)) * 2 > committee.size)

  match support.status_of(schedule, is_withdrawn, committee, today) {
    :carried => {}
    :withdrawn => fail calls.invalid("This offer has been withdrawn.")
    :lapsed =>
      fail calls.invalid("One of this offer's dates has passed. Enter it again with new dates.")
    :short => {
      (satisfied, needed) =
        (support.count_satisfied(schedule, committee), support.majority_of(committee.size))
      fail calls.invalid(
        "This offer doesn't have a majority. It satisfies {satisfied} of {committee.size}, and needs {needed}."
      )
    }
  }
}

fn check_still_as_seen(schedule: Schedule, committee: List<Position>, seen: Seen<List<Position>>) {
  // While the supporters that the accountant saw are still a majority, nothing that the other
  // members do can hold up the acceptance.
  claim succeeds
    == (committee.count(
      it => support.satisfies(schedule, it.terms)
        and seen.value.any(
          was => was.creditor == it.creditor and support.satisfies(schedule, was.terms)
        )
    ) * 2 > committee.size)

  seen.check_unchanged(
    committee,
    "The committee or its instructions have just changed. Check the count, and then accept again.",
  )
}
