// Recording that an offer is accepted, which settles its debt.
import calls
import time
import server/backend { Tx, User }
import ../share/support { Position, Schedule }
import ./access
import ./history
import ./rows { Debt, Settlement }
import ./state { State }

// `supporters` are the creditors whom the accountant was shown in favor. They can only stop an
// acceptance, since the count is made afresh, in the same transaction that saves the settlement.
export mutation accept(
  user: User,
  edit db: State,
  edit tx: Tx,
  case_id: Text,
  debt_id: Text,
  number: Int,
  supporters: List<Text>,
) {
  viewer = access.accountant_for(db, user, case_id)
  debt = access.open_debt(db, viewer, debt_id)
  schedule = access.offer(db, viewer, debt_id, number).schedule
  today = viewer.case.today(tx.now)
  committee = access.committee_on(db, tx.members, viewer, debt_id, today)
  is_withdrawn = access.is_withdrawn(db, viewer, debt_id, number)
  check_authority(schedule, is_withdrawn, committee, today)
  check_still_as_seen(schedule, committee, supporters)

  settlement = Settlement { offer_number: number, schedule, committee, accepted_at: tx.now }
  db.debts.put(viewer.key(debt_id), viewer.own(Debt { ..debt, outcome: :settled(settlement) }))
  event: rows.Event =
    :accepted(number, support.count_satisfied(schedule, committee), committee.size)
  history.record(edit db, edit tx, case_id, event, debt_id: debt_id)
}

fn check_authority(
  schedule: Schedule,
  is_withdrawn: Bool,
  committee: [Position],
  today: time.Date,
) {
  // Refusing everything would keep the rules too, so this says exactly when an offer gets through.
  claim succeeds
    == (not is_withdrawn
      and (every installment in schedule { installment.due >= today })
      and committee.count(it => support.satisfies(schedule, it.terms)) * 2 > committee.size)

  match support.status_of(schedule, is_withdrawn, committee, today) {
    :carried => {}
    :withdrawn => fail calls.invalid("This offer has been withdrawn.")
    :lapsed =>
      fail calls.invalid("One of this offer's dates has passed. Enter it again with new dates.")
    :short => {
      (satisfied, needed) =
        (support.count_satisfied(schedule, committee), support.majority_of(committee.size))
      fail calls.invalid(
        "This offer doesn't have a majority. It satisfies {satisfied} of {committee.size}, and needs {needed}."
      )
    }
  }
}

// The accountant decided on the strength of the supporters who were `shown`, so those have to be
// enough. To stop at any other change would give a veto to a member who kept making changes.
fn check_still_as_seen(schedule: Schedule, committee: [Position], shown: [Text]) {
  claim succeeds
    == (committee.count(it => shown.has(it.creditor) and support.satisfies(schedule, it.terms)) * 2
      > committee.size)

  lasting = support.count_satisfied(schedule, committee.filter(it => shown.has(it.creditor)))
  if lasting < support.majority_of(committee.size) {
    fail calls.invalid(
      "The committee or its instructions have just changed. Check the count, and then accept again."
    )
  }
}
