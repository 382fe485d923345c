// What the claims in paste_plans.stet and pastes.stet say. Nothing here is built.
import time
import server/backend { Tx }
import server/private_rows { Private }
import ../share/money { Amount }
import ../share/pasting { Row, Rows }
import ./access { Viewer }
import ./debtor_names { is_total, key_of }
import ./history_rules { Signature }
import ./paste_plans { Effect, Plan }
import ./rows { Debt, Entry, Event, Particulars }
import ./state { State }

pub spec fn debt_at(db: State, viewer: Viewer, id: Str) -> Debt? {
  if db.debts.row((viewer.case_id, id)) is some(stored) { viewer.read(stored) } else { none }
}

// The key of the debtor's name.
pub spec fn name_at(db: State, viewer: Viewer, id: Str) -> Text? {
  if debt_at(db, viewer, id) is some(debt) { key_of(debt.particulars.debtor) } else { none }
}

// Whether `ids` has each of a debtor's debts once, and no others.
pub spec fn are_debts_of(db: State, viewer: Viewer, name: Str, ids: [Text]) -> Bool {
  (every id: Text { ids.has(id) == (name_at(db, viewer, id) == name) })
    and (every i in 0..ids.size, j in 0..i { ids[i] != ids[j] })
}

// ## The plan

// Whether a row should enter or change a debt, unless its debtor is pasted twice.
pub spec fn calls_for_change(db: State, viewer: Viewer, row: Row, today: time.Date) -> Bool {
  row.reading is :amount(amount)
    and key_of(row.debtor) is some(name)
    and not is_total(name)
    and row.debtor.char_count() <= 100
    and not row.debtor.has('\n')
    and not row.debtor.has('\t')
    and ((every id: Text { name_at(db, viewer, id) != name })
      or (any id: Text {
        is_only_debt_of(db, viewer, name, id) and may_become(db, viewer, id, amount, today)
      }))
}

// Apart from any that are closed.
spec fn is_only_debt_of(db: State, viewer: Viewer, name: Str, id: Str) -> Bool {
  name_at(db, viewer, id) == name
    and (every other: Text {
      other == id or name_at(db, viewer, other) != name or is_closed(db, viewer, other)
    })
}

pub spec fn is_closed(db: State, viewer: Viewer, id: Str) -> Bool {
  debt_at(db, viewer, id)?.outcome is some(:closed(_))
}

pub spec fn may_become(
  db: State,
  viewer: Viewer,
  id: Str,
  amount: Amount,
  today: time.Date,
) -> Bool {
  debt_at(db, viewer, id) is some(debt)
    and debt.particulars.amount != amount
    and debt.outcome is :open
    and (every seat_id: Text { db.instructions.row((viewer.case_id, id, seat_id)) is none })
    and not access.is_under_a_line(db, viewer, id, today)
}

// Whether any change that `effect` makes is the right one for its row.
pub spec fn suits(db: State, viewer: Viewer, row: Row, effect: Effect, today: time.Date) -> Bool {
  match effect {
    :new(owing) => key_of(row.debtor) is some(name)
      and owing.debtor == row.debtor
      and row.reading == :amount(owing.amount)
      and (every id: Text { name_at(db, viewer, id) != name })
    :changed(id, was, amount) => key_of(row.debtor) is some(name)
      and row.reading == :amount(amount)
      and is_only_debt_of(db, viewer, name, id)
      and may_become(db, viewer, id, amount, today)
      and debt_at(db, viewer, id)?.particulars.amount == was
    :same | :left_out(_) => true
  }
}

// Whether every step suits its row, and none changes anything for a debtor who is pasted twice.
pub spec fn fits(db: State, viewer: Viewer, plan: Plan, today: time.Date) -> Bool {
  every i, step in plan {
    suits(db, viewer, step.row, step.effect, today)
      and (step.effect is :same | :left_out(_)
        or (every j, other in plan {
          j == i or key_of(other.row.debtor) != key_of(step.row.debtor)
        }))
  }
}

pub spec fn is_pasted_once(pasted: [Row], i: Int) -> Bool {
  require 0 <= i < pasted.size

  every j, other in pasted { j == i or key_of(other.debtor) != key_of(pasted[i].debtor) }
}

// Whether the plan has a step for each row, which makes a change just if the row calls for one.
pub spec fn follows_rows(
  db: State,
  viewer: Viewer,
  pasted: Rows,
  plan: Plan,
  today: time.Date,
) -> Bool {
  plan.size == pasted.size
    and (every i, step in plan {
      step.row == pasted[i]
        and (step.effect is :new(_) | :changed(_, _, _))
          == (is_pasted_once(pasted, i) and calls_for_change(db, viewer, pasted[i], today))
    })
}

// ## Saving it

pub spec fn is_touched(before: State, after: State, key: (Text, Text)) -> Bool {
  not identical(after.debts.row(key), before.debts.row(key))
}

// Whether `effect` is just what has happened to a debt.
pub spec fn did(
  before: State,
  after: State,
  viewer: Viewer,
  today: time.Date,
  effect: Effect,
  id: Str,
) -> Bool {
  debt_at(after, viewer, id) is some(debt)
    and debt.outcome is :open
    and debt.stated_on == today
    and (match effect {
      :new(owing) => before.debts.row((viewer.case_id, id)) is none
        and debt.particulars == Particulars { debtor: owing.debtor, amount: owing.amount }
      :changed(debt_id, was, amount) => debt_id == id
        and was != amount
        and debt_at(before, viewer, id) is some(earlier)
        and earlier.particulars.amount == was
        and debt.particulars == Particulars { ..earlier.particulars, amount }
      :same | :left_out(_) => false
    })
}

// Each of the plan's first `count` steps has had its effect, on one debt, and no other has changed.
pub spec fn does_just(
  before: State,
  after: State,
  viewer: Viewer,
  today: time.Date,
  plan: Plan,
  count: Size,
) -> Bool {
  after.debts.has_same_origin(before.debts)
    and (every i in 0..count {
      plan[i].effect is :same | :left_out(_)
        or (any id: Text { did(before, after, viewer, today, plan[i].effect, id) })
    })
    and (every case_id: Text, id: Text {
      if is_touched(before, after, (case_id, id)) {
        case_id == viewer.case_id
          and (any i in 0..count { did(before, after, viewer, today, plan[i].effect, id) })
      }
    })
}

// So a step that enters a debt only enters one.
pub spec fn touches_each_debtor_once(before: State, after: State, viewer: Viewer) -> Bool {
  every id: Text, other: Text {
    if is_touched(before, after, (viewer.case_id, id))
        and is_touched(before, after, (viewer.case_id, other)) {
      id == other or name_at(after, viewer, id) != name_at(after, viewer, other)
    }
  }
}

// Whether `row` is the entry for a debt that has been entered or corrected.
pub spec fn is_due(
  before: State,
  after: State,
  viewer: Viewer,
  tx: Tx,
  row: Private<Entry>,
) -> Bool {
  viewer.read(row) is some(entry)
    and entry.at == tx.now
    and entry.author_id == tx.user_id
    and entry.debt_id is some(id)
    and is_touched(before, after, (viewer.case_id, id))
    and debt_at(after, viewer, id) is some(debt)
    and entry.event == event_for(before, viewer, id, debt)
}

pub spec fn event_for(before: State, viewer: Viewer, id: Str, debt: Debt) -> Event {
  if before.debts.row((viewer.case_id, id)) is none {
    :entered_debt(debt.particulars)
  } else {
    :corrected_debt(debt.particulars)
  }
}

// The history has gained each of those entries once, and nothing else.
pub spec fn tells_of_each_change(before: State, after: State, viewer: Viewer, tx: Tx) -> Bool {
  (every entry: Private<Entry> {
    after.history.sum_change(before.history, row => if row == entry { 1 } else { 0 })
      == (if is_due(before, after, viewer, tx, entry) { 1 } else { 0 })
  })
    and (every key: (Text, Text) {
      identical(after.history.row(key), before.history.row(key))
        or (key.0 == viewer.case_id
          and before.history.row(key) is none
          and after.history.row(key) is some(row)
          and is_due(before, after, viewer, tx, row))
    })
}

// The same, in the words of the history's rule.
pub spec fn tells_each_once(before: State, after: State, viewer: Viewer, tx: Tx) -> Bool {
  every author: Signature, id: Text, event: Event {
    if author.user_id == tx.user_id
        and author.at == tx.now
        and is_touched(before, after, (viewer.case_id, id))
        and debt_at(after, viewer, id) is some(debt)
        and event == event_for(before, viewer, id, debt) {
      history_rules.is_told_once(before, after, author, viewer.case_id, id, event)
    }
  }
}
