// What the claims in pastes.stet say. Nothing here is built.
import time
import unicode
import server/backend { Tx }
import server/private_rows { Private }
import ./access { Viewer }
import ./history
import ./history_rules { Signature }
import ./pastes { Effect, Plan }
import ./rows { Debt, Entry, Event, Particulars }
import ./state { State }

pub spec fn debt_at(db: State, viewer: Viewer, id: Str) -> Debt? {
  if db.debts.row((viewer.case_id, id)) is some(stored) { viewer.read(stored) } else { none }
}

// The key of the debtor's name.
pub spec fn name_at(db: State, viewer: Viewer, id: Str) -> Text? {
  if debt_at(db, viewer, id) is some(debt) {
    unicode.name_key(debt.particulars.debtor)
  } else {
    none
  }
}

// Whether `ids` has each of a debtor's debts once, and no others.
pub spec fn are_debts_of(db: State, viewer: Viewer, name: Str, ids: [Text]) -> Bool {
  (every id: Text { ids.has(id) == (name_at(db, viewer, id) == name) })
    and (every i in 0..ids.size, j in 0..i { ids[i] != ids[j] })
}

// ## The plan

pub spec fn fits(db: State, viewer: Viewer, plan: Plan, today: time.Date) -> Bool {
  every i, step in plan {
    name = unicode.name_key(step.row.debtor)
    is_alone = every j, other in plan { j == i or unicode.name_key(other.row.debtor) != name }
    match step.effect {
      :new(owing) => is_alone
        and owing.debtor == step.row.debtor
        and step.row.figure == :amount(owing.amount)
        and (every id: Text { name_at(db, viewer, id) != name })
      :changed(id, was, amount) => is_alone
        and step.row.figure == :amount(amount)
        and (every other: Text { (name_at(db, viewer, other) == name) == (other == id) })
        and debt_at(db, viewer, id) is some(debt)
        and debt.particulars.amount == was
        and was != amount
        and debt.outcome is :open
        and not db.has_instructions(viewer.case_id, id)
        and not access.is_covered(db, viewer, id, today)
      :same | :left_out(_) => true
    }
  }
}

// ## Saving it

pub spec fn is_touched(before: State, after: State, key: (Text, Text)) -> Bool {
  not identical(after.debts.row(key), before.debts.row(key))
}

// Whether `effect` is just what has happened to a debt.
pub spec fn did(
  before: State,
  after: State,
  viewer: Viewer,
  today: time.Date,
  effect: Effect,
  id: Str,
) -> Bool {
  debt_at(after, viewer, id) is some(debt)
    and debt.outcome is :open
    and debt.stated_on == today
    and (match effect {
      :new(owing) => before.debts.row((viewer.case_id, id)) is none
        and debt.particulars == Particulars { debtor: owing.debtor, amount: owing.amount }
      :changed(debt_id, was, amount) => debt_id == id
        and was != amount
        and debt_at(before, viewer, id) is some(earlier)
        and earlier.particulars.amount == was
        and debt.particulars == Particulars { ..earlier.particulars, amount }
      :same | :left_out(_) => false
    })
}

// Each of the plan's first `count` steps has had its effect, on one debt, and no other has changed.
pub spec fn does_just(
  before: State,
  after: State,
  viewer: Viewer,
  today: time.Date,
  plan: Plan,
  count: Size,
) -> Bool {
  after.debts.has_same_origin(before.debts)
    and (every i in 0..count {
      plan[i].effect is :same | :left_out(_)
        or (any id: Text { did(before, after, viewer, today, plan[i].effect, id) })
    })
    and (every case_id: Text, id: Text {
      if is_touched(before, after, (case_id, id)) {
        case_id == viewer.case_id
          and (any i in 0..count { did(before, after, viewer, today, plan[i].effect, id) })
      }
    })
}

// Whether `row` is the entry for a debt that has been entered or corrected.
spec fn is_due(before: State, after: State, viewer: Viewer, tx: Tx, row: Private<Entry>) -> Bool {
  viewer.read(row) is some(entry)
    and entry.at == tx.now
    and entry.author_id == tx.user_id
    and entry.debt_id is some(id)
    and is_touched(before, after, (viewer.case_id, id))
    and debt_at(after, viewer, id) is some(debt)
    and entry.event == event_for(before, viewer, id, debt)
}

spec fn event_for(before: State, viewer: Viewer, id: Str, debt: Debt) -> Event {
  if before.debts.row((viewer.case_id, id)) is none {
    :entered_debt(debt.particulars)
  } else {
    :corrected_debt(debt.particulars)
  }
}

// The history has gained each of those entries once, and nothing else.
pub spec fn tells_of_each_change(before: State, after: State, viewer: Viewer, tx: Tx) -> Bool {
  (every entry: Private<Entry> {
    after.history.sum_change(before.history, row => if row == entry { 1 } else { 0 })
      == (if is_due(before, after, viewer, tx, entry) { 1 } else { 0 })
  })
    and (every key: (Text, Text) {
      identical(after.history.row(key), before.history.row(key))
        or (key.0 == viewer.case_id
          and before.history.row(key) is none
          and after.history.row(key) is some(row)
          and is_due(before, after, viewer, tx, row))
    })
}

// The same, in the words of the history's rule.
pub spec fn tells_each_once(before: State, after: State, viewer: Viewer, tx: Tx) -> Bool {
  every author: Signature, id: Text, event: Event {
    if author.user_id == tx.user_id
        and author.at == tx.now
        and is_touched(before, after, (viewer.case_id, id))
        and debt_at(after, viewer, id) is some(debt)
        and event == event_for(before, viewer, id, debt) {
      history_rules.is_told_once(before, after, author, viewer.case_id, id, event)
    }
  }
}

// ## The steps of `apply`'s proof

// No two rows that are saved have the same debtor, so an earlier one can't have changed this debt.
pub proof fn is_changed_only_once(
  before: State,
  so_far: State,
  viewer: Viewer,
  today: time.Date,
  plan: Plan,
  done: Size,
  id: Str,
) {
  require done < plan.size, plan[done].effect is :changed(debt_id, _, _) and debt_id == id
  require fits(before, viewer, plan, today)
  require does_just(before, so_far, viewer, today, plan, done)

  claim not is_touched(before, so_far, (viewer.case_id, id))

  prove name_at(before, viewer, id) == unicode.name_key(plan[done].row.debtor)
  prove every i in 0..done { not did(before, so_far, viewer, today, plan[i].effect, id) }
}

pub proof fn does_one_more(
  before: State,
  so_far: State,
  after: State,
  viewer: Viewer,
  today: time.Date,
  plan: Plan,
  done: Size,
  id: Str,
) {
  require done < plan.size, does_just(before, so_far, viewer, today, plan, done)
  require not is_touched(before, so_far, (viewer.case_id, id))
  require after.debts.differs_only_at(so_far.debts, (viewer.case_id, id))
  require did(before, after, viewer, today, plan[done].effect, id)

  claim does_just(before, after, viewer, today, plan, done + 1)

  prove every i in 0..done, other: Text {
    if did(before, so_far, viewer, today, plan[i].effect, other) {
      did(before, after, viewer, today, plan[i].effect, other)
    }
  }
}

pub proof fn tells_of_one_more(
  before: State,
  so_far: State,
  after: State,
  viewer: Viewer,
  tx: Tx,
  id: Str,
) {
  spec key = (viewer.case_id, id)

  require tells_of_each_change(before, so_far, viewer, tx)
  require not is_touched(before, so_far, key), is_touched(before, after, key)
  require after.debts.differs_only_at(so_far.debts, key)
  require debt_at(after, viewer, id) is some(debt)
    and history.has_one_more(
      so_far,
      after,
      tx,
      viewer.case_id,
      event_for(before, viewer, id, debt),
      id,
    )

  claim tells_of_each_change(before, after, viewer, tx)

  debt = debt_at(after, viewer, id) else return
  event = event_for(before, viewer, id, debt)
  added = Private(viewer.case_id, Entry { at: tx.now, author_id: tx.user_id, event, debt_id: id })
  prove not is_due(before, so_far, viewer, tx, added)
  prove every row: Private<Entry> {
    is_due(before, after, viewer, tx, row)
      == (row == added or is_due(before, so_far, viewer, tx, row))
  }
}

pub proof fn each_is_told_once(before: State, after: State, viewer: Viewer, tx: Tx) {
  require tells_of_each_change(before, after, viewer, tx)

  claim tells_each_once(before, after, viewer, tx)

  prove every author: Signature, id: Text, event: Event {
    if is_due(before, after, viewer, tx, Private(viewer.case_id, Entry {
      at: author.at,
      author_id: author.user_id,
      event,
      debt_id: id,
    })) {
      history_rules.is_told_once(before, after, author, viewer.case_id, id, event)
    }
  } by {
    expected = Private(viewer.case_id, Entry {
      at: author.at,
      author_id: author.user_id,
      event,
      debt_id: id,
    })

    prove after.history.sum_change(before.history, row => if row == expected { 1 } else { 0 }) == 1
  }
}
