// Entering and correcting many debts at once, from a list that the accountant has pasted.
import calls { Seen }
import time
import unicode
import server/backend { Now, Tx, User }
import ../share/money { Amount }
import ../share/pasting { Row, Rows, max_rows }
import ./access { Viewer }
import ./allowances
import ./debts
import ./paste_claims
import ./rows { Name, Owing, Particulars }
import ./state { State }

// Why a row is left out.
pub type Obstacle =
  | no_debtor
  | long_name
  | broken_name
  | no_amount
  | unreadable_amount
  | several_amounts
  | pasted_twice
  | several_debts
  | settled
  | closed
  | instructed
  | covered

// What saving a row would do.
pub type Effect =
  | new(Owing)
  | changed(debt_id: Text, was: Amount, amount: Amount)
  | same
  | left_out(Obstacle)

pub data Step { row: Row, effect: Effect }

pub type Plan = List<Step> where it.size <= max_rows, "Paste up to 500 rows at a time."

export query preview(user: User, db: State, now: Now, case_id: Text, pasted: Rows) -> Plan {
  viewer = access.accountant_for(db, user, case_id)
  plan_for(db, viewer, pasted, viewer.case.today(now))
}

// `seen` is the plan that the page showed. It's made afresh from the same rows, and has to match.
export mutation save(user: User, edit db: State, edit tx: Tx, case_id: Text, seen: Seen<Plan>) {
  viewer = access.accountant_for(db, user, case_id)
  today = viewer.case.today(tx.now)
  plan = plan_for(db, viewer, seen.value.map(step => step.row), today)
  seen.check_unchanged(
    plan,
    "Some of these debts have just changed, so nothing was saved. Check the list, and then save again.",
  )

  changes = plan.count(step => step.effect is :new(_) | :changed(_, _, _))
  allowances.check_room_for_changes(db, tx.user_id, changes, tx.now)
  apply(edit db, edit tx, viewer, plan, today)
}

fn apply(edit db: State, edit tx: Tx, viewer: Viewer, plan: Plan, today: time.Date) {
  proved require paste_claims.fits(db, viewer, plan, today)
  claim debts.edits_only_debts(old db, db, old tx, tx)
  claim if succeeds {
    paste_claims.does_just(old db, db, viewer, today, plan, plan.size)
  }

  claim if succeeds { paste_claims.tells_of_each_change(old db, db, viewer, tx) }
  claim if succeeds { paste_claims.tells_each_once(old db, db, viewer, tx) }

  for done, step in plan {
    invariant debts.edits_only_debts(old db, db, old tx, tx)
    invariant paste_claims.does_just(old db, db, viewer, today, plan, done)
    invariant paste_claims.tells_of_each_change(old db, db, viewer, tx)

    spec so_far = db
    match step.effect {
      :new(Owing { debtor, amount }) => {
        id = debts.add(edit db, edit tx, viewer, Particulars { debtor, amount }, today)
        proof paste_claims.does_one_more(old db, so_far, db, viewer, today, plan, done, id)
        proof paste_claims.tells_of_one_more(old db, so_far, db, viewer, tx, id)
      }
      :changed(id, _, amount) => {
        proof paste_claims.is_changed_only_once(old db, db, viewer, today, plan, done, id)
        particulars = Particulars { ..access.debt(db, viewer, id).particulars, amount }
        debts.restate(edit db, edit tx, viewer, id, particulars, today)
        proof paste_claims.does_one_more(old db, so_far, db, viewer, today, plan, done, id)
        proof paste_claims.tells_of_one_more(old db, so_far, db, viewer, tx, id)
      }
      :same | :left_out(_) => {}
    }
  }

  proof paste_claims.each_is_told_once(old db, db, viewer, tx)
}

fn plan_for(db: State, viewer: Viewer, pasted: Rows, today: time.Date) -> Plan {
  claim if succeeds {
    result.size == pasted.size and (every i, step in result { step.row == pasted[i] })
  }

  claim if succeeds { paste_claims.fits(db, viewer, result, today) }

  known = debts_by_name(db, viewer)
  names = pasted.map(row => unicode.name_key(row.debtor))
  pasted.map(row => {
    name = unicode.name_key(row.debtor)
    is_repeated = names.count(other => other == name) > 1
    Step { row, effect: effect_of(db, viewer, row, is_repeated, known.get(name) else [], today) }
  })
}

// The ids of each debtor's debts, whether or not they're open, under the key of the debtor's name.
fn debts_by_name(db: State, viewer: Viewer) -> Map<Text, List<Text>> {
  claim if succeeds {
    every name: Text {
      paste_claims.are_debts_of(db, viewer, name, result.get(name) else [])
    }
  }

  var found = Map<Text, List<Text>>()
  ids = access.debt_ids(db, viewer)
  prove every id: Text {
    ids.has(id) == (db.debts.row((viewer.case_id, id)) is not none)
  }

  prove every i in 0..ids.size, j in 0..i { ids[i] != ids[j] }
  for done, id in ids {
    invariant every name: Text, other: Text {
      (found.get(name) else []).has(other)
        == (ids[..done].has(other) and paste_claims.name_at(db, viewer, other) == name)
    }

    invariant every _, listed in found {
      every i in 0..listed.size, j in 0..i { listed[i] != listed[j] }
    }

    name = unicode.name_key(access.debt(db, viewer, id).particulars.debtor)
    found.get_or_insert(name, []).push(id)
  }

  found
}

// `debt_ids` are the debts that the row's debtor already has.
fn effect_of(
  db: State,
  viewer: Viewer,
  row: Row,
  is_repeated: Bool,
  debt_ids: [Text],
  today: time.Date,
) -> Effect {
  if row.debtor.is_blank() { return :left_out(:no_debtor) }
  if row.debtor.has('\n') or row.debtor.has('\t') { return :left_out(:broken_name) }
  debtor = Name.of(row.debtor) else return :left_out(:long_name)
  amount = match row.figure {
    :amount(given) => given
    :missing => return :left_out(:no_amount)
    :unreadable(_) => return :left_out(:unreadable_amount)
    :several => return :left_out(:several_amounts)
  }

  if is_repeated { return :left_out(:pasted_twice) }
  match debt_ids {
    [] => :new(Owing { debtor, amount })
    [id] => effect_on(db, viewer, id, amount, today)
    else => :left_out(:several_debts)
  }
}

fn effect_on(db: State, viewer: Viewer, id: Str, amount: Amount, today: time.Date) -> Effect {
  debt = access.debt(db, viewer, id)
  if debt.particulars.amount == amount { return :same }
  match debt.outcome {
    :settled(_) => :left_out(:settled)
    :closed(_) => :left_out(:closed)
    :open if db.has_instructions(viewer.case_id, id) => :left_out(:instructed)
    :open if access.is_covered(db, viewer, id, today) => :left_out(:covered)
    :open => :changed(id, debt.particulars.amount, amount)
  }
}
