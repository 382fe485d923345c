// What each row of a pasted list would do. Nothing here changes anything.
import time
import ../share/money { Amount }
import ../share/pasting { Row, Rows, max_rows }
import ./access { Viewer }
import ./debtor_names { is_total, key_of }
import ./fixing { why_fixed }
import ./paste_claims
import ./paste_lemmas
import ./rows { Name, Owing }
import ./state { State }

// Why a row is left out.
pub type Obstacle =
  | no_debtor
  | total
  | long_name
  | broken_name
  | no_amount
  | unreadable_amount
  | several_amounts
  | unpaired_quote
  | pasted_twice
  | several_debts
  | settled
  | closed
  | instructed
  | covered

// What saving a row would do.
pub type Effect =
  | new(Owing)
  | changed(debt_id: Text, was: Amount, amount: Amount)
  | same
  | left_out(Obstacle)

pub data Step { row: Row, effect: Effect }

pub type Plan = List<Step> where it.size <= max_rows, "Paste up to 500 rows at a time."

pub fn plan_for(db: State, viewer: Viewer, pasted: Rows, today: time.Date) -> Plan {
  claim if succeeds { paste_claims.follows_rows(db, viewer, pasted, result, today) }
  claim if succeeds { paste_claims.fits(db, viewer, result, today) }

  known = debts_by_name(db, viewer)
  names = pasted.map(row => key_of(row.debtor))
  prove every i, name in names {
    (names.count(other => other == name) <= 1) == paste_claims.is_pasted_once(pasted, i)
  } by {
    paste_lemmas.counts_once(names, i)
  }

  pasted.map(row => Step { row, effect: effect_of(db, viewer, row, names, known, today) })
}

// The ids of each debtor's debts, whether or not they're open, under the key of the debtor's name.
fn debts_by_name(db: State, viewer: Viewer) -> Map<Text, List<Text>> {
  claim if succeeds {
    every name: Text {
      paste_claims.are_debts_of(db, viewer, name, result.get(name) else [])
    }
  }

  var found = Map<Text, List<Text>>()
  ids = access.debt_ids(db, viewer)
  prove every id: Text {
    ids.has(id) == (db.debts.row((viewer.case_id, id)) is not none)
  }

  prove every i in 0..ids.size, j in 0..i { ids[i] != ids[j] }
  for done, id in ids {
    invariant every name: Text, other: Text {
      (found.get(name) else []).has(other)
        == (ids[..done].has(other) and paste_claims.name_at(db, viewer, other) == name)
    }

    invariant every _, listed in found {
      every i in 0..listed.size, j in 0..i { listed[i] != listed[j] }
    }

    // A name that was entered by hand may be invisible, and then no row is for it.
    name = key_of(access.debt(db, viewer, id).particulars.debtor) else continue
    found.get_or_insert(name, []).push(id)
  }

  found
}

// `names` has the key of each row's debtor, and `known` is from `debts_by_name`.
fn effect_of(
  db: State,
  viewer: Viewer,
  row: Row,
  names: [Text?],
  known: Map<Text, List<Text>>,
  today: time.Date,
) -> Effect {
  proved require every name: Text {
    paste_claims.are_debts_of(db, viewer, name, known.get(name) else [])
  }

  claim if succeeds { paste_claims.suits(db, viewer, row, result, today) }
  claim if succeeds {
    (result is :new(_) | :changed(_, _, _))
      == (names.count(other => other == key_of(row.debtor)) <= 1
        and paste_claims.calls_for_change(db, viewer, row, today))
  }

  name = key_of(row.debtor) else return :left_out(:no_debtor)
  if is_total(name) { return :left_out(:total) }
  if row.debtor.has('\n') or row.debtor.has('\t') { return :left_out(:broken_name) }
  debtor = Name.of(row.debtor) else return :left_out(:long_name)
  amount = match row.reading {
    :amount(given) => given
    :missing => return :left_out(:no_amount)
    :unreadable(_) => return :left_out(:unreadable_amount)
    :several => return :left_out(:several_amounts)
    :unpaired_quote(_) => return :left_out(:unpaired_quote)
  }

  if names.count(other => other == name) > 1 { return :left_out(:pasted_twice) }
  debt_ids = known.get(name) else []
  prove paste_claims.are_debts_of(db, viewer, name, debt_ids)
  prove if debt_ids.size > 0 { paste_claims.name_at(db, viewer, debt_ids[0]) == name }
  if debt_ids.is_empty() { return :new(Owing { debtor, amount }) }
  id = debt_meant(db, viewer, debt_ids) else return :left_out(:several_debts)
  effect_on(db, viewer, id, amount, today)
}

// Which of a debtor's debts a row is for. Closed ones give way to just one other, since a fixed
// debt is corrected by closing it and entering it again.
fn debt_meant(db: State, viewer: Viewer, ids: [Text]) -> Text? {
  proved require every i in 0..ids.size, j in 0..i { ids[i] != ids[j] }
  claim if succeeds {
    every id in ids {
      are_others_closed = every other in ids {
        other == id or paste_claims.is_closed(db, viewer, other)
      }

      (result == id)
        == (are_others_closed and (ids.size == 1 or not paste_claims.is_closed(db, viewer, id)))
    }
  }

  claim if succeeds and result is some(id) { ids.has(id) }

  if ids is [only] { return only }
  var found: Text? = none
  for done, id in ids {
    invariant every other in ids[..done] {
      paste_claims.is_closed(db, viewer, other) == (found != other)
    }

    invariant if found is some(earlier) { ids[..done].has(earlier) }

    if access.debt(db, viewer, id).outcome is :closed(_) { continue }
    if found is not none { return none }
    found = id
  }

  found
}

fn effect_on(db: State, viewer: Viewer, id: Str, amount: Amount, today: time.Date) -> Effect {
  claim if succeeds {
    if paste_claims.may_become(db, viewer, id, amount, today) {
      paste_claims.debt_at(db, viewer, id) is some(debt)
        and result == :changed(id, debt.particulars.amount, amount)
    } else {
      result is :same | :left_out(_)
    }
  }

  debt = access.debt(db, viewer, id)
  if debt.particulars.amount == amount { return :same }
  match debt.outcome {
    :settled(_) => :left_out(:settled)
    :closed(_) => :left_out(:closed)
    :open => match why_fixed(db, viewer, id, today) {
      some(:instructed) => :left_out(:instructed)
      some(:covered) => :left_out(:covered)
      none => :changed(id, debt.particulars.amount, amount)
    }
  }
}
