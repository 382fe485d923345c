// These tests break each rule in `State.rules` on purpose. The mutations never do, so nothing else
// would notice if a rule were weakened or removed. The same works for a rule that you add.

import ../share/money { Amount }
import ../share/support { by, on }

const mill = Case {
  company: "Harlow Mills",
  reference: "",
  currency: :gbp,
  time_zone: "Europe/London",
  accountant_id: "ann",
}

const dyers = Seat { creditor: "Dyers", email: "cy@example.com" }

const kestrel = Debt { particulars: rows.Particulars { debtor: "Kestrel", amount: 1_000 } }

const bank = Seat { creditor: "Bank", email: "bo@example.com", holder_id: "bo" }

fn asking_for(sum: Amount) -> Private<Standing> {
  instructions = rows.Instructions { terms: [by(sum, "2027-04-01")] }
  Private("mill", Standing { instructions, since: Moment.epoch() })
}

fn offer_of(amount: Amount) -> Offer {
  Offer { schedule: [on(amount, "2027-03-10")], note: "", entered_at: Moment.epoch() }
}

fn entry_by(author_id: Str) -> Private<Entry> {
  Private("mill", Entry { at: Moment.epoch(), author_id, event: :opened })
}

// Returns whether the rules let `user_id` make this edit, starting from a State in which Ann has
// one case, with a debt for which Bo would accept 600. The edit comes with an entry in that case's
// history.
fn is_allowed(user_id: Str, role: Int = 0, make_edit: fn(edit State)) -> Bool {
  var before = State {}
  before.cases.insert("mill", mill)
  before.debts.insert(("mill", "kestrel"), Private("mill", kestrel))
  before.seats.insert(("mill", "bank"), bank)
  before.instructions.insert(("mill", "kestrel", "bank"), asking_for(600))
  before.offers.insert(("mill", "kestrel", 1), Private("mill", offer_of(600)))
  before.history.insert(("mill", "1"), entry_by("ann"))
  var after = copy before, tx = saved_state.fake_tx(user_id, Moment.epoch(), role)
  after.history.insert(("mill", "2"), entry_by(user_id))
  make_edit(edit after)
  saved_state.run_rules(before, after, edit tx)
  tx.broken_rule is none  // It's an Error, whose text() is the rule's message, or else its name.
}

test "only staff can set someone else's name" {
  expect is_allowed("ann", current => current.names.put("ann", "Ann"))
  expect not is_allowed("bo", current => current.names.put("ann", "Ann"))
  expect is_allowed("bo", Role.staff.rank(), current => current.names.put("ann", "Ann"))
}

test "a case stays with the accountant who opened it" {
  expect is_allowed("ann", current => current.cases.put("other", mill))
  expect not is_allowed("bo", current => current.cases.put("other", mill))
  expect not is_allowed("ann", current => current.cases.remove("mill"))

  changed = each(Case { ..mill, accountant_id: "bo" }, Case { ..mill, currency: :inr })
  expect not is_allowed(each("ann", "bo"), current => current.cases.put("mill", changed))
}

test "only a case's own accountant makes its seats" {
  expect is_allowed("ann", current => current.seats.put(("mill", "dyers"), dyers))
  expect not is_allowed("bo", current => current.seats.put(("mill", "dyers"), dyers))
}

fn put_debt(edit current: State, debt: Debt, owner: Str = "mill") {
  current.debts.put(("mill", "kestrel"), Private(owner, debt))
}

test "only the accountant changes a debt, which stays in its case" {
  closed = Debt { ..kestrel, outcome: :closed("Paid") }
  expect is_allowed("ann", current => put_debt(edit current, closed))
  expect not is_allowed("bo", current => put_debt(edit current, closed))
  expect not is_allowed("ann", current => put_debt(edit current, closed, owner: "other"))
  expect not is_allowed("ann", current => current.debts.remove(("mill", "kestrel")))
}

test "a debtor and an amount are fixed by the first instructions" {
  particulars = each(
    rows.Particulars { debtor: "Osprey", amount: 1_000 },
    rows.Particulars { debtor: "Kestrel", amount: 9_000 },
  )
  expect not is_allowed("ann", current => put_debt(edit current, Debt { particulars }))
}

test "only a member changes their own instructions" {
  bos = ("mill", "kestrel", "bank")
  expect is_allowed("bo", current => current.instructions.put(bos, asking_for(1)))
  other = each("ann", "cy", "")
  expect not is_allowed(other, current => current.instructions.put(bos, asking_for(1)))
  expect not is_allowed(other, current => current.instructions.remove(bos))
  expect not is_allowed(
    "bo",
    current => current.instructions.put(("mill", "kestrel", "dyers"), asking_for(1)),
  )
}

fn put_offer(edit current: State, number: Int, offer: Offer) {
  current.offers.put(("mill", "kestrel", number), Private("mill", offer))
}

test "only the accountant enters or withdraws an offer" {
  user_id = each("ann", "bo")
  is_ann = user_id == "ann"
  expect is_allowed(user_id, current => put_offer(edit current, 2, offer_of(1))) == is_ann
  expect is_allowed(user_id, current => withdraw_offer(edit current)) == is_ann
}

fn withdraw_offer(edit current: State) {
  current.withdrawals.put(("mill", "kestrel", 1), Moment.epoch())
}

test "an offer never changes" {
  expect not is_allowed("ann", current => put_offer(edit current, 1, offer_of(1)))
  expect not is_allowed("ann", current => current.offers.remove(("mill", "kestrel", 1)))
}

test "the history is never edited" {
  expect not is_allowed("ann", current => current.history.remove(("mill", "1")))
  expect not is_allowed("ann", current => current.history.put(("mill", "1"), entry_by("bo")))
}

test "every change to a case is in its history" {
  expect not is_allowed("ann", current => {
    current.seats.put(("mill", "dyers"), dyers)
    current.history.remove(("mill", "2"))
  })
}
