// These tests break each rule in `State.rules` on purpose. The mutations never do, so nothing else
// would notice if a rule were weakened or removed. The same works for a rule that you add.

import ../share/money { Amount }
import ../share/support { by, day, on }
import ./rows { Settlement }

const mill = Case {
  company: "Harlow Mills",
  reference: "",
  currency: :gbp,
  time_zone: "Europe/London",
  accountant_id: "ann",
}

const dyers = Seat { creditor: "Dyers", email: "cy@example.com" }

const kestrel = Debt { particulars: rows.Particulars { debtor: "Kestrel", amount: 1_000 } }

const bank = Seat { creditor: "Bank", email: "bo@example.com", holder_id: "bo" }

fn asking_for(sum: Amount) -> Private<Standing> {
  instructions = rows.Instructions { terms: [by(sum, "2027-04-01")] }
  Private("mill", Standing { instructions, since: Moment.epoch() })
}

fn offer_of(amount: Amount) -> Offer {
  Offer { schedule: [on(amount, "2027-03-10")], note: "", entered_at: Moment.epoch() }
}

fn entry_by(author_id: Str) -> Private<Entry> {
  Private("mill", Entry { at: Moment.epoch(), author_id, event: :opened })
}

// Ann's case has a debt, an offer of 600 for it, and one member, Bo, who would accept that.
fn sample_state() -> State {
  var sample = State {}
  sample.cases.insert("mill", mill)
  sample.seats.insert(("mill", "bank"), bank)
  put_debt(edit sample, kestrel)
  sample.instructions.insert(("mill", "kestrel", "bank"), asking_for(600))
  put_offer(edit sample, 1, offer_of(600))
  sample.history.insert(("mill", "1"), entry_by("ann"))
  sample
}

// Returns whether the rules let `user_id` make this edit, which comes with an entry in the history.
fn is_allowed(
  user_id: Str,
  role: Int = 0,
  before: State = sample_state(),
  now: Moment = Moment.epoch(),
  make_edit: fn(edit State),
) -> Bool {
  var after = copy before, tx = saved_state.fake_tx(user_id, now, role)
  after.history.insert(("mill", "2"), entry_by(user_id))
  make_edit(edit after)
  saved_state.run_rules(before, after, edit tx)
  tx.broken_rule is none
}

test "only staff can set someone else's name" {
  expect is_allowed("ann", current => current.names.put("ann", "Ann"))
  expect not is_allowed("bo", current => current.names.put("ann", "Ann"))
  expect is_allowed("bo", Role.staff.rank(), current => current.names.put("ann", "Ann"))
}

test "a case stays with the accountant who opened it" {
  expect is_allowed("ann", current => current.cases.put("other", mill))
  expect not is_allowed("bo", current => current.cases.put("other", mill))
  expect not is_allowed("ann", current => current.cases.remove("mill"))

  changed = each(Case { ..mill, accountant_id: "bo" }, Case { ..mill, currency: :inr })
  expect not is_allowed(each("ann", "bo"), current => current.cases.put("mill", changed))
}

test "only a case's own accountant makes its seats" {
  expect is_allowed("ann", current => current.seats.put(("mill", "dyers"), dyers))
  expect not is_allowed("bo", current => current.seats.put(("mill", "dyers"), dyers))
}

test "a committee has at most 25 seats, whatever other cases have" {
  seats = each(24, 25)
  var large = sample_state()
  large.seats.insert(("other", "dyers"), dyers)
  for n in 2..=seats {
    large.seats.insert(("mill", "{n}"), Seat { creditor: "Creditor {n}", email: "{n}@example.com" })
  }

  expect is_allowed("ann", before: large, current => current.seats.put(("mill", "dyers"), dyers))
    == (seats == 24)
}

test "no address or creditor is given a second seat" {
  second = each(Seat { ..dyers, email: bank.email }, Seat { ..dyers, creditor: bank.creditor })
  expect not is_allowed("ann", current => current.seats.put(("mill", "dyers"), second))
}

test "nobody holds two seats on one committee, even under two addresses" {
  var before = sample_state()
  case_id = each("mill", "other")
  before.seats.insert((case_id, "dyers"), dyers)
  var after = copy before
  after.seats.put((case_id, "dyers"), Seat { ..dyers, holder_id: "bo" })
  expect rules.seats_are_one_each(before, after) == (case_id == "other")
}

fn put_debt(edit current: State, debt: Debt, owner: Str = "mill") {
  current.debts.put(("mill", "kestrel"), Private(owner, debt))
}

test "only the accountant changes a debt, which stays in its case" {
  closed = Debt { ..kestrel, outcome: :closed("Paid") }
  expect is_allowed("ann", current => put_debt(edit current, closed))
  expect not is_allowed("bo", current => put_debt(edit current, closed))
  expect not is_allowed("ann", current => put_debt(edit current, closed, owner: "other"))
  expect not is_allowed("ann", current => current.debts.remove(("mill", "kestrel")))
}

test "a debtor and an amount are fixed by the first instructions" {
  particulars = each(
    rows.Particulars { debtor: "Osprey", amount: 1_000 },
    rows.Particulars { debtor: "Kestrel", amount: 9_000 },
  )
  expect not is_allowed("ann", current => put_debt(edit current, Debt { particulars }))
}

test "only a member changes their own instructions" {
  bos = ("mill", "kestrel", "bank")
  expect is_allowed("bo", current => current.instructions.put(bos, asking_for(1)))
  other = each("ann", "cy", "")
  expect not is_allowed(other, current => current.instructions.put(bos, asking_for(1)))
  expect not is_allowed(other, current => current.instructions.remove(bos))
  expect not is_allowed(
    "bo",
    current => current.instructions.put(("mill", "kestrel", "dyers"), asking_for(1)),
  )
}

test "instructions stay on record, even if it's their member who removes them" {
  expect not is_allowed("bo", current => current.instructions.remove(("mill", "kestrel", "bank")))
}

test "instructions, offers and history are only saved as their own case's" {
  owner = each("mill", "other", "bo")
  standing = Standing { instructions: rows.Instructions {}, since: Moment.epoch() }
  is_own = owner == "mill"
  expect is_own == is_allowed("bo", current => {
    current.instructions.put(("mill", "kestrel", "bank"), Private(owner, standing))
  })

  expect is_own == is_allowed("ann", current => {
    current.offers.put(("mill", "kestrel", 2), Private(owner, offer_of(1)))
  })
}

fn put_offer(edit current: State, number: Int, offer: Offer) {
  current.offers.put(("mill", "kestrel", number), Private("mill", offer))
}

test "only the accountant enters or withdraws an offer" {
  user_id = each("ann", "bo")
  is_ann = user_id == "ann"
  expect is_allowed(user_id, current => put_offer(edit current, 2, offer_of(1))) == is_ann
  expect is_allowed(user_id, current => withdraw_offer(edit current)) == is_ann
}

fn withdraw_offer(edit current: State) {
  current.withdrawals.put(("mill", "kestrel", 1), Moment.epoch())
}

test "an offer never changes" {
  expect not is_allowed("ann", current => put_offer(edit current, 1, offer_of(1)))
  expect not is_allowed("ann", current => current.offers.remove(("mill", "kestrel", 1)))
}

const bank_in_favor = Position { creditor: "Bank", terms: [by(600, "2027-04-01")] }

const agreed = Settlement {
  offer_number: 1,
  schedule: offer_of(600).schedule,
  committee: [bank_in_favor],
  accepted_at: Moment.epoch(),
}

fn may_settle(settlement: Settlement, before: State = sample_state()) -> Bool {
  settled = Debt { ..kestrel, outcome: :settled(settlement) }
  is_allowed(
    "ann",
    before: before,
    now: settlement.accepted_at,
    current => put_debt(edit current, settled),
  )
}

test "a settlement is of an offer that was entered, and is still live" {
  expect may_settle(agreed)
  expect not may_settle(Settlement { ..agreed, offer_number: 2 })
  expect not may_settle(Settlement { ..agreed, schedule: offer_of(700).schedule })
  expect not may_settle(Settlement { ..agreed, accepted_at: day("2027-03-11").start_of_day() })

  var withdrawn = sample_state()
  withdraw_offer(edit withdrawn)
  expect not may_settle(agreed, withdrawn)
}

test "a settlement needs a majority of the whole committee, as it stands" {
  var changed_mind = sample_state()
  changed_mind.instructions.put(("mill", "kestrel", "bank"), asking_for(601))
  expect not may_settle(agreed, changed_mind)

  var tied = sample_state()
  tied.seats.insert(("mill", "dyers"), dyers)
  expect not may_settle(agreed, tied)
  silent = Position { creditor: "Dyers", terms: [] }
  expect not may_settle(Settlement { ..agreed, committee: [bank_in_favor, silent] }, tied)
}

test "a settlement's record has each creditor's name beside their own instructions" {
  var three = sample_state()
  three.seats.insert(("mill", "dyers"), dyers)
  three.seats.insert(("mill", "haulage"), Seat { creditor: "Haulage", email: "di@example.com" })
  three.instructions.insert(("mill", "kestrel", "haulage"), asking_for(500))
  silent = Position { creditor: "Dyers", terms: [] }
  haulage = Position { creditor: "Haulage", terms: [by(500, "2027-04-01")] }
  expect may_settle(Settlement { ..agreed, committee: [bank_in_favor, silent, haulage] }, three)

  swapped: List<Position> = [
    Position { ..bank_in_favor, creditor: "Dyers" },
    Position { ..silent, creditor: "Bank" },
    haulage,
  ]
  expect not may_settle(Settlement { ..agreed, committee: swapped }, three)
}

test "nothing about a debt changes once it isn't open" {
  var ended = sample_state()
  outcome: rows.Outcome = each(:closed("Paid"), :settled(agreed))
  put_debt(edit ended, Debt { ..kestrel, outcome })
  expect not is_allowed("ann", before: ended, current => put_debt(edit current, kestrel))
  expect not is_allowed("ann", before: ended, current => put_offer(edit current, 2, offer_of(1)))
  expect not is_allowed("ann", before: ended, current => withdraw_offer(edit current))
  expect not is_allowed("bo", before: ended, current => {
    current.instructions.put(("mill", "kestrel", "bank"), asking_for(1))
  })
}

test "a withdrawal is never undone" {
  var withdrawn = sample_state()
  withdraw_offer(edit withdrawn)
  expect not is_allowed("ann", before: withdrawn, current => current.withdrawals.clear())
}

test "the history is never edited" {
  expect not is_allowed("ann", current => current.history.remove(("mill", "1")))
  expect not is_allowed("ann", current => current.history.put(("mill", "1"), entry_by("bo")))
}

test "every change to a case is in its history" {
  expect not is_allowed("ann", current => {
    current.seats.put(("mill", "dyers"), dyers)
    current.history.remove(("mill", "2"))
  })
}
