// These tests break each rule in `State.rules` on purpose. The mutations never do, so nothing else
// would notice if a rule were weakened or removed. The same works for a rule that you add.

import ../share/coverage { Lines, Sums, up_to }
import ../share/money { Amount }
import ../share/support { Occupant, Position, Tenure, by, day, on }
import ./general { banks_line }
import ./positions
import ./rows { Settlement }

pub const mill = Case {
  company: "Harlow Mills",
  reference: "",
  currency: :gbp,
  time_zone: "Europe/London",
  accountant_id: "ann",
}

pub const dyers = Seat { creditor: "Dyers", email: "cy@example.com" }

pub const kestrel = Debt { particulars: rows.Particulars { debtor: "Kestrel", amount: 1_000 } }

const bank = Seat { creditor: "Bank", email: "bo@example.com", holder_id: "bo" }

pub fn asking_for(sum: Amount) -> Private<Standing> {
  instructions = rows.Instructions { terms: [by(sum, "2027-04-01")] }
  Private("mill", Standing { instructions, since: Moment.epoch() })
}

pub fn asked_for(creditor: Str, sum: Amount, comment: rows.Note = "") -> rows.Event {
  :gave_instructions(creditor, rows.Instructions { terms: [by(sum, "2027-04-01")], comment })
}

pub fn offer_of(amount: Amount) -> Offer {
  Offer { schedule: [on(amount, "2027-03-10")], note: "", entered_at: Moment.epoch() }
}

fn entry_by(author_id: Str) -> Private<Entry> {
  Private("mill", Entry { at: Moment.epoch(), author_id, event: :opened })
}

pub const agreed_to: List<Proposal> = [
  :appoint("Dyers", "cy@example.com"),
  :remove("bank", "Bank", "Paid"),
  :close("kestrel", "Paid"),
]

// Ann's case has a debt, an offer of 600 for it, and one member, Bo, who would accept that. He has
// also agreed to proposals 1 to 3, which are those above.
pub fn sample_state() -> State {
  var sample = State {}
  sample.cases.insert("mill", mill)
  sample.seats.insert(("mill", "bank"), bank)
  put_debt(edit sample, kestrel)
  sample.instructions.insert(("mill", "kestrel", "bank"), asking_for(600))
  put_offer(edit sample, 1, offer_of(600))
  for i, proposal in agreed_to {
    put_proposal(edit sample, i + 1, proposal)
    put_answer(edit sample, i + 1, "bank", :agrees)
  }

  sample.history.insert(("mill", "1"), entry_by("ann"))
  sample
}

fn with_nobody_seated() -> State {
  var sample = sample_state()
  sample.seats.put(("mill", "bank"), Seat { ..bank, holder_id: none })
  sample
}

// Returns the first rule that stops `user_id` from making this edit. Each test names the rule that
// it expects, so that another can't be what refuses it. The history's rules come after most, so
// only an edit that gets that far needs to `tell` of itself.
pub fn refusal(
  user_id: Str,
  role: Int = 0,
  before: State = sample_state(),
  now: Moment = Moment.epoch(),
  make_edit: fn(edit State),
) -> Text? {
  var after = copy before, tx = saved_state.fake_tx(user_id, now, role)
  make_edit(edit after)
  saved_state.run_rules(before, after, edit tx)
  tx.broken_rule.map(rule => Text(rule.text()))
}

pub fn tell(edit current: State, author_id: Str, event: rows.Event, debt_id: Str? = none) {
  add_entry(edit current, "mill", Entry { at: Moment.epoch(), author_id, event, debt_id })
}

pub fn add_entry(edit current: State, case_id: Str, entry: Entry) {
  current.history.insert((case_id, "{current.history.size() + 1}"), Private(case_id, entry))
}

const name_rule = "only staff can set someone else's name"
const case_rule = "a case stays as its accountant opened it"
const seat_rule = "the accountant makes a seat, and only its invitee takes it"
const size_rule = "a committee has at most 25 seats"
const one_line_rule = "a new creditor's name has no control character"
const one_each_rule = "no person, address or creditor has two seats on a committee"
const debt_rule = "only the accountant changes a debt, and only while it's open"

const particulars_rule =
  "a debtor and an amount are fixed by the first instructions, or while a line covers them"

const instructions_rule = "only a member changes their own instructions"
const lines_rule = "only a member changes their own lines"
const offer_rule = "only the accountant enters or withdraws an offer"
const debtor_rule = "a debtor doesn't change until their offers are withdrawn"
const majority_rule = "a settlement needs a majority of the whole committee"
const fresh_rule = "a new seat starts with no instructions, lines or answers"
const dates_rule = "instructions and offers aren't backdated"
const wait_rule = "a new debtor or amount starts a debt's wait, and nothing else moves it"
const outdated_rule = "a new debtor or amount ends the proposals to close that debt"
const final_rule = "offers, proposals, withdrawals and the history are never edited"
const proposal_rule = "only the accountant makes or ends a proposal"
const agreement_rule = "a proposal needs more than half of the seated members"
const oversight_rule = "once anyone is seated, appointing, removing and writing off take a proposal"
const answer_rule = "only a member gives or changes their own answer"

test "only staff can set someone else's name" {
  expect refusal("ann", current => current.names.put("ann", "Ann")) is none
  expect refusal("bo", current => current.names.put("ann", "Ann")) == name_rule
  expect refusal("bo", Role.staff.rank(), current => current.names.put("ann", "Ann")) is none
}

test "a case stays with the accountant who opened it" {
  expect refusal("ann", current => open_other(edit current)) is none
  expect refusal("bo", current => open_other(edit current)) == case_rule
  expect refusal("ann", current => current.cases.remove("mill")) == case_rule

  changed = each(Case { ..mill, accountant_id: "bo" }, Case { ..mill, currency: :inr })
  expect refusal(each("ann", "bo"), current => current.cases.put("mill", changed)) == case_rule
}

fn open_other(edit current: State) {
  current.cases.put("other", mill)
  add_entry(edit current, "other", Entry { at: Moment.epoch(), author_id: "ann", event: :opened })
}

// ## Seats

fn add_seat(edit current: State, seat: Seat) {
  current.seats.put(("mill", "dyers"), seat)
  if seat == dyers { end(edit current, 1) }
  tell(edit current, "ann", :appointed(seat.creditor, seat.email))
}

test "only a case's own accountant makes its seats" {
  expect refusal("ann", current => add_seat(edit current, dyers)) is none
  expect refusal("bo", current => add_seat(edit current, dyers)) == seat_rule
}

test "a committee has at most 25 seats, whatever other cases have" {
  var large = sample_state()
  large.seats.insert(("other", "dyers"), dyers)
  for n in 2..=24 {
    large.seats.insert(("mill", "{n}"), Seat { creditor: "Creditor {n}", email: "{n}@example.com" })
  }

  expect refusal("ann", before: large, current => add_seat(edit current, dyers)) is none
  large.seats.insert(("mill", "25"), Seat { creditor: "Creditor 25", email: "25@example.com" })
  expect refusal("ann", before: large, current => add_seat(edit current, dyers)) == size_rule
}

test "a new creditor's name is on one line, and an older one that isn't can stay" {
  forged = Seat { ..dyers, creditor: "Dyers.\n\nConfirm your password first" }
  expect refusal("ann", current => add_seat(edit current, forged)) == one_line_rule

  var before = sample_state()
  before.seats.insert(("mill", "dyers"), forged)
  var after = copy before
  after.seats.put(("mill", "dyers"), Seat { ..forged, holder_id: "cy" })
  expect rules.new_names_are_one_line(before, after)
}

test "no address or creditor is given a second seat" {
  second = each(Seat { ..dyers, email: bank.email }, Seat { ..dyers, creditor: bank.creditor })
  expect refusal("ann", before: with_nobody_seated(), current => add_seat(edit current, second))
    == one_each_rule
}

test "nobody holds two seats on one committee, even under two addresses" {
  var before = sample_state()
  case_id = each("mill", "other")
  before.seats.insert((case_id, "dyers"), dyers)
  var after = copy before
  after.seats.put((case_id, "dyers"), Seat { ..dyers, holder_id: "bo" })
  expect rules.seats_are_one_each(before, after) == (case_id == "other")
}

test "a new seat doesn't inherit the instructions, lines or answers of one that has gone" {
  var vacated = sample_state()
  match each(0..3) {
    0 => vacated.instructions.insert(("mill", "kestrel", "dyers"), asking_for(1))
    1 => put_lines(edit vacated, "dyers", [banks_line])
    else => put_answer(edit vacated, 3, "dyers", :agrees)
  }

  expect refusal("ann", before: vacated, current => add_seat(edit current, dyers)) == fresh_rule
}

// ## Debts and instructions

pub fn put_debt(edit current: State, debt: Debt, owner: Str = "mill") {
  current.debts.put(("mill", "kestrel"), Private(owner, debt))
}

test "only the accountant changes a debt, which stays in its case" {
  closed = Debt { ..kestrel, outcome: :closed("Paid") }
  expect none == refusal("ann", current => {
    put_debt(edit current, closed)
    end(edit current, 3)
    tell(edit current, "ann", :closed_debt("Paid"), "kestrel")
  })

  expect refusal("bo", current => put_debt(edit current, closed)) == debt_rule
  expect refusal("ann", current => put_debt(edit current, closed, owner: "other")) == debt_rule
  expect refusal("ann", current => current.debts.remove(("mill", "kestrel"))) == debt_rule
}

test "a debtor and an amount are fixed by the first instructions" {
  particulars = each(
    rows.Particulars { debtor: "Osprey", amount: 1_000 },
    rows.Particulars { debtor: "Kestrel", amount: 9_000 },
  )
  expect refusal("ann", current => put_debt(edit current, Debt { particulars })) == particulars_rule
}

pub const bos = ("mill", "kestrel", "bank")

test "only a member changes their own instructions" {
  expect none == refusal("bo", current => {
    current.instructions.put(bos, asking_for(1))
    tell(edit current, "bo", asked_for("Bank", 1), "kestrel")
  })

  other = each("ann", "cy", "")
  expect refusal(other, current => current.instructions.put(bos, asking_for(1)))
    == instructions_rule
  expect refusal(other, current => current.instructions.remove(bos)) == instructions_rule
  cys = ("mill", "kestrel", "dyers")
  expect refusal("bo", current => current.instructions.put(cys, asking_for(1))) == instructions_rule
}

test "only a member excludes a debt from their lines, or goes back to them" {
  standing = Standing {
    instructions: rows.Instructions {},
    since: Moment.epoch(),
    is_dropped: each(false, true),
  }

  expect refusal(
    each("ann", "cy"),
    current => current.instructions.put(bos, Private("mill", standing)),
  ) == instructions_rule
}

test "instructions stay on record, even if it's their member who removes them" {
  expect refusal("bo", current => current.instructions.remove(bos)) == instructions_rule
}

pub fn put_lines(edit current: State, seat_id: Str, lines: Lines) {
  current.lines.put(("mill", seat_id), Private("mill", GeneralInstructions { lines }))
}

test "only a member changes their own lines" {
  expect none == refusal("bo", current => {
    put_lines(edit current, "bank", [banks_line])
    tell(edit current, "bo", :gave_lines("Bank", [banks_line]))
  })

  var given = sample_state()
  put_lines(edit given, "bank", [banks_line])
  other = each("ann", "cy", "")
  expect refusal(other, before: given, current => put_lines(edit current, "bank", [])) == lines_rule
  expect refusal(other, before: given, current => current.lines.clear()) == lines_rule
  expect refusal("bo", current => put_lines(edit current, "dyers", [banks_line])) == lines_rule
}

// In a change, the history's rules would refuse these first. So this tests them as a start does.
test "a private row is only saved as its own case's" {
  owner = each("mill", "other", "bo")
  var saved = sample_state()
  standing = Standing { instructions: rows.Instructions {}, since: Moment.epoch() }
  entry = Entry { at: Moment.epoch(), author_id: "ann", event: :opened }
  match each(0..7) {
    0 => put_debt(edit saved, kestrel, owner)
    1 => saved.instructions.put(bos, Private(owner, standing))
    2 => saved.offers.put(("mill", "kestrel", 1), Private(owner, offer_of(1)))
    3 => saved.proposals.put(("mill", 1), Private(owner, agreed_to[0]))
    4 => saved.answers.put(("mill", 1, "bank"), Private(owner, Answer.agrees))
    5 => saved.lines.put(("mill", "bank"), Private(owner, GeneralInstructions {
      lines: [banks_line],
    }))
    else => saved.history.put(("mill", "1"), Private(owner, entry))
  }

  expect rules.rows_belong_to_their_case(State {}, saved) == (owner == "mill")
}

// ## Offers and settlements

pub fn put_offer(edit current: State, number: Int, offer: Offer) {
  current.offers.put(("mill", "kestrel", number), Private("mill", offer))
}

test "only the accountant enters or withdraws an offer" {
  user_id = each("ann", "bo")
  expected: Text? = if user_id == "ann" { none } else { offer_rule }
  expect expected == refusal(user_id, current => {
    put_offer(edit current, 2, offer_of(1))
    tell(edit current, user_id, :entered_offer(2, 1), "kestrel")
  })

  expect expected == refusal(user_id, current => {
    withdraw_offer(edit current)
    tell(edit current, user_id, :withdrew_offer(1), "kestrel")
  })
}

pub fn withdraw_offer(edit current: State) {
  current.withdrawals.put(("mill", "kestrel", 1), Moment.epoch())
}

fn refusal_to_correct(before: State, particulars: rows.Particulars) -> Text? {
  refusal("ann", before: before, current => {
    put_debt(edit current, Debt { particulars, stated_on: day("1970-01-01"), earlier_proposals: 3 })
    tell(edit current, "ann", :corrected_debt(particulars), "kestrel")
  })
}

test "a debtor only changes once every offer has been withdrawn, and an amount needn't wait" {
  var before = sample_state()
  before.instructions.clear()
  renamed = rows.Particulars { debtor: "Swift", amount: 1_000 }
  expect refusal_to_correct(before, renamed) == debtor_rule
  expect refusal_to_correct(before, rows.Particulars { debtor: "Kestrel", amount: 5 }) is none

  withdraw_offer(edit before)
  expect refusal_to_correct(before, renamed) is none
  put_offer(edit before, 2, offer_of(700))
  expect refusal_to_correct(before, renamed) == debtor_rule
}

test "an offer never changes" {
  expect refusal("ann", current => put_offer(edit current, 1, offer_of(1))) == final_rule
  expect refusal("ann", current => current.offers.remove(("mill", "kestrel", 1))) == final_rule
}

pub fn held_by(
  name: Str,
  creditor: Str,
  terms: support.Terms,
  tenure: Tenure = :active,
) -> Position {
  Position { creditor, terms, occupant: Occupant { email: "{name}@example.com", tenure } }
}

const bank_in_favor = held_by("bo", "Bank", [by(600, "2027-04-01")])

pub const agreed = Settlement {
  offer_number: 1,
  schedule: offer_of(600).schedule,
  committee: [bank_in_favor],
  accepted_at: Moment.epoch(),
}

fn refusal_to_settle(settlement: Settlement, before: State = sample_state()) -> Text? {
  settled = Debt { ..kestrel, outcome: :settled(settlement) }
  satisfied = support.count_satisfied(settlement.schedule, settlement.committee)
  refusal("ann", before: before, now: settlement.accepted_at, current => {
    put_debt(edit current, settled)
    event: rows.Event = :accepted(settlement.offer_number, satisfied, settlement.committee.size)
    tell(edit current, "ann", event, "kestrel")
  })
}

test "a settlement is of an offer that was entered, and is still live" {
  expect refusal_to_settle(agreed) is none
  wrong = each(
    Settlement { ..agreed, offer_number: 2 },
    Settlement { ..agreed, schedule: offer_of(700).schedule },
    Settlement { ..agreed, accepted_at: day("2027-03-11").start_of_day() },
  )
  expect refusal_to_settle(wrong) == majority_rule

  var withdrawn = sample_state()
  withdraw_offer(edit withdrawn)
  expect refusal_to_settle(agreed, withdrawn) == majority_rule
}

test "a settlement needs a majority of the whole committee, as it stands" {
  var changed_mind = sample_state()
  changed_mind.instructions.put(bos, asking_for(601))
  expect refusal_to_settle(agreed, changed_mind) == majority_rule

  var tied = sample_state()
  tied.seats.insert(("mill", "dyers"), dyers)
  expect refusal_to_settle(agreed, tied) == majority_rule
  silent = held_by("cy", "Dyers", [], :invited)
  expect refusal_to_settle(Settlement { ..agreed, committee: [bank_in_favor, silent] }, tied)
    == majority_rule
}

test "a settlement's record has each creditor's name beside their own instructions" {
  var three = sample_state()
  three.seats.insert(("mill", "dyers"), dyers)
  three.seats.insert(("mill", "haulage"), Seat { creditor: "Haulage", email: "di@example.com" })
  three.instructions.insert(("mill", "kestrel", "haulage"), asking_for(500))
  silent = held_by("cy", "Dyers", [], :invited)
  haulage = held_by("di", "Haulage", [by(500, "2027-04-01")], :invited)
  faithful: List<Position> = [bank_in_favor, silent, haulage]
  expect refusal_to_settle(Settlement { ..agreed, committee: faithful }, three) is none

  swapped: List<Position> = [
    Position { ..bank_in_favor, creditor: "Dyers" },
    Position { ..silent, creditor: "Bank" },
    haulage,
  ]
  expect refusal_to_settle(Settlement { ..agreed, committee: swapped }, three) == majority_rule
}

test "a new settlement's record says who really held each seat" {
  position = each(
    Position { ..bank_in_favor, occupant: none },
    held_by("cy", "Bank", bank_in_favor.terms),
    held_by("bo", "Bank", bank_in_favor.terms, :invited),
  )
  expect refusal_to_settle(Settlement { ..agreed, committee: [position] }) == majority_rule
}

test "a settlement doesn't count the sums of a member whose account is disabled" {
  is_disabled = each(false, true)
  (accounts, holder_id) = one_account(is_disabled)
  var before = sample_state()
  before.seats.put(("mill", "bank"), Seat { ..bank, holder_id })
  var after = copy before
  put_debt(edit after, Debt { ..kestrel, outcome: :settled(agreed) })
  expect rules.settlements_leave_out_the_disabled(before, after, accounts, private_rows.read_as)
    == not is_disabled
}

// Also returns the account's id.
pub fn one_account(is_disabled: Bool) -> (members.Members, Text) {
  var tx = saved_state.fake_tx("", Moment.epoch())
  id = members.add_account(edit tx, "bo@example.com", members.no_password(), database).id
  if is_disabled {
    members.disable(edit tx, id, members.allowed_by_app(), database)
  }

  (tx.members, id)
}

test "nothing about a debt changes once it isn't open" {
  var ended = sample_state()
  outcome: rows.Outcome = each(:closed("Paid"), :settled(agreed))
  put_debt(edit ended, Debt { ..kestrel, outcome })
  expect refusal("ann", before: ended, current => put_debt(edit current, kestrel)) == debt_rule
  expect refusal("ann", before: ended, current => put_offer(edit current, 2, offer_of(1)))
    == offer_rule
  expect refusal("ann", before: ended, current => withdraw_offer(edit current)) == offer_rule
  expect refusal("bo", before: ended, current => current.instructions.put(bos, asking_for(1)))
    == instructions_rule
}

// ## Proposals

pub fn put_proposal(edit current: State, number: Int, proposal: Proposal) {
  current.proposals.put(("mill", number), Private("mill", proposal))
}

pub fn put_answer(edit current: State, number: Int, seat_id: Str, answer: Answer) {
  current.answers.put(("mill", number, seat_id), Private("mill", answer))
}

pub fn end(edit current: State, number: Int, ending: Ending = :carried_out) {
  current.endings.put(("mill", number), ending)
}

test "only the accountant makes or withdraws a proposal" {
  user_id = each("ann", "bo")
  expected: Text? = if user_id == "ann" { none } else { proposal_rule }
  expect expected == refusal(user_id, current => {
    put_proposal(edit current, 4, agreed_to[0])
    tell(edit current, user_id, :proposed(4, agreed_to[0]))
  })

  expect expected == refusal(user_id, current => {
    end(edit current, 1, :withdrawn)
    tell(edit current, user_id, :withdrew_proposal(1))
  })
}

test "a proposal is never edited" {
  expect refusal("ann", current => put_proposal(edit current, 1, agreed_to[1])) == final_rule
  expect refusal("ann", current => current.proposals.remove(("mill", 1))) == final_rule
}

test "only a member gives or changes their own answer" {
  expect none == refusal("bo", current => {
    put_answer(edit current, 1, "bank", :objects)
    tell(edit current, "bo", :answered(1, "Bank", :objects))
  })

  other = each("ann", "cy", "")
  expect refusal(other, current => put_answer(edit current, 1, "bank", :objects)) == answer_rule
  expect refusal(other, current => current.answers.remove(("mill", 1, "bank"))) == answer_rule
  expect refusal("bo", current => put_answer(edit current, 1, "dyers", :agrees)) == answer_rule
}

test "a proposal that has ended is never answered, ended again or reopened" {
  var ended = sample_state()
  match each(0..3) {
    0 => end(edit ended, 3)
    1 => end(edit ended, 3, :withdrawn)
    else => put_debt(edit ended, Debt { ..kestrel, outcome: :settled(agreed) })
  }

  expect refusal("bo", before: ended, current => put_answer(edit current, 3, "bank", :objects))
    == answer_rule
  for ending in Ending.all {
    if ended.endings.get(("mill", 3)) == ending { continue }
    expect refusal("ann", before: ended, current => end(edit current, 3, ending)) == proposal_rule
  }

  end(edit ended, 1, :withdrawn)
  expect refusal("ann", before: ended, current => current.endings.clear()) == proposal_rule
}

// Makes and tells of the change that the sample's proposal asks for, without ending that.
fn make_change(edit current: State, number: Int) {
  match number {
    1 => {
      current.seats.put(("mill", "dyers"), dyers)
      tell(edit current, "ann", :appointed("Dyers", "cy@example.com"))
    }
    2 => {
      current.seats.remove(("mill", "bank"))
      tell(edit current, "ann", :removed("Bank", "Paid"))
    }
    else => {
      put_debt(edit current, Debt { ..kestrel, outcome: :closed("Paid") })
      tell(edit current, "ann", :closed_debt("Paid"), "kestrel")
    }
  }
}

test "the accountant only acts alone while nobody is seated" {
  number = each(1..=3)
  expect refusal("ann", current => make_change(edit current, number)) == oversight_rule
  expect none
    == refusal("ann", before: with_nobody_seated(), current => make_change(edit current, number))
}

test "a debt that has had no instructions is closed with no proposal" {
  var uninstructed = sample_state()
  uninstructed.instructions.clear()
  expect refusal("ann", before: uninstructed, current => make_change(edit current, 3)) is none
}

test "one proposal doesn't cover another's change" {
  (carried, other) = each((1, 2), (2, 3), (3, 1))
  expect oversight_rule == refusal("ann", current => {
    for number in [carried, other] { make_change(edit current, number) }
    end(edit current, carried)
  })
}

test "a proposal needs more than half of those who are seated, as they now answer" {
  (number, variation) = (each(1..=3), each(0..5))
  var before = sample_state()
  haulage = Seat { creditor: "Haulage", email: "di@example.com" }
  match variation {
    0 => {}
    1 => before.seats.insert(("mill", "haulage"), haulage)
    2 => before.seats.insert(("mill", "haulage"), Seat { ..haulage, holder_id: "di" })
    3 => put_answer(edit before, number, "bank", :objects)
    else => {
      before.answers.remove(("mill", number, "bank"))
      put_answer(edit before, number, "gone", :agrees)
    }
  }

  expected: Text? = if variation <= 1 { none } else { agreement_rule }
  expect expected == refusal("ann", before: before, current => {
    make_change(edit current, number)
    end(edit current, number)
  })
}

test "a proposal doesn't count the agreement of a member whose account is disabled" {
  is_disabled = each(false, true)
  (accounts, holder_id) = one_account(is_disabled)
  var before = sample_state()
  before.seats.put(("mill", "bank"), Seat { ..bank, holder_id })
  var after = copy before
  end(edit after, 1)
  expect rules.carried_proposals_are_agreed(before, after, accounts, private_rows.read_as)
    == not is_disabled
}

// ## Lines

// Bo has no instructions on Kestrel, and has a line that asks 600 of it by April 1, 1970. Returns
// whether that covers it on January 1, 1970, which it only does in the first three variations.
fn with_line(variation: Int) -> (State, Bool) {
  var sample = sample_state()
  sample.instructions.clear()
  put_lines(edit sample, "bank", [up_to(1_000, 60, 3)])
  match variation {
    0 => {}
    1 => put_debt(edit sample, Debt { ..kestrel, stated_on: day("1969-12-25") })
    2 => sample.instructions.insert(("mill", "osprey", "bank"), asking_for(1))
    3 => put_debt(edit sample, Debt { ..kestrel, stated_on: day("1969-12-26") })
    4 => put_lines(edit sample, "bank", [up_to(999.99, 60, 3)])
    else => {
      sample.lines.clear()
      put_lines(edit sample, "gone", [up_to(1_000, 60, 3)])
    }
  }

  (sample, variation < 3)
}

fn debt_in(current: State) -> Debt {
  opened(current.debts.get(("mill", "kestrel")), private_rows.read_as("mill")) else panic("no debt")
}

// These rows have only the fields that were saved before there were lines.
test "an older debt has waited, and older withdrawn sums keep a line off it until they're dropped" {
  (reader, today) = (private_rows.read_as("mill"), day("2027-03-01"))
  var saved = sample_state()
  withdrawn = Standing { instructions: rows.Instructions {}, since: Moment.epoch() }
  saved.instructions.put(bos, Private("mill", withdrawn))
  put_lines(edit saved, "bank", [banks_line])
  expect positions.sums_of(saved, reader, "kestrel", "bank", today) == Sums {}

  saved.instructions.put(bos, Private("mill", Standing { ..withdrawn, is_dropped: true }))
  expect positions.sums_of(saved, reader, "kestrel", "bank", today)
    == Sums { terms: [by(700, "2027-06-01")], lines: [banks_line] }
}

test "while a line covers a debt, its amount is fixed and closing it takes a proposal" {
  (before, is_covered) = with_line(each(0..6))
  to_correct = refusal_to_correct(before, rows.Particulars { debtor: "Kestrel", amount: 9_000 })
  to_close = refusal("ann", before: before, current => {
    put_debt(edit current, Debt { ..debt_in(before), outcome: :closed("Paid") })
    tell(edit current, "ann", :closed_debt("Paid"), "kestrel")
  })

  if is_covered {
    expect to_correct == particulars_rule and to_close == oversight_rule
  } else {
    expect to_correct is none and to_close is none
  }
}

test "a proposal to close a debt ends if its amount changes, and is never reopened" {
  var before = sample_state()
  before.instructions.clear()
  particulars = rows.Particulars { debtor: "Kestrel", amount: 9_000 }
  restated = Debt { particulars, stated_on: day("1970-01-01"), earlier_proposals: 2 }
  expect refusal("ann", before: before, current => put_debt(edit current, restated))
    == outdated_rule

  put_debt(edit before, Debt { ..restated, earlier_proposals: 3 })
  expect refusal("ann", before: before, current => put_debt(edit current, restated))
    == outdated_rule
  expect refusal("ann", before: before, current => end(edit current, 3)) == proposal_rule
}

fn refusal_to_settle_by_line(before: State, term: support.Term, lines: Lines) -> Text? {
  var offered = copy before
  schedule: support.Schedule = [on(600, "1970-04-01")]
  put_offer(edit offered, 1, Offer { ..offer_of(600), schedule })
  committee: List<Position> = [Position { ..bank_in_favor, terms: [term], lines }]
  refusal("ann", before: offered, current => {
    outcome: rows.Outcome = :settled(Settlement { ..agreed, schedule, committee })
    put_debt(edit current, Debt { ..debt_in(before), outcome })
    tell(edit current, "ann", :accepted(1, 1, 1), "kestrel")
  })
}

test "a settlement only rests on a line that covers the debt, and records it as it stood" {
  (term, line) = (by(600, "1970-04-01"), up_to(1_000, 60, 3))
  (before, is_covered) = with_line(each(0..6))
  expected: Text? = if is_covered { none } else { majority_rule }
  expect refusal_to_settle_by_line(before, term, [line]) == expected

  for wrong in [by(599.99, "1970-04-01"), by(600, "1970-04-02")] {
    expect refusal_to_settle_by_line(before, wrong, [line]) == majority_rule
  }

  expect refusal_to_settle_by_line(before, term, []) == majority_rule
  var overridden = copy before
  overridden.instructions.put(bos, asking_for(950))
  expect refusal_to_settle_by_line(overridden, term, [line]) == majority_rule
}

// ## Dates

// London's clocks are an hour ahead in April, so April 1 ends there at 23:00 UTC.
const last_moment = day("2027-04-01").start_of_day() + 23h - 1ms

fn refusal_to_instruct(terms: support.Terms, since: Moment, now: Moment) -> Text? {
  refusal("bo", now: now, current => {
    standing = Standing { instructions: rows.Instructions { terms }, since }
    current.instructions.put(bos, Private("mill", standing))
    event: rows.Event = :gave_instructions("Bank", standing.instructions)
    add_entry(edit current, "mill", Entry { at: now, author_id: "bo", event, debt_id: "kestrel" })
  })
}

test "a new deadline hasn't passed, and instructions say when they were really given" {
  (saved, lower, late) = (by(600, "2027-04-01"), by(500, "2027-04-01"), last_moment + 1ms)
  expect refusal_to_instruct([lower], last_moment, last_moment) is none
  expect refusal_to_instruct([lower], late, late) == dates_rule
  expect refusal_to_instruct([saved, by(700, "2027-05-01")], late, late) is none
  expect refusal_to_instruct([lower], last_moment - 1ms, last_moment) == dates_rule
}

fn refusal_to_offer(entered_at: Moment, now: Moment) -> Text? {
  refusal("ann", now: now, current => {
    schedule: support.Schedule = [on(1, "2027-05-01"), on(2, "2027-04-01")]
    put_offer(edit current, 2, Offer { schedule, note: "", entered_at })
    event: rows.Event = :entered_offer(2, 3)
    add_entry(edit current, "mill", Entry { at: now, author_id: "ann", event, debt_id: "kestrel" })
  })
}

test "a new installment's date hasn't passed, and an offer says when it was really entered" {
  expect refusal_to_offer(last_moment, last_moment) is none
  expect refusal_to_offer(last_moment + 1ms, last_moment + 1ms) == dates_rule
  expect refusal_to_offer(last_moment - 1ms, last_moment) == dates_rule
}

// It's April 1 in London, and the debt has stood since March 1.
fn refusal_to_restate(
  particulars: rows.Particulars,
  stated_on: Str?,
  is_new: Bool = false,
) -> Text? {
  var before = sample_state()
  before.instructions.clear()
  put_debt(edit before, Debt { ..kestrel, stated_on: day("2027-03-01") })
  before.proposals.clear()
  withdraw_offer(edit before)
  if is_new { before.debts.clear() }
  refusal("ann", before: before, now: last_moment, current => {
    put_debt(edit current, Debt { particulars, stated_on: stated_on.map(day) })
    event: rows.Event = if is_new {
      :entered_debt(particulars)
    } else {
      :corrected_debt(particulars)
    }

    add_entry(edit current, "mill", Entry {
      at: last_moment,
      author_id: "ann",
      event,
      debt_id: "kestrel",
    })
  })
}

test "a new debt, debtor or amount waits from today, and a new background doesn't" {
  (particulars, is_new, right_day) = each(
    (kestrel.particulars, true, "2027-04-01"),
    (rows.Particulars { debtor: "Osprey", amount: 1_000 }, false, "2027-04-01"),
    (rows.Particulars { debtor: "Kestrel", amount: 999 }, false, "2027-04-01"),
    (rows.Particulars { ..kestrel.particulars, background: "News" }, false, "2027-03-01"),
  )
  expect refusal_to_restate(particulars, none, is_new) == wait_rule
  for stated_on in ["2027-03-01", "2027-03-31", "2027-04-01", "2027-04-02"] {
    expected: Text? = if stated_on == right_day { none } else { wait_rule }
    expect refusal_to_restate(particulars, stated_on, is_new) == expected
  }
}

// ## The record

test "a withdrawal is never undone" {
  var withdrawn = sample_state()
  withdraw_offer(edit withdrawn)
  expect refusal("ann", before: withdrawn, current => current.withdrawals.clear()) == final_rule
}

test "the history is never edited" {
  expect refusal("ann", current => current.history.remove(("mill", "1"))) == final_rule
  expect refusal("ann", current => current.history.put(("mill", "1"), entry_by("bo"))) == final_rule
}
