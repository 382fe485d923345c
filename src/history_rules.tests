// These break each of the history's rules on purpose, starting from the case in state.tests.

import ../share/coverage { up_to }
import ../share/support { by, day }
import ./general { banks_line }
import ./rows { Particulars }
import ./state {
  add_entry, agreed, agreed_to, end, put_answer, put_proposal, asked_for, asking_for, bos, dyers,
  kestrel, mill, offer_of, put_debt, put_lines, put_offer, refusal, sample_state, tell,
  withdraw_offer,
}

const signed_rule = "an entry in the history has its real author and time"
const recorded_rule = "every change to a case is in its history"
const minutes_rule = "every proposal, answer and ending is in the history"
const lines_rule = "every change to a member's lines is in the history"
const truth_rule = "the history only tells of changes that were made"

const osprey = Particulars { debtor: "Osprey", amount: 5 }
const new_debt = Debt { particulars: osprey, stated_on: day("1970-01-01") }
const no_sums = Standing { instructions: rows.Instructions {}, since: Moment.epoch() }
const annotated = Particulars { ..kestrel.particulars, background: "News" }

// Each kind of change that a test can make with no account. `decline` and `take_seat` need one.
type Deed =
  | appoint
  | remove
  | resign
  | enter
  | correct
  | close
  | instruct
  | exclude
  | go_back
  | give_lines
  | offer
  | withdraw
  | accept
  | propose
  | answer
  | withdraw_proposal

// The rule that asks for the change's entry.
fn Deed.rule(self) -> Str {
  if self is :give_lines { return lines_rule }
  if self is :propose | :answer | :withdraw_proposal { minutes_rule } else { recorded_rule }
}

// Makes the change, without its entry.
fn Deed.make(self, edit current: State) {
  match self {
    :appoint => current.seats.put(("mill", "dyers"), dyers)
    :remove | :resign => current.seats.remove(("mill", "bank"))
    :enter => current.debts.put(("mill", "osprey"), Private("mill", new_debt))
    :correct => put_debt(edit current, Debt { particulars: annotated })
    :close => put_debt(edit current, Debt { ..kestrel, outcome: :closed("Paid") })
    :instruct => current.instructions.put(bos, asking_for(1))
    :exclude => current.instructions.put(("mill", "heron", "bank"), Private("mill", no_sums))
    :go_back =>
      current.instructions.put(bos, Private("mill", Standing { ..no_sums, is_dropped: true }))
    :give_lines => put_lines(edit current, "bank", [banks_line])
    :offer => put_offer(edit current, 2, offer_of(7))
    :withdraw => withdraw_offer(edit current)
    :accept => put_debt(edit current, Debt { ..kestrel, outcome: :settled(agreed) })
    :propose => put_proposal(edit current, 4, :close("kestrel", "Hopeless"))
    :answer => put_answer(edit current, 1, "bank", :objects)
    :withdraw_proposal => end(edit current, 3, :withdrawn)
  }

  // These three carry out the sample's proposals.
  if [Deed.appoint, :remove, :close].find(self) is some(i) { end(edit current, i + 1) }
}

// The entry that belongs with the change.
fn Deed.entry(self) -> Entry {
  event: Event = match self {
    :appoint => :appointed("Dyers", "cy@example.com")
    :remove => :removed("Bank", "Paid")
    :resign => :resigned("Bank")
    :enter => :entered_debt(osprey)
    :correct => :corrected_debt(annotated)
    :close => :closed_debt("Paid")
    :instruct => asked_for("Bank", 1)
    :exclude => :excluded_debt("Bank")
    :go_back => :returned_to_lines("Bank")
    :give_lines => :gave_lines("Bank", [banks_line])
    :offer => :entered_offer(2, 7)
    :withdraw => :withdrew_offer(1)
    :accept => :accepted(1, 1, 1)
    :propose => :proposed(4, :close("kestrel", "Hopeless"))
    :answer => :answered(1, "Bank", :objects)
    :withdraw_proposal => :withdrew_proposal(3)
  }

  debt_id: Text? = match self {
    :appoint | :remove | :resign | :give_lines | :answer => none
    :enter => "osprey"
    :exclude => "heron"
    else => "kestrel"
  }

  author_id = if self is :resign | :instruct | :exclude | :go_back | :give_lines | :answer {
    "bo"
  } else {
    "ann"
  }

  Entry { at: Moment.epoch(), author_id, event, debt_id }
}

fn refusal_of(deed: Deed, entries: [Entry], case_id: Str = "mill") -> Text? {
  var before = sample_state()
  before.debts.insert(("mill", "heron"), Private("mill", kestrel))
  refusal(deed.entry().author_id, before: before, current => {
    deed.make(edit current)
    for entry in entries { add_entry(edit current, case_id, entry) }
  })
}

test "each change has one entry, in its own case and about its own debt" {
  for deed in Deed.all {
    entry = deed.entry()
    expect refusal_of(deed, [copy entry]) is none
    expect refusal_of(deed, []) == deed.rule()
    expect refusal_of(deed, [copy entry, copy entry]) == deed.rule()
    expect refusal_of(deed, [copy entry], case_id: "other") == deed.rule()
    expect refusal_of(deed, [Entry { ..entry, debt_id: "plover" }]) == deed.rule()
  }

  expect refusal("ann", current => current.cases.put("other", mill)) == recorded_rule
}

test "an entry isn't in someone else's name, or at another time" {
  for deed in Deed.all {
    expect refusal_of(deed, [Entry { ..deed.entry(), author_id: "cy" }]) == signed_rule
    expect refusal_of(deed, [Entry { ..deed.entry(), at: Moment.epoch() + 1ms }]) == signed_rule
  }
}

test "one change's entry doesn't pass for another's, or slip in beside it" {
  for deed in Deed.all {
    for other in Deed.all {
      if other == deed { continue }
      entry = Entry { ..other.entry(), author_id: deed.entry().author_id }
      expect refusal_of(deed, [copy entry]) == deed.rule()
      expect refusal_of(deed, [deed.entry(), entry]) == truth_rule
    }
  }
}

test "an entry has the right names and figures" {
  slips: List<(Deed, Event)> = [
    (:appoint, :appointed("Dyers", "di@example.com")),
    (:appoint, :appointed("Haulage", "cy@example.com")),
    (:remove, :removed("Dyers", "Paid")),
    (:remove, :declined("Bank")),
    (:resign, :resigned("Dyers")),
    (:enter, :entered_debt(Particulars { ..osprey, amount: 6 })),
    (:correct, :corrected_debt(kestrel.particulars)),
    (:close, :closed_debt("A mistake")),
    (:instruct, asked_for("Dyers", 1)),
    (:instruct, asked_for("Bank", 600)),
    (:instruct, asked_for("Bank", 1, comment: "Only with a guarantee")),
    (:instruct, :instructed("Bank", [by(1, "2027-04-01")])),
    (:exclude, :excluded_debt("Dyers")),
    (:go_back, :returned_to_lines("Dyers")),
    (:go_back, :gave_instructions("Bank", no_sums.instructions)),
    (:give_lines, :gave_lines("Dyers", [banks_line])),
    (:give_lines, :gave_lines("Bank", [up_to(5_000, 71, 3)])),
    (:offer, :entered_offer(1, 7)),
    (:offer, :entered_offer(2, 8)),
    (:withdraw, :withdrew_offer(2)),
    (:accept, :accepted(2, 1, 1)),
    (:accept, :accepted(1, 2, 1)),
    (:accept, :accepted(1, 1, 2)),
    (:propose, :proposed(5, :close("kestrel", "Hopeless"))),
    (:propose, :proposed(4, :close("kestrel", "Paid"))),
    (:answer, :answered(2, "Bank", :objects)),
    (:answer, :answered(1, "Dyers", :objects)),
    (:answer, :answered(1, "Bank", :agrees)),
    (:withdraw_proposal, :withdrew_proposal(2)),
  ]

  for (deed, event) in slips {
    expect refusal_of(deed, [Entry { ..deed.entry(), event }]) == deed.rule()
  }
}

test "nobody adds an entry when nothing has happened" {
  author_id = each("ann", "bo", "mal")
  for deed in Deed.all {
    entry = Entry { ..deed.entry(), author_id }
    expect refusal(author_id, current => add_entry(edit current, "mill", entry)) == truth_rule
  }

  // These are true of the case as it stands, but they aren't news.
  stale: List<Event> = [
    :corrected_debt(kestrel.particulars),
    asked_for("Bank", 600),
    :entered_offer(1, 600),
    :proposed(3, agreed_to[2]),
    :answered(3, "Bank", :agrees),
  ]
  for event in stale {
    expect refusal(author_id, current => tell(edit current, author_id, event, "kestrel"))
      == truth_rule
  }

  expect refusal(author_id, current => tell(edit current, author_id, :opened)) == truth_rule
}

test "a revision has an entry for each of its two changes" {
  (tells_withdrawal, tells_offer) = (each(false, true), each(false, true))
  found = refusal("ann", current => {
    for deed in [Deed.withdraw, :offer] { deed.make(edit current) }
    if tells_withdrawal { add_entry(edit current, "mill", Deed.withdraw.entry()) }
    if tells_offer { add_entry(edit current, "mill", Deed.offer.entry()) }
  })

  expect found == if tells_withdrawal and tells_offer { none } else { some(Text(recorded_rule)) }
}

test "a debt isn't edited under cover of closing it" {
  expect recorded_rule == refusal("ann", current => {
    put_debt(edit current, Debt { particulars: annotated, outcome: :closed("Paid") })
    add_entry(edit current, "mill", Deed.close.entry())
  })
}

test "a proposal isn't marked as carried out unless its change is made" {
  number = each(1..=3)
  expect refusal("ann", current => end(edit current, number)) == minutes_rule
}

test "only its invitee is said to have taken or declined a seat" {
  cy = Signature { user_id: "cy", address: "cy@example.com", at: Moment.epoch() }
  ann = Signature { ..cy, user_id: "ann", address: "ann@example.com" }
  taken = Seat { ..dyers, holder_id: "cy" }
  took = Entry { at: Moment.epoch(), author_id: "cy", event: :took_seat("Dyers") }
  expect tells_of_seat(took, cy, false, dyers, taken)
  expect not tells_of_seat(took, ann, true, dyers, taken)
  expect not tells_of_seat(Entry { ..took, event: :took_seat("Bank") }, cy, false, dyers, taken)

  declined = Entry { ..took, event: :declined("Dyers") }
  expect tells_of_seat(declined, cy, false, dyers, none)
  expect not tells_of_seat(declined, ann, true, dyers, none)
  expect not tells_of_seat(declined, cy, false, taken, none)
}
