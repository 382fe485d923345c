// These tests break each rule in `State.rules` on purpose. The mutations never do, so nothing else
// would notice if a rule were weakened or removed. The same works for a rule that you add.

const mill = Case {
  company: "Harlow Mills",
  reference: "",
  currency: :gbp,
  time_zone: "Europe/London",
  accountant_id: "ann",
}

// Returns whether the rules let `user_id` make this edit, starting from a State in which Ann has
// one case.
fn is_allowed(user_id: Str, role: Int = 0, make_edit: fn(edit State)) -> Bool {
  var before = State {}
  before.cases.insert("mill", mill)
  var after = copy before, tx = saved_state.fake_tx(user_id, Moment.epoch(), role)
  make_edit(edit after)
  saved_state.run_rules(before, after, edit tx)
  tx.broken_rule is none  // It's an Error, whose text() is the rule's message, or else its name.
}

test "only staff can set someone else's name" {
  expect is_allowed("ann", current => current.names.put("ann", "Ann"))
  expect not is_allowed("bo", current => current.names.put("ann", "Ann"))
  expect is_allowed("bo", Role.staff.rank(), current => current.names.put("ann", "Ann"))
}

test "a case stays with the accountant who opened it" {
  expect is_allowed("ann", current => current.cases.put("other", mill))
  expect not is_allowed("bo", current => current.cases.put("other", mill))
  expect not is_allowed("ann", current => current.cases.remove("mill"))

  changed = each(Case { ..mill, accountant_id: "bo" }, Case { ..mill, currency: :inr })
  expect not is_allowed(each("ann", "bo"), current => current.cases.put("mill", changed))
}

test "only a case's own accountant makes its seats" {
  seat = Seat { creditor: "Dyers", email: "cy@example.com" }
  expect is_allowed("ann", current => current.seats.put(("mill", "dyers"), seat))
  expect not is_allowed("bo", current => current.seats.put(("mill", "dyers"), seat))
  expect not is_allowed("ann", current => current.seats.put(("other", "dyers"), seat))
}
