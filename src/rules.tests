// These tests break each rule on purpose. The mutations never do, so nothing else would notice if
// one were weakened. state.tests checks that `State.rules` applies them.

const ann = Author { id: "ann", is_accountant: true }
const bo = Author { id: "bo", is_accountant: false }
const waiting = Seat { creditor: "Bank", email: "bo@example.com" }

test "only the accountant makes a seat, and it starts empty" {
  expect allows_seat(ann, "ann@example.com", none, waiting)
  expect not allows_seat(bo, "bo@example.com", none, waiting)
  expect not allows_seat(ann, "ann@example.com", none, Seat { ..waiting, holder_id: "bo" })
}

test "only its invitee takes a seat, and it never passes to anyone else" {
  (by_bo, by_ann) = (Seat { ..waiting, holder_id: "bo" }, Seat { ..waiting, holder_id: "ann" })
  expect allows_seat(bo, "bo@example.com", waiting, by_bo)
  expect not allows_seat(bo, "cy@example.com", waiting, by_bo)
  expect not allows_seat(bo, "bo@example.com", waiting, Seat { ..by_bo, creditor: "Other" })
  expect not allows_seat(ann, "bo@example.com", waiting, by_ann)
  expect not allows_seat(ann, "ann@example.com", by_bo, each(waiting, by_ann))
}

test "one member can't remove another" {
  expect allows_seat(bo, "bo@example.com", each(waiting, Seat { ..waiting, holder_id: "bo" }), none)
  cys = Seat { creditor: "Dyers", email: "cy@example.com", holder_id: each(none, some("cy")) }
  expect not allows_seat(bo, "bo@example.com", cys, none)
}

const kestrel = Debt { particulars: rows.Particulars { debtor: "Kestrel", amount: 1_000 } }

test "a debt that isn't open never changes" {
  closed = Debt { ..kestrel, outcome: :closed("Paid") }
  expect allows_debt(ann, kestrel, closed)
  expect not allows_debt(ann, closed, kestrel)

  bos_seat = Seat { ..waiting, holder_id: "bo" }
  expect allows_instructions("bo", bos_seat, kestrel)
  expect not allows_instructions("bo", bos_seat, closed)
}
