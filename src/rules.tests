// state.tests breaks the other rules. It can't give anyone an email address, which these need.

const ann = Author { id: "ann", address: "ann@example.com", is_accountant: true }
const bo = Author { id: "bo", address: "bo@example.com", is_accountant: false }
const waiting = Seat { creditor: "Bank", email: "bo@example.com" }
const bos = Seat { ..waiting, holder_id: "bo" }

test "only the accountant makes a seat, and it starts empty" {
  expect allows_seat(ann, none, waiting)
  expect not allows_seat(bo, none, waiting)
  expect not allows_seat(ann, none, bos)
}

test "the accountant doesn't appoint their own address" {
  expect not allows_seat(ann, none, Seat { ..waiting, email: "ann@example.com" })
}

test "only its invitee takes a seat, and it never passes to anyone else" {
  anns = Seat { ..waiting, holder_id: "ann" }
  expect allows_seat(bo, waiting, bos)
  expect not allows_seat(Author { ..bo, address: "cy@example.com" }, waiting, bos)
  expect not allows_seat(bo, waiting, Seat { ..bos, creditor: "Other" })
  expect not allows_seat(Author { ..ann, address: "bo@example.com" }, waiting, anns)
  expect not allows_seat(ann, bos, each(waiting, anns))
}

test "one member can't remove another" {
  expect allows_seat(bo, each(waiting, bos), none)
  cys = Seat { creditor: "Dyers", email: "cy@example.com", holder_id: each(none, some("cy")) }
  expect not allows_seat(bo, cys, none)
}
