import ../../share/money { Amount }
import ../../share/support { by, day, on }

const today = day("2027-03-01")

test "the line rises by each installment, in the order of their dates" {
  frame = Frame { start: today, days: 100, step: 250, steps: 4 }
  expect frame.stairs([on(200, "2027-04-20"), on(600, "2027-03-11")])
    == [(0, 0), (10, 0), (10, 60), (50, 60), (50, 80), (100, 80)]
}

test "a frame has round levels, and whole months" {
  frame = Frame.around(today, [day("2028-03-01")], 84_500)
  expect frame.levels() == [0, 20_000, 40_000, 60_000, 80_000, 100_000]
  expect frame.months() == [day("2027-04-01"), day("2027-08-01"), day("2027-12-01")]
}

test "everything fits in its frame" (end: time.Date, most: Amount) {
  last = max(end, today)
  frame = Frame.around(today, [last], most)
  expect 0 <= frame.x(last) <= 100 and 0 < frame.y(most) <= 100 and frame.steps <= 5
  expect frame.months().all(month => 0 < frame.x(month) <= 100)
}

test "members who agree share a dot, and an expired sum has none" {
  shared = by(600, "2027-03-01")
  committee = [
    Position { creditor: "Bank", terms: [shared, by(1, "2027-02-28")] },
    Position { creditor: "Dyers", terms: [shared, shared] },
  ]

  expect dots(committee, today).keys() == [shared]
  expect dots(committee, today).values() == [["Bank", "Dyers"]]
}
