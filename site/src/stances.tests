test "an older settlement's record, which didn't keep who held a seat, reads as it did" {
  expect recorded(Position { creditor: "Bank", terms: [] })
    == Stance { creditor: "Bank", terms: [], if_silent: "Stated no sum" }
}
