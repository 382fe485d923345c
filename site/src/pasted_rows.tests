import ../../share/money { Amount }

fn read(text: Str) -> List<(Int, Text, Figure)> {
  read_rows(text, :gbp).map(row => (row.number, row.debtor, row.figure))
}

test "blank rows, spaces and empty cells at a row's end are ignored" {
  text = "\u{feff}Osprey\t£2,400.50\n\n \t \n\u{a0}Heron \t 300 \t\t\n"
  expect read(text.replace("\n", each("\n", "\r\n")))
    == [(1, "Osprey", :amount(2_400.50)), (4, "Heron", :amount(300))]
  expect read("").is_empty()
}

test "a row that isn't a debtor, a tab and an amount is kept, to be shown with its reason" {
  expect read("Debtor\tAmount\nRook\nLark 10\n\t40\nTeal\t10\t20\nTern\t\t20") == [
    (1, "Debtor", :unreadable("Amount")),
    (2, "Rook", :missing),
    (3, "Lark 10", :missing),
    (4, "", :amount(40)),
    (5, "Teal", :several),
    (6, "Tern", :several),
  ]
}

test "a spreadsheet's quotes are taken off, and a stray one doesn't swallow other rows" {
  expect read("\"The \"\"Swan\"\"\"\t1\n\"Mill\nLane\"\t2")
    == [(1, "The \"Swan\"", :amount(1)), (2, "Mill\nLane", :amount(2))]
  expect read("\"Swan\t1\nMill\t2") == [(1, "\"Swan", :amount(1)), (2, "Mill", :amount(2))]
}

test "any amounts that are pasted read back" (sums: List<Amount>) {
  text = sums.map(sum => Text("Lark\t{sum.text().with_commas()}\r\n")).join("")
  expect read(text).map(row => row.2) == sums.map(sum => Figure.amount(sum))
}
