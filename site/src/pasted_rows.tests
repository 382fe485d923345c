import ../../share/money { Amount }

fn read(text: Str) -> List<(Int, Text, Reading)> {
  read_rows(text, :gbp).map(row => (row.number, row.debtor, row.reading))
}

test "blank rows, spaces and empty cells at a row's end are ignored" {
  text = "\u{feff}Osprey\t£2,400.50\n\n \t \n\u{a0}Heron \t 300 \t\t\n"
  expect read(text.replace("\n", each("\n", "\r\n")))
    == [(1, "Osprey", :amount(2_400.50)), (4, "Heron", :amount(300))]
  expect read("").is_empty()
}

test "a row that isn't a debtor, a tab and an amount is kept, to be shown with its reason" {
  expect read("Debtor\tAmount\nRook\nLark 10\n\t40\nTeal\t10\t20\nTern\t\t20") == [
    (1, "Debtor", :unreadable("Amount")),
    (2, "Rook", :missing),
    (3, "Lark 10", :missing),
    (4, "", :amount(40)),
    (5, "Teal", :several),
    (6, "Tern", :several),
  ]
}

test "a spreadsheet's quotes are taken off, and a stray one doesn't swallow other rows" {
  expect read("\"The \"\"Swan\"\"\"\t1\n\"Mill\tLane\"\t2\n\"\"")
    == [(1, "The \"Swan\"", :amount(1)), (2, "Mill\tLane", :amount(2)), (3, "", :missing)]
  expect read("\"Swan\t1\nMill\t2\n\"Lark\"\t3\"") == [
    (1, "\"Swan", :unpaired_quote("1")),
    (2, "Mill", :amount(2)),
    (3, "Lark", :unpaired_quote("3\"")),
  ]
}

test "any amounts that are pasted read back" (sums: List<Amount>) {
  text = sums.map(sum => Text("Lark\t{sum.text().with_commas()}\r\n")).join("")
  expect read(text).map(row => row.2) == sums.map(sum => Reading.amount(sum))
}

table Piece | text: Str {
  name      | "Lark"
  figure    | "1,250"
  quote     | "\""
  tab       | "\t"
  space     | " "
}

test "each line that isn't blank is one row, whatever the others say" (drawn: List<List<Piece>>) {
  lines = drawn.map(pieces => pieces.map(piece => Text(piece.text)).join(""))
  var expected = List<(Int, Text, Reading)>()
  for i, line in lines {
    if line.is_blank() { continue }
    [(_, debtor, reading)] = read(line) else panic("a line is one row")
    if line.bytes.count(byte => byte == '"') % 2 == 1 { expect reading is not :amount(_) }
    expected.push((i + 1, debtor, reading))
  }

  expect read(lines.join(each("\n", "\r\n"))) == expected
}

test "the quotes round either cell are ignored, whatever the other has" (sum: Amount) {
  debtor = each("Lark", `The "Crown"`, `"Swan" Inn`)
  debtor_cell = each(Text(debtor), "\"{debtor.replace("\"", "\"\"")}\"")
  amount_cell = each(Text("{sum}"), "\"{sum}\"")
  space = each("", " ")
  expect read("{space}{debtor_cell}{space}\t{space}{amount_cell}") == [(1, debtor, :amount(sum))]
}
