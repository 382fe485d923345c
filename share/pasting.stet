// A list of debts that the accountant has pasted, as the page has read it.
import ./money { Amount }

pub const max_rows = 500

// What a row has after its debtor. That isn't read if the line has an unpaired quote anywhere.
pub type Figure = amount(Amount) | missing | unreadable(Text) | several | unpaired_quote(Text)

// `number` is its place in what was pasted, which counts the blank rows too.
pub data Row { number: Int, debtor: Text, figure: Figure }

pub type Rows = List<Row> where it.size <= max_rows, "Paste up to 500 rows at a time."
