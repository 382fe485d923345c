// A list of debts that the accountant has pasted, as the page has read it.
import json { Json }
import ./money { Amount }

pub const max_rows = 500

// What the page made of a line: its amount, or else the fault that kept it from reading one. Each
// text is what follows the debtor, to be shown as it was pasted.
pub type Reading =
  | amount(Amount)
  | missing               // Nothing follows the debtor.
  | unreadable(Text)      // One cell does, and isn't an amount.
  | several               // More than one does.
  | unpaired_quote(Text)  // The line has one somewhere, so its cells can't be told apart.

// `number` is its place in what was pasted, which counts the blank rows too.
pub data Row { number: Int, debtor: Text, reading: Reading }

// Pages that are already open send it, and expect it, by this name.
pub Row is Json { reading as "figure" }

pub type Rows = List<Row> where it.size <= max_rows, "Paste up to 500 rows at a time."
