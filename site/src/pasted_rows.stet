// Reads the text that a spreadsheet puts on the clipboard as a list of debts.
import unicode
import extra/data_table/clipboard_text
import ../../share/money { Currency }
import ../../share/pasting { Figure, Row }
import ./amount_field { read_amount }

// Gives every row that isn't blank, whether or not it can be used.
pub fn read_rows(text: Str, currency: Currency) -> List<Row> {
  var found = List<Row>()
  for i, untrimmed in clipboard_text.read(text) {
    cells = untrimmed.map(cell => Text(unicode.trim(cell)))
    last = cells.find_last_where(cell => not cell.is_empty()) else continue
    figure = figure_in(cells[1..last + 1], currency)
    found.push(Row { number: i + 1, debtor: cells[0], figure })
  }

  found
}

fn figure_in(cells: [Text], currency: Currency) -> Figure {
  match cells {
    [] => :missing
    [typed] => if read_amount(typed, currency) is some(sum) {
      :amount(sum)
    } else {
      :unreadable(typed)
    }
    else => :several
  }
}
