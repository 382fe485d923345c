// Reads the text that a spreadsheet puts on the clipboard as a list of debts.
import unicode
import extra/data_table/clipboard_text
import ../../share/money { Currency }
import ../../share/pasting { Reading, Row }
import ./amounts { read_amount }

// Gives a row for every line that isn't blank, whether or not it can be used.
pub fn read_rows(text: Str, currency: Currency) -> List<Row> {
  var found = List<Row>()
  for i, line in text.lines() {
    if not unicode.trim(line).is_empty() { found.push(read_row(i + 1, line, currency)) }
  }

  found
}

fn read_row(number: Int, line: Str, currency: Currency) -> Row {
  cells = cells_in(line)
  last = cells.find_last_where(cell => not cell.is_empty()) else 0
  rest = cells[1..last + 1]
  reading: Reading = if has_unpaired_quote(line) {
    :unpaired_quote(rest.join(" "))
  } else {
    amount_in(rest, currency)
  }

  Row { number, debtor: cells[0], reading }
}

fn has_unpaired_quote(text: Str) -> Bool { text.bytes.count(byte => byte == '"') % 2 == 1 }

// Stet's reader is given one cell at a time, since a quotation mark that isn't a spreadsheet's
// makes it leave the quotes on every cell.
fn cells_in(line: Str) -> List<Text> {
  var written = List<Text>(), is_in_quotes = false
  for part in line.split('\t') {
    if is_in_quotes { written[written.size - 1].add("\t{part}") } else { written.push(part) }
    if has_unpaired_quote(part) { is_in_quotes = not is_in_quotes }
  }

  written
    .flat_map(cell => clipboard_text.read(unicode.trim(cell))[0])
    .map(cell => Text(unicode.trim(cell)))
}

fn amount_in(cells: [Text], currency: Currency) -> Reading {
  match cells {
    [] => :missing
    [typed] => if read_amount(typed, currency) is some(sum) {
      :amount(sum)
    } else {
      :unreadable(typed)
    }
    else => :several
  }
}
