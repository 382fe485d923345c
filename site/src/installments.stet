// An offer's installments, with what they add up to.
import fields
import locale
import time
import extra/data_table
import ../../share/money { Currency, Money }
import ../../share/support { Schedule }
import ./amounts { format_money }

data Row { number: Int, due: time.Date, amount: Money, so_far: Money }

Row is fields.Fields

fn rows_of(schedule: Schedule) -> List<Row> {
  var rows = List<Row>()
  for number, installment in schedule.sorted_by(it => it.due) {
    so_far = (rows.last()?.so_far else 0) + installment.amount
    rows.push(Row { number, due: installment.due, amount: installment.amount, so_far })
  }

  rows
}

pub view Installments(schedule: Schedule, currency: Currency) {
  live columns = [
    data_table.column("due", "Due", sortable: false),
    data_table.column("amount", "Amount", sortable: false),
    data_table.column("so_far", "In total", sortable: false),
  ]
  live query = data_table.Query { page_size: support.max_installments }
  live table = data_table.table(rows_of(schedule), row => "{row.number}", @columns, @query)

  <data_table.Table table={@table} label="Installments" class="installments" cards={false}>
    view cell(row, field) {
      match field {
        "due" => "{locale.date(row.due)}"
        "amount" => "{format_money(row.amount, currency)}"
        else => "{format_money(row.so_far, currency)}"
      }
    }
  </data_table.Table>
}
