// What each row of a pasted list would do.
import fields
import extra/data_table
import ../../share/money { Currency }
import ../../src/paste_plans { Effect, Obstacle, Plan, Step }
import ./amounts { format_money, how_to_write }

pub table Kind | label: Str | tone: Literal {
  new          | "New"      | "success"
  changed      | "Changed"  | "primary"
  same         | "The same" | "neutral"
  left_out     | "Left out" | "warning"
}

pub fn kind_of(effect: Effect) -> Kind {
  match effect {
    :new(_) => :new
    :changed(_, _, _) => :changed
    :same => :same
    :left_out(_) => :left_out
  }
}

data PlanLine { number: Int, debtor: Text, amount: Text, kind: Kind, detail: Text }

PlanLine is fields.Fields

pub view PlanTable(plan: Plan, currency: Currency) {
  live lines = plan.map(step => line_for(step, currency))
  live kinds = Kind.all.map(kind => data_table.FilterOption { value: kind.name, label: kind.label })
  live columns = [
    data_table.column("number", "Row", searchable: false),
    data_table.column("debtor", "Debtor", cell_class: "wrap"),
    data_table.column("amount", "Amount", sortable: false, numeric: true, cell_class: "wrap"),
    data_table.column("kind", "Result", options: @kinds, searchable: false),
    data_table.column("detail", "Detail", sortable: false, cell_class: "wrap"),
  ]
  live table = data_table.table(@lines, line => "{line.number}", @columns)

  <data_table.DataTable table={@table} label="Pasted rows" class="plan">
    view cell(line, field) {
      if field == "kind" {
        <span class="badge {line.kind.tone}">{line.kind.label}</span>
      } else {
        "{@table.cell_text(line, field)}"
      }
    }
  </data_table.DataTable>
}

fn line_for(step: Step, currency: Currency) -> PlanLine {
  PlanLine {
    number: step.row.number,
    debtor: step.row.debtor,
    amount: match step.row.reading {
      :amount(sum) => format_money(sum, currency)
      :unreadable(typed) | :unpaired_quote(typed) => typed
      :missing | :several => ""
    },
    kind: kind_of(step.effect),
    detail: match step.effect {
      :new(_) | :same => ""
      :changed(_, was, _) => "From {format_money(was, currency)}"
      :left_out(obstacle) => reason_for(obstacle, currency)
    },
  }
}

fn reason_for(obstacle: Obstacle, currency: Currency) -> Text {
  match obstacle {
    :no_debtor => "It has no debtor."
    :total => "It looks like a total. If it's a debt, enter it by hand."
    :long_name => "The name is over 100 characters."
    :broken_name => "The name has a line break or a tab in it."
    :no_amount => "It has no amount after a tab."
    :unreadable_amount =>
      "That isn't an amount in {currency.code} above zero, and under a trillion. {how_to_write}"
    :several_amounts => "It has more than two columns."
    :unpaired_quote => "It has a quotation mark without its pair."
    :pasted_twice => "This debtor is in the list more than once."
    :several_debts => "This debtor has several debts in the case."
    :settled => "This debt has been settled, so its amount can't change."
    :closed => "This debt has been closed, so its amount can't change."
    :instructed => "The committee has given instructions on this debt, so its amount can't change."
    :covered => "A member's general instructions cover this debt, so its amount can't change."
  }
}
