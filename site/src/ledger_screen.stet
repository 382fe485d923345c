// A case's first screen, with a line for each debt.
import icons { Icon }
import extra/data_table
import ../../src/cases { CaseInfo }
import ../../src/ledger { LedgerLine, Stage }
import ./case_layout { CaseLayout }
import ./debt_forms { NewDebtForm }
import ./layout { EmptyState }
import ./wording { format_money }

view LedgerScreen(case_id: Text) at "/cases/{case_id}" in CaseLayout {
  live case = await Server.cases.info(case_id)
  live book = await Server.ledger.of_case(case_id)
  var is_entering = false

  <title>"Debts · {@case.company}"</title>
  <header>
    <h1>"Debts to collect"</h1>
    if @case.is_accountant {
      <button class="primary" on.click={@is_entering = true}>
        <Icon name={icons.plus}/>"Enter a debt"
      </button>
    }
  </header>
  if @book.lines.is_empty() {
    <EmptyState title="No debts yet">
      "Once the accountant has entered a debt, each member can say what they would accept for it."
    </EmptyState>
  } else {
    <LedgerTable case={@case} lines={@book.lines}/>
  }
  if @is_entering {
    <NewDebtForm case={@case} on.close={@is_entering = false}/>
  }
}

view LedgerTable(case: CaseInfo, lines: List<LedgerLine>) {
  live columns = [
    data_table.column("debtor", "Debtor", cell_class: "wrap"),
    data_table.column("owed", "Owed"),
    data_table.column("stage", "Status", options: stage_options()),
  ]
  live table = data_table.table(lines, line => line.id, @columns, default_sort: "stage,-owed")

  <data_table.DataTable table={@table} label="Debts">
    view cell(line, field) {
      match field {
        "debtor" => <a class="row-link" href="/cases/{case.id}/debts/{line.id}">{line.debtor}</a>
        "owed" => "{format_money(line.owed, case.currency)}"
        else => <span class="badge {tone(line.stage)}">{label(line.stage)}</span>
      }
    }
  </data_table.DataTable>
}

fn stage_options() -> List<data_table.FilterOption> {
  Stage.all.map(stage => data_table.FilterOption { value: stage.name, label: label(stage) })
}

table label(stage: Stage) -> Str {
  :no_offer => "No offer"
  :closed   => "Closed"
}

table tone(stage: Stage) -> Literal { :no_offer or :closed => "neutral" }
