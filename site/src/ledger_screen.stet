// A case's first screen, with a line for each debt.
import icons { Icon }
import extra/data_table
import ../../src/cases { CaseInfo }
import ../../src/ledger { Ledger, LedgerLine, Stage, Totals }
import ./amounts { format_money, format_total }
import ./case_layout { CaseLayout }
import ./debt_forms { NewDebtForm }
import ./layout { EmptyState }
import ./paste_form { PasteForm }

view LedgerScreen(case_id: Text) at "/cases/{case_id}" in CaseLayout {
  live case = await Server.cases.info(case_id)
  live book = await Server.ledger.of_case(case_id)
  var is_entering = false
  var is_pasting = false

  <title>"Debts · {@case.company}"</title>
  <header>
    <h1>"Debts to collect"</h1>
    if @case.is_accountant {
      <div class="row">
        <button on.click={@is_pasting = true}>
          <Icon name={icons.clipboard_paste}/>"Paste a list"
        </button>
        <button class="primary" on.click={@is_entering = true}>
          <Icon name={icons.plus}/>"Enter a debt"
        </button>
      </div>
    }
  </header>
  if @book.lines.is_empty() {
    <EmptyState title="No debts yet">
      "Once the accountant has entered a debt, each member can say what they would accept for it."
    </EmptyState>
  } else {
    <Summary case={@case} totals={@book.totals}/>
    <LedgerTable case={@case} book={@book}/>
  }
  if @is_entering {
    <NewDebtForm case={@case} on.close={@is_entering = false}/>
  }
  if @is_pasting {
    <PasteForm case={@case} on.close={@is_pasting = false}/>
  }
}

view Summary(case: CaseInfo, totals: Totals) {
  <dl class="stats">
    <div>
      <dt>"Not yet settled"</dt>
      <dd>{format_total(totals.outstanding, case.currency)}</dd>
      <dd>{totals.open_debts.with_noun("open debt", "open debts")}</dd>
    </div>
    <div>
      <dt>"Settled for"</dt>
      <dd>{format_total(totals.settled_for, case.currency)}</dd>
      <dd>
        "{totals.settled_debts.with_noun("debt", "debts")}, of {format_total(totals.settled_out_of, case.currency)}"
      </dd>
    </div>
    <div>
      <dt>"Ready to settle"</dt>
      <dd>"{totals.carried}"</dd>
      <dd>"With an offer that has a majority"</dd>
    </div>
    if not case.is_accountant {
      <div>
        <dt>"Waiting for you"</dt>
        <dd>"{totals.needing_you}"</dd>
        <dd>"With no current sum or exclusion from you"</dd>
      </div>
    }
  </dl>
}

view LedgerTable(case: CaseInfo, book: Ledger) {
  live columns = [
    data_table.column("debtor", "Debtor", cell_class: "wrap"),
    data_table.column("owed", "Owed"),
    data_table.column("offered", "Offer"),
    data_table.column("instructed", "Instructions", searchable: false),
    data_table.column("stage", "Status", options: stage_options(), searchable: false),
  ]
  live table = data_table.table(book.lines, line => line.id, @columns, default_sort: "stage,-owed")

  <data_table.DataTable table={@table} label="Debts">
    view cell(line, field) {
      <Cell case={case} seats={book.seats} line={line} field={field}/>
    }
  </data_table.DataTable>
}

view Cell(case: CaseInfo, seats: Int, line: LedgerLine, field: Str) {
  match field {
    "debtor" => <a class="row-link" href={link_to(case, line)}>{line.debtor}</a>
    "owed" => "{format_money(line.owed, case.currency)}"
    "offered" => if line.offered is some(sum) { "{format_money(sum, case.currency)}" } else { "–" }
    "instructed" => {
      if line.needs_you { <span class="badge primary">"Needs yours"</span> " " }
      if line.instructed is some(count) { "{count} of {seats}" } else { "–" }
    }
    else => <span class="badge {tone(line.stage)}">{label(line.stage)}</span>
  }
}

// Opens the debt at the offer that its line describes.
fn link_to(case: CaseInfo, line: LedgerLine) -> Href {
  number = line.leading_offer else return "/cases/{case.id}/debts/{line.id}"
  "/cases/{case.id}/debts/{line.id}?offer={number}"
}

fn stage_options() -> List<data_table.FilterOption> {
  Stage.all.map(stage => data_table.FilterOption { value: stage.name, label: label(stage) })
}

table label(stage: Stage) -> Str {
  :carried  => "Has a majority"
  :short    => "No majority"
  :no_offer => "No live offer"
  :settled  => "Settled"
  :closed   => "Closed"
}

table tone(stage: Stage) -> Literal {
  :carried             => "success"
  :short               => "warning"
  :settled             => "primary"
  :no_offer or :closed => "neutral"
}
