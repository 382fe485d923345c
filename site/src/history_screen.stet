// All that has happened in a case, with the newest first.
import locale
import ../../share/money { Currency }
import ../../share/support { Term }
import ../../src/cases { CaseInfo }
import ../../src/history { Line }
import ./amounts { format_money }
import ./case_layout { CaseLayout }
import ./wording { format_line, format_term }

view HistoryScreen(
  case_id: Text,
  before: Text? = none,
) at "/cases/{case_id}/history" in CaseLayout {
  live case = await Server.cases.info(case_id)
  live page = await Server.history.page(case_id, before)

  <title>"History · {@case.company}"</title>
  <header>
    <hgroup>
      <h1>"History"</h1>
      <p>"Nobody can edit this record. Times are for {@case.time_zone.replace("_", " ")}."</p>
    </hgroup>
  </header>
  <ol class="history">
    for line in @page.lines { <HistoryLine case={@case} line={line}/> }
  </ol>
  <nav class="row" aria-label="Pages">
    if before is not none { <a href="/cases/{case_id}/history">"Newest"</a> }
    if @page.older is some(older) {
      <a class="end" href="/cases/{case_id}/history?before={older}">"Older"</a>
    }
  </nav>
}

view HistoryLine(case: CaseInfo, line: Line) {
  <li>
    <time class="muted">{locale.date_time(line.at, zone: case.time_zone)}</time>
    <div>
      <p><strong>{line.author}</strong> " {what_they_did(line, case.currency)}"</p>
      match line.event {
        :entered_debt(debt) | :corrected_debt(debt) => <Quote
          label="Background"
          text={debt.background}
        />
        :gave_instructions(_, instructions) => <Quote label="Comment" text={instructions.comment}/>
        :gave_lines(_, lines) => for i, given in lines key i {
          <blockquote>{format_line(given, case.currency)}</blockquote>
        }
        else => {}
      }
    </div>
    if line.debt is some(debt) {
      <a href="/cases/{case.id}/debts/{debt.id}">{debt.debtor}</a>
    }
  </li>
}

view Quote(label: Str, text: Str) {
  if not text.is_blank() {
    <blockquote><span class="muted">"{label}: "</span>{text}</blockquote>
  }
}

fn what_they_did(line: Line, currency: Currency) -> Text {
  match line.event {
    :opened => "opened the case."
    :appointed(creditor, email) => "appointed {creditor} ({email}) to the committee."
    :took_seat(creditor) => "took the seat of {creditor}."
    :declined(creditor) => "declined the seat of {creditor}."
    :resigned(creditor) => "resigned the seat of {creditor}."
    :removed(creditor, reason) => "removed {creditor} from the committee: “{reason}”"
    :entered_debt(debt) =>
      "entered a debt of {format_money(debt.amount, currency)} from {debt.debtor}."
    :corrected_debt(debt) =>
      "edited the debt of {format_money(debt.amount, currency)} from {debt.debtor}."
    :closed_debt(reason) => "closed the debt without a settlement: “{reason}”"
    :entered_offer(number, total) => "entered offer {number}, of {format_money(total, currency)}."
    :withdrew_offer(number) => "marked offer {number} as withdrawn."
    :accepted(number, satisfied, seats) =>
      "accepted offer {number}, which satisfied {satisfied} of {seats}."
    :gave_instructions(creditor, instructions) =>
      what_they_ask(creditor, instructions.terms, currency)
    :instructed(creditor, terms) => what_they_ask(creditor, terms, currency)
    :excluded_debt(creditor) => "for {creditor} excluded the debt from their general instructions."
    :returned_to_lines(creditor) => "for {creditor} went back to their general instructions."
    :gave_lines(creditor, lines) if lines.is_empty() =>
      "for {creditor} withdrew their general instructions."
    :gave_lines(creditor, _) => "for {creditor} gave these general instructions:"
    :proposed(number, :appoint(creditor, email)) =>
      "made proposal {number}, to appoint {creditor} ({email}) to the committee."
    :proposed(number, :remove(_, creditor, reason)) =>
      "made proposal {number}, to remove {creditor} from the committee: “{reason}”"
    :proposed(number, :close(_, reason)) =>
      "made proposal {number}, to close the debt without a settlement: “{reason}”"
    :answered(number, creditor, :agrees) => "for {creditor} agreed to proposal {number}."
    :answered(number, creditor, :objects) => "for {creditor} objected to proposal {number}."
    :withdrew_proposal(number) => "withdrew proposal {number}."
  }
}

fn what_they_ask(creditor: Str, terms: [Term], currency: Currency) -> Text {
  if terms.is_empty() { return "for {creditor} states no sum." }
  "for {creditor} would accept {terms.map(term => format_term(term, currency)).join(", or ")}."
}
