// The form in which a member gives their general instructions.
import editing { Draft }
import icons { Icon }
import widgets/toasts
import ../../share/coverage { GeneralLine, Lines, max_lines }
import ../../share/money { Amount, Currency }
import ../../src/cases { CaseInfo }
import ../../src/general { Candidate }
import ./amount_field { AmountField, add_separators }
import ./amounts { format_total }
import ./layout { Field, FormButtons, FormDialog, RemoveButton }

pub view LinesForm(case: CaseInfo, saved: Lines, on.close) {
  live candidates = Server.general.candidates(case.id)
  var draft = Draft.of(saved).preset((edit new) => {
    for edit line in new { add_separators(edit line.limit) }
    if saved.is_empty() { _ = new.add() }
  })

  <FormDialog title="What would you accept in general?" on.close={on.close()}>
    <form
      edits={edit @draft}
      key={case.id}
      on.submit={
        await Server.general.give(case.id, form)
        toasts.show("Your general instructions are saved.", kind: :success)
        on.close()
      }
    >
      <p class="muted">
        "An offer has your support if it meets any one line that covers its debt. They count as soon as you save, so first exclude any debt that they shouldn't cover."
      </p>
      for i, _ in @draft key i {
        <LineFields
          currency={case.currency}
          number={i + 1}
          line={edit @draft[i]}
          on.remove={_ = @draft.remove(i)}
        />
      }
      if @draft.size < max_lines {
        <button type="button" class="add-row" on.click={_ = @draft.add()}>
          <Icon name={icons.plus}/>"Add a line"
        </button>
      }
      if @draft.is_empty() {
        <p class="alert warning">"With no lines, only your own instructions on each debt count."</p>
      } else if @candidates is some(debts)
          and @draft.filter_map(line => line.limit.value()).max() is some(limit) {
        <p class="alert" role="status">{reach_of(limit, debts, case.currency)}</p>
      }
      <FormButtons save="Save lines" on.cancel={on.close()}/>
    </form>
  </FormDialog>
}

view LineFields(currency: Currency, number: Int, edit line: Draft<GeneralLine>, on.remove) {
  <div class="line-fields">
    <AmountField
      label="For debts of up to"
      aria-label="Limit {number}"
      currency={currency}
      amount={edit @line.limit}
    />
    <Field
      label="At least (%)"
      aria-label="Percentage {number}"
      inputmode="numeric"
      value={edit @line.percent}
      required
    />
    <Field
      label="Within (months)"
      aria-label="Months {number}"
      inputmode="numeric"
      value={edit @line.months}
      required
    />
    <RemoveButton label="Remove line {number}" on.remove={on.remove()}/>
  </div>
}

// What some lines would cover, given the highest of their limits.
fn reach_of(limit: Amount, debts: [Candidate], currency: Currency) -> Text {
  within = debts.filter(debt => debt.owed <= limit)
  (covered, waiting) = (within.filter(it => it.has_waited), within.filter(it => not it.has_waited))
  at_once = "This would cover {count_and_total(covered, currency)}."
  if waiting.is_empty() { return at_once }
  "{at_once} Within 7 days it would also cover {count_and_total(waiting, currency)}."
}

fn count_and_total(debts: [Candidate], currency: Currency) -> Text {
  if debts.is_empty() { return "no debt today" }
  total = money.add_up(debts.map(debt => money.Money(debt.owed)))
  "{debts.size.with_noun("debt", "debts")}, of {format_total(total, currency)}"
}
