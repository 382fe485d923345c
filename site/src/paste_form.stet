// The accountant pastes a list of debts, and sees what each row would do before saving it.
import calls
import widgets/toasts
import ../../share/pasting { Rows, max_rows }
import ../../src/cases { CaseInfo }
import ../../src/paste_plans { Plan }
import ../../src/pastes
import ./layout { FormButtons, FormDialog }
import ./pasted_rows { read_rows }
import ./plan_table { Kind, PlanTable, kind_of }

pub view PasteForm(case: CaseInfo, on.close) {
  var text = ""
  live found = read_rows(@text, case.currency)

  <FormDialog title="Paste a list of debts" on.close={on.close()}>
    <div class="stack paste">
      <label>
        "Debtors and amounts ({case.currency.code})"
        <textarea rows="4" wrap="off" spellcheck="false" autofocus value={edit @text}></textarea>
      </label>
      if not @found.is_empty() and Rows.of(@found) is some(pasted) {
        <Preview case={case} pasted={pasted} on.close={on.close()}/>
      } else {
        if @found.is_empty() {
          <p class="muted">
            "Copy two columns from a spreadsheet, for up to {max_rows} rows of a debtor and an amount. Debts that aren't in the list are left alone."
          </p>
        } else {
          <p class="alert danger" role="alert">
            "This list has {@found.size.with_commas()} rows. Paste up to {max_rows} at a time."
          </p>
        }
        <NothingToSave on.cancel={on.close()}/>
      }
    </div>
  </FormDialog>
}

view Preview(case: CaseInfo, pasted: Rows, on.close) {
  live latest = Server.pastes.preview(case.id, pasted)
  live shown = calls.keep_previous(@latest)

  if @latest.failure is some(error) {
    <p class="alert danger" role="alert">{error.message}</p>
  } else if @shown.value is some(plan) {
    <p role="status"><strong>{summary_of(plan)}</strong></p>
    <PlanTable plan={plan} currency={case.currency}/>
  }
  if @latest is some(plan) and @latest.failure is none {
    <SaveForm case={case} plan={plan} on.close={on.close()}/>
  } else {
    <NothingToSave on.cancel={on.close()}/>
  }
}

// This leaves out the table, so that Enter in its search box doesn't save the list.
view SaveForm(case: CaseInfo, plan: Plan, on.close) {
  live decision = calls.deciding_on(plan)

  <form
    on.submit={
      changes = count_changes(plan).with_noun("change", "changes")
      await Server.pastes.save(case.id, @decision.seen)
      toasts.show("Saved {changes}.", kind: :success)
      await on.close()
    }
  >
    <FormButtons save="Save the list" can_save={count_changes(plan) > 0} on.cancel={on.close()}/>
  </form>
}

view NothingToSave(on.cancel) {
  <form><FormButtons save="Save the list" can_save={false} on.cancel={on.cancel()}/></form>
}

fn count_of(plan: Plan, kind: Kind) -> Int { plan.count(step => kind_of(step.effect) == kind) }

fn count_changes(plan: Plan) -> Int { count_of(plan, :new) + count_of(plan, :changed) }

// As in "2 new, 0 changed, 0 the same, 1 left out".
fn summary_of(plan: Plan) -> Text {
  Kind.all.map(kind => Text("{count_of(plan, kind)} {kind.label.lower_ascii()}")).join(", ")
}
