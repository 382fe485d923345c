// The form in which a member says what they would accept for a debt.
import calls
import editing { Draft }
import icons { Icon }
import locale
import time
import widgets/menus
import widgets/toasts
import ../../share/support { Term, max_terms }
import ../../src/cases { CaseInfo }
import ../../src/files { DebtFile }
import ../../src/instructions
import ../../src/rows { Instructions, Owing }
import ./amount_field { AmountField, add_separators }
import ./amounts { format_money, format_share }
import ./layout { Field, FormButtons, FormDialog, RemoveButton }

pub view InstructionsForm(case: CaseInfo, file: DebtFile, saved: Instructions?, on.close) {
  live decision =
    calls.deciding_on(Owing { debtor: file.particulars.debtor, amount: file.particulars.amount })
  var draft = Draft.of(saved).preset((edit new) => {
    new.switch(true)
    for edit term in new.terms { add_separators(edit term.sum) }
    if new.terms.is_empty() { _ = new.terms.add() }
  })

  <FormDialog title="What would you accept?" on.close={on.close()}>
    <form
      edits={edit @draft}
      key={file.id}
      on.submit={
        await Server.instructions.give(case.id, file.id, @decision.seen, form)
        toasts.show("Your instructions are saved, and count from now.", kind: :success)
        on.close()
      }
    >
      <p class="muted">
        "{file.particulars.debtor} owes {format_money(file.particulars.amount, case.currency)}. An offer has your support if its installments add up to any one of your sums by that sum's deadline. These replace your general instructions on this debt."
      </p>
      for i, _ in @draft.terms key i {
        <TermFields
          case={case}
          file={file}
          number={i + 1}
          term={edit @draft.terms[i]}
          on.remove={_ = @draft.terms.remove(i)}
        />
      }
      if @draft.terms.is_empty() {
        <p class="alert warning">"With no sums, no offer will have your support."</p>
      }
      if @draft.terms.size < max_terms {
        <button type="button" class="add-row" on.click={_ = @draft.terms.add()}>
          <Icon name={icons.plus}/>"Add a sum"
        </button>
      }
      <label>
        "Comment (optional)"
        <textarea rows="2" value={edit @draft.comment}></textarea>
        <small>
          "Everyone on the case can read this. It isn't a condition, and doesn't change the count."
        </small>
      </label>
      <FormButtons save="Save instructions" on.cancel={on.close()}/>
    </form>
  </FormDialog>
}

view TermFields(case: CaseInfo, file: DebtFile, number: Int, edit term: Draft<Term>, on.remove) {
  <div class="term-fields">
    <AmountField
      label={if number == 1 { "At least" } else { "Or at least" }}
      aria-label="Sum {number}"
      currency={case.currency}
      amount={edit @term.sum}
    />
    <Field
      label="Paid by"
      aria-label="Deadline {number}"
      type="date"
      value={edit @term.deadline}
      required
    />
    <PeriodMenu
      aria-label="Choose a period for sum {number}"
      today={file.today}
      on.pick={@term.deadline.set(value)}
    />
    <RemoveButton label="Remove sum {number}" on.remove={on.remove()}/>

    // Saying the figures another way makes a slip in a digit or a year easy to see.
    if @term.value() is some(typed) {
      <small class="muted">
        "{format_share(typed.sum, file.particulars.amount)} of the debt, {locale.relative_date(typed.deadline, file.today)}"
      </small>
    }
  </div>
}

table Period | label: Str | months: Int {
  month      | "1 month"  | 1
  quarter    | "3 months" | 3
  half_year  | "6 months" | 6
  year       | "1 year"   | 12
  two_years  | "2 years"  | 24
}

view PeriodMenu(today: time.Date, on.pick: time.Date, ...button) {
  <menus.Menu ...>
    view label() { "Within" <Icon name={icons.chevron_down}/> }
    for period in Period.all {
      deadline = today.plus_months(period.months) else continue
      <menus.MenuItem on.click={on.pick(deadline)}>{period.label}</menus.MenuItem>
    }
  </menus.Menu>
}
