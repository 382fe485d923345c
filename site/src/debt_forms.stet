// The accountant's forms for a debt.
import calls { Seen }
import editing { Draft }
import router
import ../../share/coverage
import ../../src/cases { CaseInfo }
import ../../src/debts
import ../../src/files { DebtFile }
import ../../src/rows { Particulars }
import ./amount_field { AmountField, add_separators }
import ./layout { Field, FormButtons, FormDialog }

pub view NewDebtForm(case: CaseInfo, on.close) {
  var draft = Draft<Particulars>.blank()

  <FormDialog title="Enter a debt" on.close={on.close()}>
    <form
      edits={edit @draft}
      key={case.id}
      on.submit={
        id = await Server.debts.enter(case.id, form)
        router.push("/cases/{case.id}/debts/{id}")
      }
    >
      <DebtFields case={case} draft={edit @draft}/>
      <FormButtons save="Enter the debt" on.cancel={on.close()}/>
    </form>
  </FormDialog>
}

pub view EditDebtForm(case: CaseInfo, file: DebtFile, on.close) {
  var draft = Draft.of(file.particulars).preset((edit new) => add_separators(edit new.amount))

  // If instructions arrive meanwhile, what was typed in the locked fields could never be saved.
  task restore_locked_fields {
    run while file.is_fixed

    @draft.debtor.set(file.particulars.debtor)
    @draft.amount.set(file.particulars.amount)
    add_separators(edit @draft.amount)
  }

  <FormDialog title="Edit the debt" on.close={on.close()}>
    <form
      edits={edit @draft}
      key={file.id}
      on.submit={
        await Server.debts.correct(case.id, file.id, form)
        on.close()
      }
    >
      if file.is_fixed {
        <p class="muted">"{cause_in_words(file)}, so only the background can change."</p>
      }
      <DebtFields case={case} draft={edit @draft} is_fixed={file.is_fixed}/>
      <FormButtons save="Save" on.cancel={on.close()}/>
    </form>
  </FormDialog>
}

// The server decides `is_fixed`, but doesn't send its cause. If a line shows, that's the one named,
// even on a debt that has also had instructions.
fn cause_in_words(file: DebtFile) -> Str {
  if file.members.any(member => member.sums.are_from_lines()) {
    "A member's general instructions cover this debt"
  } else {
    "The committee has given instructions on this debtor and amount"
  }
}

view DebtFields(case: CaseInfo, edit draft: Draft<Particulars>, is_fixed: Bool = false) {
  <Field label="Debtor" value={edit @draft.debtor} required readonly={is_fixed} autofocus/>
  <AmountField
    label="Amount owed"
    currency={case.currency}
    amount={edit @draft.amount}
    readonly={is_fixed}
  />
  <label>
    "Background for the committee (optional)"
    <textarea rows="3" value={edit @draft.background}></textarea>
  </label>
}

pub view CloseDebtForm(case: CaseInfo, file: DebtFile, on.close) {
  live decision = calls.deciding_on(file.particulars)
  live needs_agreement = file.is_fixed and file.members.any(member => member.tenure is not :invited)

  <FormDialog title="Close without a settlement?" on.close={on.close()}>
    <form
      on.submit={
        await Server.debts.close(case.id, file.id, @decision.seen, form)
        on.close()
      }
    >
      <p>
        "This is for a debt that has been paid in full, or was entered by mistake. It can't be undone, and the committee will see your reason."
      </p>
      if @needs_agreement {
        <p>
          "{cause_in_words(file)}, so more than half of the seated members have to agree first."
        </p>
      }
      <Field label="Reason" name="reason" required autofocus autocomplete="off"/>
      <FormButtons
        save={if @needs_agreement { "Propose closing it" } else { "Close the debt" }}
        on.cancel={on.close()}
      />
    </form>
  </FormDialog>
}
