// Who is on a case's committee, and the forms that change that.
import avatar { Avatar }
import icons { Icon }
import router
import widgets/dialog
import ../../share/support { majority_of }
import ../../src/cases
import ../../src/committee { Member }
import ./case_layout { CaseLayout }
import ./layout { EmptyState, Field, FormButtons, FormDialog }

view CommitteeScreen(case_id: Text) at "/cases/{case_id}/committee" in CaseLayout {
  live case = await Server.cases.info(case_id)
  live members = await Server.committee.members(case_id)

  <title>"Committee · {@case.company}"</title>
  <header>
    <hgroup>
      <h1>"Committee"</h1>
      if not @members.is_empty() {
        <p>
          "An offer needs {majority_of(@members.size)} of {@members.size.with_noun("seat", "seats")}, counting any that haven't been taken."
        </p>
      }
    </hgroup>
  </header>
  <div class="with-aside">
    <div>
      if @members.is_empty() {
        <EmptyState title="Nobody has been appointed">
          "No offer can be accepted until there's a committee."
        </EmptyState>
      }
      <ul class="list members">
        for member in @members {
          <MemberRow case_id={case_id} member={member} may_remove={@case.is_accountant}/>
        }
      </ul>
    </div>
    if @case.is_accountant {
      <AppointForm case_id={case_id}/>
    } else {
      <aside class="card stack">
        <h2>"Accountant"</h2>
        <p>
          "{@case.accountant} runs this case, and appoints its committee. Every change is in the history."
        </p>
      </aside>
    }
  </div>
}

view MemberRow(case_id: Str, member: Member, may_remove: Bool) {
  var is_removing = false

  action resign() {
    skip if running

    detail = "Your instructions will stop counting, and you'll no longer see this case."
    if await dialog.confirm(
      "Resign from the committee?",
      detail,
      accept: "Resign",
      is_destructive: true,
    ) {
      await Server.committee.resign(case_id, member.id)
      router.push("/")
    }
  }

  <li>
    <Avatar name={member.creditor}/>
    <div>
      <strong>{member.creditor}</strong>
      <small>
        if member.holder is some(holder) { "{holder} · " } {member.email}
      </small>
    </div>
    match member.tenure {
      :invited => <span class="badge warning">"Invited"</span>
      :disabled => <span class="badge danger">"Account disabled"</span>
      :active => {}
    }
    if member.is_you {
      <button class="ghost" on.click={resign()}>"Resign"</button>
    }
    if may_remove {
      <button class="ghost" aria-label="Remove {member.creditor}" on.click={@is_removing = true}>
        "Remove"
      </button>
    }
    if @is_removing {
      <RemoveForm case_id={case_id} member={member} on.close={@is_removing = false}/>
    }
  </li>
}

view RemoveForm(case_id: Str, member: Member, on.close) {
  <FormDialog title="Remove {member.creditor}?" on.close={on.close()}>
    <form on.submit={await Server.committee.remove(case_id, member.id, form)}>
      <p>
        "Their instructions will stop counting, which can change what has a majority. The committee will see your reason."
      </p>
      <Field label="Reason" name="reason" required autofocus autocomplete="off"/>
      <FormButtons save="Remove from the committee" on.cancel={on.close()}/>
    </form>
  </FormDialog>
}

view AppointForm(case_id: Str) {
  <form
    class="card"
    on.submit={
      await Server.committee.appoint(case_id, form)
      form.reset()
    }
  >
    <h2>"Appoint a member"</h2>
    <Field label="Creditor" name="creditor" required autocomplete="off"/>
    <Field
      label="Their representative's email"
      name="address"
      type="email"
      required
      autocomplete="off"
    />
    <p class="muted">
      "They'll get an email, and take their seat by signing in with that address."
    </p>
    <button class="primary"><Icon name={icons.user_plus}/>"Appoint"</button>
  </form>
}
