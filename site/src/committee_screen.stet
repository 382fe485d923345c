// Who is on a case's committee, the forms that change that, and the proposals that are before it.
import avatar { Avatar }
import icons { Icon }
import router
import widgets/dialog
import ../../share/support { majority_of }
import ../../src/cases
import ../../src/committee { Member }
import ../../src/proposals
import ./case_layout { CaseLayout }
import ./layout { EmptyState, Field, FormButtons, FormDialog }
import ./proposal_cards { ProposalCards }

view CommitteeScreen(case_id: Text) at "/cases/{case_id}/committee" in CaseLayout {
  live case = await Server.cases.info(case_id)
  live members = await Server.committee.members(case_id)
  live open_proposals = await Server.proposals.list(case_id, none)
  live needs_agreement = @members.any(member => member.tenure is not :invited)

  <title>"Committee · {@case.company}"</title>
  <header>
    <hgroup>
      <h1>"Committee"</h1>
      if not @members.is_empty() {
        <p>
          "An offer needs {majority_of(@members.size)} of {@members.size.with_noun("seat", "seats")}, counting any that haven't been taken."
        </p>
      }
    </hgroup>
  </header>
  <div class="with-aside">
    <div class="stack">
      <ProposalCards case={@case} listed={@open_proposals} links_debts={true}/>
      if @members.is_empty() {
        <EmptyState title="Nobody has been appointed">
          "No offer can be accepted until there's a committee."
        </EmptyState>
      }
      <ul class="list members">
        for member in @members {
          <MemberRow
            case_id={case_id}
            member={member}
            may_remove={@case.is_accountant}
            needs_agreement={@needs_agreement}
          />
        }
      </ul>
    </div>
    if @case.is_accountant {
      <AppointForm case_id={case_id} needs_agreement={@needs_agreement}/>
    } else {
      <aside class="card stack">
        <h2>"Accountant"</h2>
        <p>
          "{@case.accountant} runs this case. To appoint or remove a member, or to close a debt that has had instructions or that general instructions cover, they need more than half of the seated members to agree. Every change is in the history."
        </p>
      </aside>
    }
  </div>
}

view MemberRow(case_id: Str, member: Member, may_remove: Bool, needs_agreement: Bool) {
  var is_removing = false

  action resign() {
    skip if running

    detail = "Your instructions will stop counting, and you'll no longer see this case."
    if await dialog.confirm(
      "Resign from the committee?",
      detail,
      accept: "Resign",
      is_destructive: true,
    ) {
      await Server.committee.resign(case_id, member.id)
      router.push("/")
    }
  }

  <li>
    <Avatar name={member.creditor}/>
    <div>
      <strong>{member.creditor}</strong>
      <small>
        if member.holder is some(holder) { "{holder} · " } {member.email}
      </small>
    </div>
    match member.tenure {
      :invited => <span class="badge warning">"Invited"</span>
      :disabled => <span class="badge danger">"Account disabled"</span>
      :active => {}
    }
    if member.is_you {
      <button class="ghost" on.click={resign()}>"Resign"</button>
    }
    if may_remove {
      <button class="ghost" aria-label="Remove {member.creditor}" on.click={@is_removing = true}>
        "Remove"
      </button>
    }
    if @is_removing {
      <RemoveForm
        case_id={case_id}
        member={member}
        needs_agreement={needs_agreement}
        on.close={@is_removing = false}
      />
    }
  </li>
}

view RemoveForm(case_id: Str, member: Member, needs_agreement: Bool, on.close) {
  <FormDialog title="Remove {member.creditor}?" on.close={on.close()}>
    <form
      on.submit={
        await Server.committee.remove(case_id, member.id, form)
        on.close()
      }
    >
      <p>
        "Their instructions will stop counting, which can change what has a majority. The committee will see your reason."
      </p>
      if needs_agreement {
        <p>"More than half of the seated members have to agree first."</p>
      }
      <Field label="Reason" name="reason" required autofocus autocomplete="off"/>
      <FormButtons
        save={if needs_agreement { "Propose the removal" } else { "Remove from the committee" }}
        on.cancel={on.close()}
      />
    </form>
  </FormDialog>
}

view AppointForm(case_id: Str, needs_agreement: Bool) {
  <form
    class="card"
    on.submit={
      await Server.committee.appoint(case_id, form)
      form.reset()
    }
  >
    <h2>"Appoint a member"</h2>
    <Field label="Creditor" name="creditor" required autocomplete="off"/>
    <Field
      label="Their representative's email"
      name="address"
      type="email"
      required
      autocomplete="off"
    />
    <p class="muted">
      if needs_agreement { "More than half of the seated members have to agree first. " }
      "Whoever is appointed gets an email, and takes their seat by signing in with that address."
    </p>
    <button class="primary">
      <Icon name={icons.user_plus}/>
      if needs_agreement { "Propose the appointment" } else { "Appoint" }
    </button>
  </form>
}
