// The first screen, which lists the cases that someone is on.
import icons { Icon }
import router
import widgets/dialog
import ../../src/cases { CaseInfo }
import ../../src/ledger { Totals }
import ../../src/committee { Invitation }
import ./amounts { format_total }
import ./case_layout { awaiting, byline }
import ./layout { EmptyState, Shell }
import ./new_case_form { NewCaseForm }

view CasesScreen() at "/" in Shell {
  live listed = await Server.cases.list()
  live invitations = await Server.committee.invitations()
  var is_opening = false

  <title>"Your cases"</title>
  <main class="flow">
    <header>
      <h1>"Your cases"</h1>
      <button on.click={@is_opening = true}><Icon name={icons.plus}/>"Open a case"</button>
    </header>
    for invitation in @invitations { <InvitationCard invitation={invitation}/> }
    if @listed.is_empty() and @invitations.is_empty() {
      <EmptyState title="You aren't on a case yet">
        "If you're the accountant, open one. If you're on a creditors' committee, ask the accountant to appoint you, and your invitation will appear here."
      </EmptyState>
    }
    <div class="cases">
      for case in @listed key case.info.id { <CaseCard case={case.info} totals={case.totals}/> }
    </div>
  </main>
  if @is_opening { <NewCaseForm on.close={@is_opening = false}/> }
}

view CaseCard(case: CaseInfo, totals: Totals) {
  <article class="case card">
    <h2><a href="/cases/{case.id}">{case.company}</a></h2>
    <p class="muted">{byline(case)}</p>
    <dl>
      <div>
        <dt>"Not yet settled"</dt><dd>{format_total(totals.outstanding, case.currency)}</dd>
      </div>
      <div><dt>"Settled for"</dt><dd>{format_total(totals.settled_for, case.currency)}</dd></div>
    </dl>
    <div class="row">
      if totals.carried > 0 {
        <span class="badge success">
          "{totals.carried.with_noun("debt", "debts")} ready to settle"
        </span>
      }
      if case.unanswered > 0 { <span class="badge warning">{awaiting(case)}</span> }
      if totals.needing_you > 0 {
        <span class="badge warning">
          "{totals.needing_you.with_noun("debt needs", "debts need")} your instructions"
        </span>
      }
    </div>
  </article>
}

view InvitationCard(invitation: Invitation) {
  action take_seat() {
    skip if running

    await Server.committee.take_seat(invitation.case_id, invitation.seat_id)
    router.push("/cases/{invitation.case_id}")
  }

  action decline() {
    skip if running

    detail = "{invitation.creditor} will have no seat, unless the accountant appoints it again."
    if await dialog.confirm(
      "Decline the seat?",
      detail,
      accept: "Decline the seat",
      is_destructive: true,
    ) {
      await Server.committee.decline(invitation.case_id, invitation.seat_id)
    }
  }

  <article class="invitation card row">
    <div>
      <h2>{invitation.company}</h2>
      <p>
        "{invitation.accountant} ({invitation.accountant_email}) has appointed you to the creditors' committee, for {invitation.creditor}."
      </p>
    </div>
    <div class="row end">
      <button class="primary" on.click={take_seat()}>"Take your seat"</button>
      <button class="ghost" on.click={decline()}>"Decline"</button>
    </div>
  </article>
}
