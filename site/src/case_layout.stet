// What the screens of one case share.
import drafts
import icons { Icon }
import router
import ../../src/cases { CaseInfo }
import ../../src/committee
import ./layout { Shell }

pub view CaseLayout(case_id: Text, children: view()) at "/cases/{case_id}" in Shell {
  live case = await Server.cases.info(case_id)
  live members = await Server.committee.members(case_id)
  live section = Text(router.segments().get(2) else "debts")

  <main class="flow">
    <header class="case-header">
      <div>
        <p class="company">{@case.company}</p>
        <p class="muted">{byline(@case)}</p>
      </div>
      <nav aria-label="Case">
        <a href="/cases/{case_id}" aria-current={if @section == "debts" { "page" }}>
          <Icon name={icons.receipt_text}/>"Debts"
        </a>
        <a
          href="/cases/{case_id}/instructions"
          aria-current={if @section == "instructions" { "page" }}
        >
          <Icon name={icons.list_checks}/>"Instructions"
        </a>
        <a href="/cases/{case_id}/committee" aria-current={if @section == "committee" { "page" }}>
          <Icon name={icons.users}/>"Committee"
        </a>
        <a href="/cases/{case_id}/history" aria-current={if @section == "history" { "page" }}>
          <Icon name={icons.scroll_text}/>"History"
        </a>
      </nav>
    </header>
    for member in @members if member.tenure is :disabled {
      <p class="alert warning case-notice">
        "The account for {member.creditor} is disabled. Its seat still counts toward the whole committee, but not in favor of anything."
      </p>
    }
    // A proposal's mail leads to the case's first screen.
    if @case.unanswered > 0 and @section != "committee" {
      <p class="alert case-notice"><a href="/cases/{case_id}/committee">{awaiting(@case)}</a></p>
    }
    children()
    <drafts.UnsavedDrafts/>
  </main>
}

// The case's reference, and the part that the user has in it.
pub fn byline(case: CaseInfo) -> Text {
  part: Text = if case.creditor is some(creditor) {
    "You sit for {creditor}"
  } else {
    "You're the accountant"
  }

  if case.reference.is_blank() { part } else { "{case.reference} · {part}" }
}

pub fn awaiting(case: CaseInfo) -> Text {
  "{case.unanswered.with_noun("proposal awaits", "proposals await")} your answer"
}
