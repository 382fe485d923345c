// The first screen, which lists the cases that someone is on.
import icons { Icon }
import ../../src/cases { CaseInfo }
import ./layout { EmptyState, Shell }
import ./new_case_form { NewCaseForm }

view CasesScreen() at "/" in Shell {
  live listed = await Server.cases.list()
  var is_opening = false

  <title>"Your cases"</title>
  <main class="flow">
    <header>
      <h1>"Your cases"</h1>
      <button on.click={@is_opening = true}><Icon name={icons.plus}/>"Open a case"</button>
    </header>
    if @listed.is_empty() {
      <EmptyState title="You aren't on a case yet">
        "If you're the accountant, open one. If you're on a creditors' committee, ask the accountant to appoint you, and your invitation will appear here."
      </EmptyState>
    }
    <div class="cases">
      for case in @listed { <CaseCard case={case}/> }
    </div>
  </main>
  if @is_opening { <NewCaseForm on.close={@is_opening = false}/> }
}

view CaseCard(case: CaseInfo) {
  <article class="case card">
    <h2>{case.company}</h2>
    <p class="muted">{case.reference}</p>
  </article>
}
