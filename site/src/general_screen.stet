// Each member's general instructions for a case.
import avatar { Avatar }
import icons { Icon }
import ../../share/coverage { Lines }
import ../../share/money { Currency }
import ../../src/cases { CaseInfo }
import ../../src/general { MemberLines }
import ./case_layout { CaseLayout }
import ./layout { EmptyState }
import ./lines_form { LinesForm }
import ./wording { format_line }

view GeneralScreen(case_id: Text) at "/cases/{case_id}/instructions" in CaseLayout {
  live case = await Server.cases.info(case_id)
  live members = await Server.general.list(case_id)

  <title>"General instructions · {@case.company}"</title>
  <header>
    <hgroup>
      <h1>"General instructions"</h1>
      <p>"What each member would accept for any debt, without a form for each one."</p>
    </hgroup>
    if @members.first_where(it => it.is_you) is some(you) {
      <LinesButton case={@case} saved={you.lines} key={you.seat_id}/>
    }
  </header>
  <div class="with-aside">
    if @members.is_empty() {
      <EmptyState title="Nobody has been appointed">
        "Each member can give general instructions once they've taken their seat."
      </EmptyState>
    } else {
      <ul class="stances">
        for member in @members { <MemberRow member={member} currency={@case.currency}/> }
      </ul>
    }
    <aside class="card stack">
      <h2>"How lines count"</h2>
      <p>
        "Each line that covers a debt is one of that member's sums. Its months are counted from today, so it never expires."
      </p>
      <p>
        "A member's own instructions on a debt replace all their lines there. They can exclude a debt on its screen."
      </p>
      <p>"A debt is only covered 7 days after it's entered, or its debtor or amount is changed."</p>
    </aside>
  </div>
}

view LinesButton(case: CaseInfo, saved: Lines) {
  var is_editing = false

  <button class="primary" on.click={@is_editing = true}>
    <Icon name={icons.pen_line}/>
    if saved.is_empty() { "Give your lines" } else { "Change your lines" }
  </button>
  if @is_editing {
    <LinesForm case={case} saved={saved} on.close={@is_editing = false}/>
  }
}

view MemberRow(member: MemberLines, currency: Currency) {
  <li>
    <Avatar name={member.creditor}/>
    <div class="who">
      <strong>
        {member.creditor}
        if member.is_you { <span class="muted">" (you)"</span> }
      </strong>
    </div>
    <div class="terms lines">
      for i, line in member.lines key i {
        <p class.expired={member.tenure is :disabled}><span>{format_line(line, currency)}</span></p>
      }
      match member.tenure {
        :invited => <p class="muted">"Hasn't taken their seat yet"</p>
        _ if member.lines.is_empty() => <p class="muted">"No lines"</p>
        :disabled => <p class="muted">"Their account is disabled, so these don't count in favor"</p>
        :active => {}
      }
    </div>
  </li>
}
