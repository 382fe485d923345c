// Each member's standing instructions on a debt.
import avatar { Avatar }
import time
import ../../share/money { Currency }
import ../../share/support { Term }
import ../../src/files { MemberStance }
import ./wording { format_term }

pub view Stances(members: [MemberStance], currency: Currency, today: time.Date) {
  <ul class="stances">
    for member in members {
      <StanceRow member={member} currency={currency} today={today}/>
    }
  </ul>
}

view StanceRow(member: MemberStance, currency: Currency, today: time.Date) {
  live terms = member.instructions.terms.sorted_by(term => term.deadline)

  <li>
    <Avatar name={member.creditor}/>
    <div class="who">
      <strong>{member.creditor}</strong>
      if member.is_you { <small class="muted">"You"</small> }
    </div>
    <div class="terms">
      for i, term in @terms key i {
        <TermLine term={term} currency={currency} today={today}/>
      }
      if @terms.is_empty() { <p class="muted">{why_silent(member)}</p> }
      if not member.instructions.comment.is_blank() { <q>{member.instructions.comment}</q> }
    </div>
  </li>
}

view TermLine(term: Term, currency: Currency, today: time.Date) {
  <p class.expired={term.deadline < today}>
    <span>{format_term(term, currency)}</span>
    if term.deadline < today { " " <small>"Expired"</small> }
  </p>
}

fn why_silent(member: MemberStance) -> Str {
  if not member.is_seated { return "Hasn't taken their seat yet" }
  if member.since is none { "No instructions yet" } else { "States no sum" }
}
