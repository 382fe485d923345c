// Each member's instructions on a debt, and whether an offer satisfies them.
import avatar { Avatar }
import icons { Icon }
import time
import widgets/relative_time { RelativeTime }
import ../../share/coverage { GeneralLine }
import ../../share/money { Currency }
import ../../share/support { Position, Schedule, Term }
import ../../src/files { MemberStance }
import ./amounts { format_money }
import ./wording { format_line, format_term }

// `if_silent` is what's shown for a member who has no terms that count. `set_aside` are the terms
// of one whose account is disabled. If either come from general instructions, `lines` has the line
// for each. `coming_lines` are shown in place of `if_silent`, while the debt waits.
pub data Stance {
  creditor: Text,
  terms: List<Term>,
  if_silent: Text,
  set_aside: List<Term> = [],
  lines: List<GeneralLine> = [],
  coming_lines: List<GeneralLine> = [],
  email: Text? = none,
  comment: Text = "",
  since: Moment? = none,
  is_you: Bool = false,
}

pub fn standing(member: MemberStance) -> Stance {
  (stated, is_disabled) = (member.sums.terms, member.tenure is :disabled)
  Stance {
    creditor: member.creditor,
    terms: if is_disabled { [] } else { stated },
    set_aside: if is_disabled { stated } else { [] },
    lines: member.sums.lines,
    coming_lines: if is_disabled { [] } else { member.coming_lines },
    if_silent: why_silent(member),
    comment: member.instructions?.comment else "",
    since: member.since,
    is_you: member.is_you,
  }
}

fn why_silent(member: MemberStance) -> Str {
  match member.tenure {
    :invited => "Hasn't taken their seat yet"
    :disabled => "Their account is disabled, so their sums don't count"
    :active => if member.instructions is none { "No instructions yet" } else { "States no sum" }
  }
}

pub fn recorded(position: Position) -> Stance {
  Position { creditor, terms, occupant, lines } = position
  if_silent = match occupant?.tenure {
    some(:invited) => "Hadn't taken their seat"
    some(:disabled) => "Their account was disabled, so their sums didn't count"
    some(:active) | none => "Stated no sum"
  }

  Stance { creditor, terms, if_silent, lines, email: occupant?.email }
}

pub view Stances(committee: [Stance], offer: Schedule?, currency: Currency, today: time.Date) {
  <ul class="stances">
    for stance in committee key stance.creditor {
      <StanceRow stance={stance} offer={offer} currency={currency} today={today}/>
    }
  </ul>
}

view StanceRow(stance: Stance, offer: Schedule?, currency: Currency, today: time.Date) {
  <li>
    <Avatar name={stance.creditor}/>
    <div class="who">
      <strong>
        {stance.creditor}
        if stance.is_you { <span class="muted">" (you)"</span> }
      </strong>
      if stance.email is some(email) { <small class="muted">{email}</small> }
      if offer is some(schedule) {
        if support.satisfies(schedule, stance.terms) {
          <span class="mark success"><Icon name={icons.check}/>"Satisfied"</span>
        } else {
          <span class="mark muted"><Icon name={icons.x}/>"Not satisfied"</span>
        }
      } else if stance.since is some(since) {
        <small class="muted">"Updated " <RelativeTime at={since} is_past={true}/></small>
      }
    </div>
    <div class="terms">
      for i in by_deadline(stance.terms) {
        <TermLine term={stance.terms[i]} offer={offer} currency={currency} today={today}>
          <Source line={stance.lines.get(i)} currency={currency}/>
        </TermLine>
      }
      for i in by_deadline(stance.set_aside) {
        <p class="expired">
          <span>{format_term(stance.set_aside[i], currency)}</span>
          <Source line={stance.lines.get(i)} currency={currency}/>
        </p>
      }
      for i, line in stance.coming_lines key i {
        <p class="muted">
          <span>{format_line(line, currency)}</span> " " <small>"Not counting yet"</small>
        </p>
      }
      if stance.terms.is_empty() and stance.coming_lines.is_empty() {
        <p class="muted">{stance.if_silent}</p>
      }
      if not stance.comment.is_blank() { <q>{stance.comment}</q> }
    </div>
  </li>
}

// The terms' positions, with the earliest first.
fn by_deadline(terms: [Term]) -> List<Int> {
  List.filled_by(terms.size, i => Int(i)).sorted_by(i => terms[i].deadline)
}

view Source(line: GeneralLine?, currency: Currency) {
  if line is some(source) {
    " " <small class="source">"From the line “{format_line(source, currency)}”"</small>
  }
}

view TermLine(
  term: Term,
  offer: Schedule?,
  currency: Currency,
  today: time.Date,
  children: view(),
) {
  <p class.expired={term.deadline < today}>
    <span>{format_term(term, currency)}</span>
    if term.deadline < today {
      " " <small>"Expired"</small>
    } else if offer is some(schedule) {
      " "
      if support.meets(schedule, term) {
        <small class="met">"Met"</small>
      } else {
        <small>
          "{format_money(term.sum - support.paid_by(schedule, term.deadline), currency)} short"
        </small>
      }
    }
    children()
  </p>
}
