// The accountant's open proposals, with each member's answer.
import calls
import widgets/dialog
import ../../share/agreement { Answer, Vote }
import ../../share/money { Currency }
import ../../share/support { majority_of }
import ../../src/cases { CaseInfo }
import ../../src/proposals { OpenProposal }
import ../../src/rows { Owing }
import ./amounts { format_money }
import ./verdict { Pips }

pub view ProposalCards(case: CaseInfo, listed: [OpenProposal], links_debts: Bool = false) {
  for shown in listed {
    <ProposalCard case={case} shown={shown} links_debts={links_debts}/>
  }
}

view ProposalCard(case: CaseInfo, shown: OpenProposal, links_debts: Bool) {
  live is_agreed = agreement.is_agreed(shown.votes)
  live agreeing = agreement.count_agreeing(shown.votes)
  live seated = agreement.count_seated(shown.votes)

  <article class="proposal card stack" class.carried={@is_agreed} class.short={not @is_agreed}>
    <h2>"Proposal {shown.number}: {gist_of(shown, case.currency)}"</h2>
    if shown.proposal is :remove(_, _, reason) | :close(_, reason) {
      <p>"“{reason}”"</p>
    }
    if @seated == 0 {
      <p>"Nobody is seated now, so the accountant can withdraw this and act alone."</p>
    } else {
      <div class="tally" role="status">
        <Pips filled={@agreeing} seats={@seated}/>
        <p>"{@agreeing} of {@seated} in favor. A majority is {majority_of(@seated)}."</p>
      </div>
    }
    <ul class="votes">
      for vote in shown.votes {
        <li>
          <strong>{vote.creditor}</strong> " "
          <span class={tone_of(vote)}>{words_for(vote.tenure, vote.answer)}</span>
        </li>
      }
    </ul>
    <div class="row">
      if shown.yours is some(yours) {
        <AnswerButtons case_id={case.id} number={shown.number} saved={yours.answer}/>
      }
      if case.is_accountant {
        <EndingButtons case={case} shown={shown} is_agreed={@is_agreed}/>
      }
      if links_debts and shown.proposal is :close(debt_id, _) {
        <a class="end" href="/cases/{case.id}/debts/{debt_id}">"See the debt"</a>
      }
    </div>
  </article>
}

fn gist_of(shown: OpenProposal, currency: Currency) -> Text {
  match shown.proposal {
    :appoint(creditor, email) => "Appoint {creditor} ({email})"
    :remove(_, creditor, _) => "Remove {creditor}"
    :close(_, _) => {
      Owing { debtor, amount } = shown.owing else panic("the server sends the debt")
      "Close the debt of {format_money(amount, currency)} from {debtor} without a settlement"
    }
  }
}

table words_for(tenure: support.Tenure, answer: Answer?) -> Str {
  :invited  | _              => "Hasn't taken their seat, so isn't counted"
  :disabled | some(:agrees)  => "Agreed, but that doesn't count while their account is disabled"
  _         | some(:agrees)  => "Agrees"
  _         | some(:objects) => "Objects"
  :disabled | none           => "Can't answer while their account is disabled"
  _         | none           => "No answer yet"
}

fn tone_of(vote: Vote) -> Literal {
  match vote.answer {
    some(:agrees) if vote.tenure is :active => "success"
    some(:objects) => "danger"
    else => "muted"
  }
}

view AnswerButtons(case_id: Str, number: Int, saved: Answer?) {
  live decision = calls.deciding_on(saved)

  <div class="row" role="group" aria-label="Your answer to proposal {number}">
    <button
      aria-label="Agree to proposal {number}"
      aria-pressed={saved is some(:agrees)}
      class.primary={saved is some(:agrees)}
      on.click={await Server.proposals.answer(case_id, number, @decision.seen, :agrees)}
    >
      "Agree"
    </button>
    <button
      aria-label="Object to proposal {number}"
      aria-pressed={saved is some(:objects)}
      class.primary={saved is some(:objects)}
      on.click={await Server.proposals.answer(case_id, number, @decision.seen, :objects)}
    >
      "Object"
    </button>
  </div>
}

view EndingButtons(case: CaseInfo, shown: OpenProposal, is_agreed: Bool) {
  action carry_out() {
    skip if running

    detail = "{gist_of(shown, case.currency)}. This takes effect at once."
    if await dialog.confirm("Carry out proposal {shown.number}?", detail, accept: "Carry it out") {
      await Server.proposals.carry_out(case.id, shown.number)
    }
  }

  action withdraw() {
    skip if running

    detail = "If you propose it again, the members will have to answer again."
    if await dialog.confirm(
      "Withdraw proposal {shown.number}?",
      detail,
      accept: "Withdraw the proposal",
      is_destructive: true,
    ) {
      await Server.proposals.withdraw(case.id, shown.number)
    }
  }

  if is_agreed {
    <button class="primary" aria-label="Carry out proposal {shown.number}" on.click={carry_out()}>
      "Carry out"
    </button>
  }
  <button class="ghost" aria-label="Withdraw proposal {shown.number}" on.click={withdraw()}>
    "Withdraw"
  </button>
}
