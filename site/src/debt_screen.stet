// One debt: what the committee would accept for it, and the offers that have been made.
import calls { Edit }
import icons { Icon }
import locale
import widgets/dialog
import widgets/menus
import ../../src/cases { CaseInfo }
import ../../src/files { DebtFile }
import ../../src/instructions
import ../../src/proposals
import ../../src/rows { Instructions, Owing }
import ./amounts { format_money }
import ./case_layout { CaseLayout }
import ./debt_forms { CloseDebtForm, EditDebtForm }
import ./instructions_form { InstructionsForm }
import ./offer_panel { OfferPanel }
import ./proposal_cards { ProposalCards }
import ./settlement_record { SettlementRecord }

view DebtScreen(
  case_id: Text,
  id: Text,
  edit offer: Int? = none,
) at "/cases/{case_id}/debts/{id}" in CaseLayout {
  live case = await Server.cases.info(case_id)
  live file = await Server.files.one(case_id, id)
  live open_proposals = await Server.proposals.list(case_id, id)
  live particulars = @file.particulars

  <title>"{@particulars.debtor} · {@case.company}"</title>
  <header>
    <hgroup>
      <h1>{@particulars.debtor}</h1>
      <p>"Debt of {format_money(@particulars.amount, @case.currency)}"</p>
    </hgroup>
    if @case.is_accountant and @file.outcome is :open {
      <DebtActions case={@case} file={@file} key={id}/>
    }
    if @file.outcome is :open and @file.members.first_where(it => it.is_you) is some(you) {
      <InstructButtons case={@case} file={@file} saved={you.instructions} key={id}/>
    }
  </header>
  if not @particulars.background.is_blank() { <p class="background">{@particulars.background}</p> }
  match @file.outcome {
    :settled(settlement) => <SettlementRecord case={@case} file={@file} settlement={settlement}/>
    :closed(reason) => <p class="alert">"Closed without a settlement: “{reason}”"</p>
    :open => {
      if @file.members.is_empty() {
        <p class="alert warning">
          <span>
            "No offer can be accepted until "
            <a href="/cases/{case_id}/committee">"a committee is appointed"</a> "."
          </span>
        </p>
      }
      if @file.end_of_wait is some(day) {
        <p class="muted">
          "General instructions can cover this debt from {locale.date(day)}, so that members have time to exclude it."
        </p>
      }
      <ProposalCards case={@case} listed={@open_proposals}/>
      <OfferPanel case={@case} file={@file} chosen={edit @offer}/>
    }
  }
}

view InstructButtons(case: CaseInfo, file: DebtFile, saved: Instructions?) {
  var is_editing = false
  live decision =
    calls.deciding_on(Owing { debtor: file.particulars.debtor, amount: file.particulars.amount })

  action exclude() {
    skip if running

    excluding = Edit.of(saved, some(Instructions {}))
    await Server.instructions.give(case.id, file.id, @decision.seen, excluding)
  }

  action go_back() {
    skip if running

    going_back = Edit.of(saved, none)
    detail = "Your own instructions on this debt will be dropped, and any of your lines that cover it will count."
    if await dialog.confirm("Go back to your lines?", detail, accept: "Go back") {
      await Server.instructions.give(case.id, file.id, @decision.seen, going_back)
    }
  }

  <div class="row">
    if saved is none {
      <button class="ghost" on.click={exclude()}>"Exclude from your lines"</button>
    } else {
      <button class="ghost" on.click={go_back()}>"Go back to your lines"</button>
    }
    <button class="primary" on.click={@is_editing = true}>
      <Icon name={icons.pen_line}/>
      if saved is some(own) and not own.terms.is_empty() {
        "Change your instructions"
      } else {
        "Give your instructions"
      }
    </button>
  </div>
  if @is_editing {
    <InstructionsForm case={case} file={file} saved={saved} on.close={@is_editing = false}/>
  }
}

view DebtActions(case: CaseInfo, file: DebtFile) {
  var is_editing = false
  var is_closing = false

  <div class="row">
    <a
      class="button"
      class.primary={not file.offers.any(it => it.status is :carried)}
      href="/cases/{case.id}/debts/{file.id}/new-offer"
    >
      <Icon name={icons.plus}/>"Enter an offer"
    </a>
    <menus.Menu aria-label="More" class="icon">
      view label() { <Icon name={icons.ellipsis}/> }
      <menus.MenuItem on.click={@is_editing = true}>"Edit the debt"</menus.MenuItem>
      <menus.MenuItem on.click={@is_closing = true}>"Close without a settlement"</menus.MenuItem>
    </menus.Menu>
  </div>
  if @is_editing {
    <EditDebtForm case={case} file={file} on.close={@is_editing = false}/>
  }
  if @is_closing {
    <CloseDebtForm case={case} file={file} on.close={@is_closing = false}/>
  }
}
