// The accountant types in an offer, and sees the committee's answer before saving it.
import drafts
import editing { Draft }
import icons { Icon }
import router
import ../../share/money { Currency }
import ../../share/support { Installment, Schedule, max_installments }
import ../../src/cases { CaseInfo }
import ../../src/files { DebtFile, ShownOffer }
import ../../src/offers { NewOffer }
import ./amount_field { AmountInput, add_separators }
import ./amounts { format_money, format_share }
import ./case_layout { CaseLayout }
import ./chart { Chart }
import ./layout { RemoveButton }
import ./series_form { SeriesForm }
import ./stances { Stances }
import ./verdict { Verdict }
import ./wording { format_offer }

view NewOfferScreen(
  case_id: Text,
  id: Text,
  revises: Int? = none,
) at "/cases/{case_id}/debts/{id}/new-offer" in CaseLayout {
  live case = await Server.cases.info(case_id)
  live file = await Server.files.one(case_id, id)
  live earlier = @file.offers.first_where(it => it.number == revises)
  live title: Text = if @earlier is some(offer) {
    "Revise offer {offer.number}"
  } else {
    "Enter an offer"
  }

  <title>"{@title} · {@file.particulars.debtor}"</title>
  <header>
    <hgroup>
      <h1>{@title}</h1>
      <p>
        <a href="/cases/{case_id}/debts/{id}">{@file.particulars.debtor}</a>
        " owes {format_money(@file.particulars.amount, @case.currency)}"
      </p>
    </hgroup>
  </header>
  if not @case.is_accountant {
    <p class="alert">"Only the case's accountant can enter an offer."</p>
  } else if @file.outcome is not :open {
    <p class="alert">"This debt is no longer open."</p>
  } else {
    <OfferEditor case={@case} file={@file} earlier={@earlier} key={(id, revises)}/>
  }
}

view OfferEditor(case: CaseInfo, file: DebtFile, earlier: ShownOffer?) {
  var draft = Draft<NewOffer>.blank().preset((edit new) => {
    if earlier is some(offer) {
      new.set(NewOffer { schedule: offer.schedule, note: offer.note })
      for edit row in new.schedule { add_separators(edit row.amount) }
    } else {
      _ = new.schedule.add()
    }
  })

  var is_adding_series = false
  live filled_rows = @draft.schedule.count(row => not is_blank(row))

  fn add_series(installments: [Installment]) {
    @draft.schedule.retain(row => not is_blank(row))
    for installment in installments {
      var row = Draft.of(installment)
      add_separators(edit row.amount)
      @draft.schedule.push(row)
    }
  }

  <div class="offer-editor">
    <form
      class="card"
      edits={edit @draft}
      key={file.id}
      on.submit={
        number = if earlier is some(offer) {
          await Server.offers.revise(case.id, file.id, offer.number, form)
        } else {
          await Server.offers.enter(case.id, file.id, form)
        }

        router.push("/cases/{case.id}/debts/{file.id}?offer={number}")
      }
    >
      <h2>"Installments"</h2>
      <ScheduleFields currency={case.currency} schedule={edit @draft.schedule}/>
      if @draft.schedule.size < max_installments {
        <div class="row">
          <button type="button" on.click={_ = @draft.schedule.add()}>
            <Icon name={icons.plus}/>"Add one"
          </button>
          <button type="button" on.click={@is_adding_series = true}>
            <Icon name={icons.repeat}/>"Add regular installments"
          </button>
        </div>
      }
      <label>
        "Note for the committee (optional)" <textarea rows="2" value={edit @draft.note}></textarea>
      </label>
      if earlier is some(offer) {
        <p class="muted">"Saving this withdraws offer {offer.number}."</p>
      }
      <drafts.Autosave
        name={if earlier is some(offer) { "revision of {offer.number}" } else { "new offer" }}
      />
      <footer>
        <button class="primary">"Save the offer"</button>
        <button
          type="button"
          on.click={
            form.reset()
            router.push("/cases/{case.id}/debts/{file.id}")
          }
        >
          "Cancel"
        </button>
      </footer>
    </form>
    <Preview
      case={case}
      file={file}
      typed={@draft.schedule.filter_map(row => row.value())}
      filled_rows={@filled_rows}
    />
  </div>
  if @is_adding_series {
    <SeriesForm
      currency={case.currency}
      room={max_installments - @filled_rows}
      on.add={add_series(value)}
      on.close={@is_adding_series = false}
    />
  }
}

fn is_blank(row: Draft<Installment>) -> Bool {
  row.amount.text().is_blank() and row.due.text().is_blank()
}

view ScheduleFields(currency: Currency, edit schedule: Draft<Schedule>) {
  <div class="schedule-fields">
    <div aria-hidden="true"><span>"Amount ({currency.code})"</span> <span>"Due"</span></div>
    for i, _ in @schedule key i {
      <div>
        <div>
          <AmountInput
            aria-label="Amount {i + 1}"
            currency={currency}
            amount={edit @schedule[i].amount}
          />
        </div>
        <div>
          <input aria-label="Date {i + 1}" type="date" value={edit @schedule[i].due} required/>
        </div>
        if @schedule.size > 1 {
          <RemoveButton label="Remove installment {i + 1}" on.remove={_ = @schedule.remove(i)}/>
        }
      </div>
    }
  </div>
}

// `typed` has the rows that are complete, out of the `filled_rows` that have anything in them.
view Preview(case: CaseInfo, file: DebtFile, typed: List<Installment>, filled_rows: Int) {
  live offer = Schedule.of(typed)
  live counted = if @offer is some(schedule) and not support.has_lapsed(schedule, file.today) {
    @offer
  } else {
    none
  }

  <div class="stack">
    if @offer is some(schedule) {
      status = support.status_of(schedule, false, file.committee, file.today)
      <Verdict status={status} schedule={schedule} committee={file.committee}>
        <p class="offer-total">
          <strong>{format_offer(schedule, case.currency)}</strong>
          <small>
            "{format_share(support.total(schedule), file.particulars.amount)} of the debt"
          </small>
        </p>
      </Verdict>
      if filled_rows > typed.size {
        <p class="alert warning">
          "This leaves out {(filled_rows - typed.size).with_noun("unfinished installment", "unfinished installments")}."
        </p>
      }
    } else {
      <div class="verdict">
        <div>
          <h2>"Would it carry?"</h2> <p>
            "Enter an amount and a date, and the count appears as you type."
          </p>
        </div>
      </div>
    }
    <Stances
      committee={file.members.map(stances.standing)}
      offer={@counted}
      currency={case.currency}
      today={file.today}
    />
    <Chart
      owed={file.particulars.amount}
      committee={file.committee}
      offer={@counted}
      currency={case.currency}
      today={file.today}
    />
  </div>
}
