// The offers for a debt that's still open, and the committee's answer to the chosen one.
import icons { Icon }
import locale
import widgets/dialog
import widgets/tabs
import ../../src/acceptance
import ../../src/cases { CaseInfo }
import ../../src/files { DebtFile, ShownOffer }
import ../../src/offers
import ./amounts { format_money, format_share }
import ./authority_card { AuthorityCard }
import ./chart { Chart }
import ./installments { Installments }
import ./stances { Stances }
import ./verdict { Verdict }
import ./wording { format_offer }
import ../../share/support

pub view OfferPanel(case: CaseInfo, file: DebtFile, edit chosen: Int?) {
  live offer = offer_to_show(file.offers, @chosen)
  live counted = if @offer is some(shown) and shown.status.is_live() {
    shown.schedule
  } else {
    none
  }

  if @offer is some(shown) {
    <OfferTabs case={case} all={file.offers} selected={shown.number} on.select={@chosen = value}/>
    <tabs.Panel id="offers">
      <Verdict status={shown.status} schedule={shown.schedule} committee={file.committee}>
        if case.is_accountant {
          <OfferButtons case={case} file={file} offer={shown} key={shown.number}/>
        }
      </Verdict>
    </tabs.Panel>
  }
  <div class="with-aside">
    <div class="stack">
      <h2>"Standing instructions"</h2>
      <Stances
        committee={file.members.map(stances.standing)}
        offer={@counted}
        currency={case.currency}
        today={file.today}
      />
      <Chart
        owed={file.particulars.amount}
        committee={file.committee}
        offer={@counted}
        currency={case.currency}
        today={file.today}
      />
    </div>
    <aside class="stack">
      if @offer is some(shown) { <OfferCard case={case} file={file} offer={shown}/> }
      <AuthorityCard file={file} currency={case.currency}/>
    </aside>
  </div>
}

// Until someone chooses, that's the newest one that could still be accepted.
fn offer_to_show(all: [ShownOffer], chosen: Int?) -> ShownOffer? {
  all.first_where(it => it.number == chosen)
    else all.last_where(it => it.status.is_live())
    else all.last()
}

view OfferTabs(case: CaseInfo, all: [ShownOffer], selected: Int, on.select: Int) {
  <tabs.Tabs
    id="offers"
    aria-label="Offers"
    items={all.reversed().map(it => it.number)}
    selected={selected}
    on.select={on.select(value)}
  >
    view label(number) {
      offer = all.first_where(it => it.number == number) else return
      <span
        class="offer-tab"
        class.carried={offer.status is :carried}
        class.short={offer.status is :short}
      >
        "Offer {number} · {format_money(support.total(offer.schedule), case.currency)}"
      </span>
    }
  </tabs.Tabs>
}

view OfferButtons(case: CaseInfo, file: DebtFile, offer: ShownOffer) {
  action accept() {
    skip if running

    // With `calls.deciding_on`, any member could stop every press by changing their instructions.
    // So the question names the supporters, and the server checks that they're still enough.
    supporters = support.supporters(offer.schedule, file.committee)
    detail = "{file.particulars.debtor} will pay {format_offer(offer.schedule, case.currency)}. In favor: {supporters.join(", ")}. This settles the debt, and can't be undone."
    if await dialog.confirm("Accept offer {offer.number}?", detail, accept: "Accept the offer") {
      await Server.acceptance.accept(case.id, file.id, offer.number, supporters)
    }
  }

  action withdraw() {
    skip if running

    detail = "Do this if the debtor has taken it back, or you've turned it down. It can't be accepted afterward."
    if await dialog.confirm(
      "Withdraw offer {offer.number}?",
      detail,
      accept: "Withdraw the offer",
      is_destructive: true,
    ) {
      await Server.offers.withdraw(case.id, file.id, offer.number)
    }
  }

  if offer.status is not :withdrawn {
    <button class="ghost" on.click={withdraw()}>"Withdraw"</button>
    <a
      class="button ghost"
      href="/cases/{case.id}/debts/{file.id}/new-offer?revises={offer.number}"
    >
      "Revise"
    </a>
  }
  if offer.status is :carried {
    <button class="primary" on.click={accept()}>
      <Icon name={icons.stamp}/>"Record acceptance"
    </button>
  }
}

pub view OfferCard(case: CaseInfo, file: DebtFile, offer: ShownOffer) {
  live total = support.total(offer.schedule)

  <div class="card stack offer-card">
    <hgroup>
      <h2>"Offer {offer.number}: {format_money(@total, case.currency)}"</h2>
      <p>
        "{format_share(@total, file.particulars.amount)} of the debt · entered {locale.moment_date(offer.entered_at, zone: case.time_zone)}"
      </p>
    </hgroup>
    if not offer.note.is_blank() { <p class="background">{offer.note}</p> }
    <Installments schedule={offer.schedule} currency={case.currency}/>
  </div>
}
