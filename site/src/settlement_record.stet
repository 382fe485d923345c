// The record of an acceptance, which can be printed for the case's papers.
import icons { Icon }
import locale
import ../../src/cases { CaseInfo }
import ../../src/files { DebtFile }
import ../../src/rows { Settlement }
import ./chart { Chart }
import ./offer_panel { OfferCard }
import ./stances { Stances }
import ./verdict { Tally }
import ./wording { format_offer }

pub view SettlementRecord(case: CaseInfo, file: DebtFile, settlement: Settlement) {
  <div class="verdict carried">
    <div>
      <h2>"Settled for {format_offer(settlement.schedule, case.currency)}"</h2>
      <Tally schedule={settlement.schedule} committee={settlement.committee}/>
      <p>
        "Accepted by {case.accountant} on {locale.date_time(settlement.accepted_at, zone: case.time_zone)}."
      </p>
    </div>
    <button on.click={Window.print()}><Icon name={icons.printer}/>"Print the record"</button>
  </div>
  <div class="with-aside">
    <div class="stack">
      <h2>"Instructions at the moment of acceptance"</h2>
      <Stances
        committee={settlement.committee.map(stances.recorded)}
        offer={copy settlement.schedule}
        currency={case.currency}
        today={file.as_of}
      />
      <Chart
        owed={file.particulars.amount}
        committee={settlement.committee}
        offer={copy settlement.schedule}
        currency={case.currency}
        today={file.as_of}
      />
    </div>
    if file.offers.first_where(it => it.number == settlement.offer_number) is some(offer) {
      <OfferCard case={case} file={file} offer={offer}/>
    }
  </div>
}
