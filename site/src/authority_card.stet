// Shows what a majority of the committee would accept for a debt.
import locale
import ../../share/money { Currency }
import ../../src/files { DebtFile }
import ./amounts { format_money }
import ./authority { majority_terms }
import ../../share/support

pub view AuthorityCard(file: DebtFile, currency: Currency) {
  live terms = majority_terms(file.committee, file.today)

  <div class="card stack authority">
    <h2>"What a majority would accept"</h2>
    if @terms.is_empty() {
      <p class="muted">
        "Nothing yet. That takes {support.majority_of(file.committee.size).with_noun("member", "members")} with a sum whose deadline hasn't passed."
      </p>
    } else {
      <ul>
        for term in @terms key term.deadline {
          <li>
            <strong>{format_money(term.sum, currency)}</strong> " "
            <span>"by {locale.date(term.deadline)}"</span>
          </li>
        }
      </ul>
      <p class="muted">
        "Any one of these is enough. Installments can also make a majority by meeting different members' sums at different dates."
      </p>
    }
  </div>
}
