// A dialog that adds many equal installments to an offer at once.
import calls
import editing { Draft }
import ../../share/money { Currency }
import ../../share/support { Installment }
import ./amount_field { AmountField }
import ./layout { Field, FormButtons, FormDialog }
import ./series { Interval, Series }

// `room` is how many more installments the offer can take.
pub view SeriesForm(currency: Currency, room: Int, on.add: List<Installment>, on.close) {
  var draft = Draft<Series>.blank().preset((edit new) => new.interval.set(:month))

  fn add(details: Series) {
    if details.count > room {
      fail calls.invalid("This offer has room for {room} more.", field: "count")
    }

    on.add(details.installments() else fail calls.invalid("That's too far ahead.", field: "first"))
    on.close()
  }

  <FormDialog title="Add regular installments" on.close={on.close()}>
    <form edits={edit @draft} key={1} on.submit={add(form)}>
      <div class="pairs">
        <AmountField label="Each one" currency={currency} amount={edit @draft.amount} autofocus/>
        <Field label="How many" value={edit @draft.count} inputmode="numeric" required/>
        <Field label="First one due" value={edit @draft.first} type="date" required/>
        <label>
          "Then every"
          <select value={edit @draft.interval}>
            for interval in Interval.all { <option value={interval.name}>{interval.label}</option> }
          </select>
        </label>
      </div>
      <FormButtons save="Add them" on.cancel={on.close()}/>
    </form>
  </FormDialog>
}
