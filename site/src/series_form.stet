// A dialog that adds many equal installments to an offer at once.
import calls
import ../../share/support { Installment }
import ./layout { Field, FormButtons, FormDialog }
import ./series { Interval, Series }

// `room` is how many more installments the offer can take.
pub view SeriesForm(currency_code: Str, room: Int, on.add: List<Installment>, on.close) {
  fn add(details: Series) {
    if details.count > room {
      fail calls.invalid("This offer has room for {room} more.", field: "count")
    }

    on.add(details.installments() else fail calls.invalid("That's too far ahead.", field: "first"))
    on.close()
  }

  <FormDialog title="Add regular installments" on.close={on.close()}>
    <form on.submit={add(form)}>
      <div class="pairs">
        <Field
          label="Each one ({currency_code})"
          name="amount"
          inputmode="decimal"
          required
          autofocus
        />
        <Field label="How many" name="count" inputmode="numeric" required/>
        <Field label="First one due" name="first" type="date" required/>
        <label>
          "Then every"
          <select name="interval">
            for interval in Interval.all { <option value={interval.name}>{interval.label}</option> }
          </select>
        </label>
      </div>
      <FormButtons save="Add them" on.cancel={on.close()}/>
    </form>
  </FormDialog>
}
