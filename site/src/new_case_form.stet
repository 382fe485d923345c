// The form with which an accountant opens a case.
import locale
import router
import widgets/combobox { Option }
import ../../share/money { Currency }
import ../../src/cases
import ./layout { Field, FormButtons, FormDialog }

pub view NewCaseForm(on.close) {
  <FormDialog title="Open a case" on.close={on.close()}>
    <form
      on.submit={
        id = await Server.cases.open(form)
        router.push("/cases/{id}/committee")
      }
    >
      <Field label="Company being wound up" name="company" required autofocus autocomplete="off"/>
      <Field label="Case reference (optional)" name="reference" autocomplete="off"/>
      <label>
        "Currency"
        <select name="currency">
          for currency in Currency.all {
            <option value={currency.name}>"{currency.title} ({currency.code})"</option>
          }
        </select>
      </label>
      <TimeZoneField/>
      <p class="muted">
        "You'll be this case's accountant. Deadlines pass at midnight in its time zone. These details can't be changed later."
      </p>
      <FormButtons save="Open the case" on.cancel={on.close()}/>
    </form>
  </FormDialog>
}

view TimeZoneField() {
  var search = ""
  var own_zone = locale.zone_name() else "UTC"
  live zones = Server.cases.time_zones(@search)

  <div>
    <label>
      "Time zone"
      <combobox.SearchableSelect
        name="time_zone"
        options={@zones.map(names => names.map(name => zone_option(name)))}
        initial={zone_option(@own_zone)}
        no_options="Try the nearest large city."
        on.search={@search = value}
        required
      />
    </label>
  </div>
}

fn zone_option(name: Str) -> Option { Option { value: name, label: name.replace("_", " ") } }
