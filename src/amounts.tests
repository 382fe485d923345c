// Amounts are read and written in one way, whatever the browser's language.
import test_tabs { BrowserTab, css }
import server/scenarios { wait }
import ../share/coverage { up_to }
import ../share/money { Amount, Currency }
import ../share/support { by, on }
import ./cases { NewCase }
import ./helpers { Cast, open_tab_in, owed_by, rows_shown, set_up_case }
import ./instructions { instruct }
import ./main { play }
import ./offers { offer }
import ./pastes { paste_into }
import ./rows { Particulars }
import ./general

with scenarios, test_tabs

const languages: [Str] = ["en-GB", "de", "fr", "en-ZA", "ar-EG"]

// Whether the form is stopped, with a message that shows how to write an amount.
fn refuses(tab: BrowserTab, field: Str, typed: Str, button: Str) -> Bool {
  tab.type(field, typed)
  tab.click(button)
  tab.texts(css(".field-error"))
    == ["Write an amount like 1,250.50, with up to two digits after the point."]
}

// Another of Ann's cases, which has nothing in it.
fn case_in(cast: Cast, currency: Currency) -> Cast {
  details = NewCase { company: "Cape Mills", reference: "", currency, time_zone: "UTC" }
  Cast { ..cast, case_id: cast.ann.send(Server.cases.open(details)) }
}

test "a sum that a form filled in is refused once it has lost a digit" {
  play(() => {
    (cast, language) = (set_up_case(), each(languages))
    office = open_tab_in(language, cast.ann, cast.debt_address(), "office")
    office.click("More")
    office.click("Edit the debt")
    expect office.value("Amount owed (GBP)") == "1,000"

    // A phone then shows its whole keyboard, which has the point.
    expect office.attribute("Amount owed (GBP)", "inputmode") is none
    expect refuses(office, "Amount owed (GBP)", "1,00", "Save")
    expect cast.file().particulars.amount == 1_000

    instruct(cast, cast.bo, [by(10_000, "2027-04-01")])
    bank = open_tab_in(language, cast.bo, cast.debt_address(), "bank")
    bank.click("Change your instructions")
    expect bank.value("Sum 1") == "10,000"
    expect refuses(bank, "Sum 1", "10,00", "Save instructions")
    bank.type("Sum 1", "12,000")
    bank.click("Save instructions")
    expect cast.file().committee[0].terms == [by(12_000, "2027-04-01")]
  })
}

test "a debt's form reads back its own separators, and takes a point and not a comma" {
  play(() => {
    cast = set_up_case()
    tab = open_tab_in(each(languages), cast.ann, cast.debt_address(), "office")
    tab.click("More")
    tab.click("Edit the debt")
    tab.type(css("textarea"), "News")
    tab.click("Save")
    expect cast.file().particulars
      == Particulars { ..owed_by("Kestrel", 1_000), background: "News" }

    tab.click("More")
    tab.click("Edit the debt")
    expect refuses(tab, "Amount owed (GBP)", "5,50", "Save")
    expect cast.file().particulars.amount == 1_000
    tab.type("Amount owed (GBP)", "5.50")
    tab.click("Save")
    expect cast.file().particulars.amount == 5.50
  })
}

test "a line's limit and an installment take a point, and not a comma" {
  play(() => {
    (cast, language) = (set_up_case(), each(languages))
    bank = open_tab_in(language, cast.bo, "/cases/{cast.case_id}/instructions", "bank")
    bank.click("Give your lines")
    bank.type("Percentage 1", "70")
    bank.type("Months 1", "3")
    expect refuses(bank, "Limit 1", "5,50", "Save lines")
    bank.type("Limit 1", "5.50")
    bank.click("Save lines")
    expect cast.bo.send(Server.general.list(cast.case_id))[0].lines == [up_to(5.50, 70, 3)]

    office = open_tab_in(language, cast.ann, "{cast.debt_address()}/new-offer", "office")
    office.type("Date 1", "2027-04-01")
    expect refuses(office, "Amount 1", "5,50", "Save the offer")
    office.type("Amount 1", "5.50")
    office.click("Save the offer")
    expect cast.file().offers.map(it => it.schedule) == [[on(5.50, "2027-04-01")]]
  })
}

test "a half-entered offer is read in the same way after a reload" {
  play(() => {
    cast = set_up_case()
    tab = open_tab_in("de", cast.ann, "{cast.debt_address()}/new-offer", "office")
    tab.click("Add one")
    for (row, typed) in [(1, "1,250"), (2, "5,50")] {
      tab.type("Amount {row}", typed)
      tab.type("Date {row}", "2027-04-01")
    }

    wait(2s)
    tab.reload()
    expect tab.is_visible("£1,250 on Apr 1, 2027")
    tab.click("Save the offer")
    expect cast.file().offers.is_empty() and tab.count(css(".field-error")) == 1
  })
}

// What's typed, and how the page then writes it.
const readable: [(Str, Str)] = [
  ("1,250", "£1,250"),
  ("1,250.50", "£1,250.50"),
  ("1,234.50", "£1,234.50"),
  ("5.50", "£5.50"),
  ("12,34,567", "£1,234,567"),
  ("+5", "£5"),
  ("1.5E+3", "£1,500"),
  ("٥٫٥", "£5.50"),
  ("５０", "£50"),
  ("5,000 GBP", "£5,000"),
]

const unreadable: [Str] = [
  "1.250", "75.005", "5,50", "£5,50", "1250,50", "1.234,50", "1 234", "0,500", "1,2e3", ",5",
]

test "a paste and the field for a debt read these amounts alike, and refuse the rest" {
  set_time_limit(2m)
  play(() => {
    cast = set_up_case()
    tab = open_tab_in(each(languages), cast.ann, "/cases/{cast.case_id}", "office")
    var list = ""
    for (typed, _) in readable { list.add("Payer of {typed}→{typed}\n") }
    for typed in unreadable { list.add("Payer of {typed}→{typed}\n") }
    paste_into(tab, list)
    shown = rows_shown(tab, ".plan")
    for i, (typed, written) in readable {
      expect shown[i] == "{i + 1} | Payer of {typed} | {written} | New | "
    }

    expect shown[readable.size..].count(
      row => row.contains("Left out") and row.contains("1,250.50")
    ) == unreadable.size

    tab.click("Cancel")
    for typed in unreadable {
      tab.click("Enter a debt")
      tab.type("Debtor", "Payer of {typed}")
      expect refuses(tab, "Amount owed (GBP)", typed, "Enter the debt")
      tab.click("Cancel")
    }

    for (typed, _) in readable {
      tab.click("Enter a debt")
      tab.type("Debtor", "Payer of {typed}")
      tab.type("Amount owed (GBP)", typed)
      tab.click("Enter the debt")
      tab.click("Debts")
    }

    paste_into(tab, list)
    expect tab.is_visible("0 new, 0 changed, 10 the same, 10 left out")
  })
}

test "a debt in rand is shown with a point, and reads back in a field and in a paste" {
  play(() => {
    cast = case_in(set_up_case(), :zar).with_debt("Wren", 12_500.50)
    tab = open_tab_in(each(languages), cast.ann, "/cases/{cast.case_id}", "office")
    expect tab.texts(css(".stats dd"))[0] == "ZAR 12,500.50"

    tab.click("Enter a debt")
    tab.type("Debtor", "Swift")
    tab.type("Amount owed (ZAR)", "ZAR\u{a0}12,500.50")
    tab.click("Enter the debt")
    tab.click("Debts")
    tab.click("Paste a list")
    tab.paste("Debtors and amounts (ZAR)", "Wren\tZAR\u{a0}12,500.50\nSwift\tR 12,500.50")
    expect tab.is_visible("0 new, 0 changed, 2 the same, 0 left out")
  })
}

// ## Any amount, in any browser

table Key | text: Str {
  digit   | "5"
  pair    | "25"
  triple  | "100"
  comma   | ","
  point   | "."
  space   | " "
  sign    | "£"
}

type Keys = List<Key> where 1 <= it.size <= 5
type Entries = List<Keys> where 1 <= it.size <= 8

// What an installment's field and a paste make of each text, as the page writes it.
fn readings_in(language: Str, cast: Cast, texts: [Text]) -> (List<Text?>, List<Text?>) {
  tab = open_tab_in(language, cast.ann, "{cast.debt_address()}/new-offer", language)
  tab.type("Date 1", "2027-04-01")
  in_field = texts.map(typed => {
    tab.type("Amount 1", typed)
    tab.texts(css(".offer-total strong")).first().map(total => Text(total.cut_text(" on ").0))
  })

  tab.click("Cancel")
  tab.click("Debts")
  tab.click("Paste a list")
  tab.paste(
    css(".paste textarea"),
    List.filled_by(texts.size, i => Text("Debtor {i}\t{texts[i]}\n")).join(""),
  )

  rows = tab.texts(css(".plan tbody td")).chunks(5)
  in_paste = rows.map(cells => if cells[3] == "New" { some(Text(cells[2])) } else { none })
  tab.close()
  (in_field, in_paste)
}

test "a field and a paste in any browser read just what a British field does" (entries: Entries) {
  set_time_limit(2m)
  play(() => {
    cast = set_up_case()
    texts = entries.map(keys => keys.map(key => Text(key.text)).join(""))
    (british, _) = readings_in("en-GB", cast, texts)
    for language in ["en-US", "de", "en-ZA"] {
      expect readings_in(language, cast, texts) == (british, british)
    }
  })
}

test "any sum is written alike in every browser, and reads back" (sum: Amount, currency: Currency) {
  set_time_limit(2m)
  play(() => {
    cast = case_in(set_up_case(), currency).with_debt("Wren", sum)
    _ = offer(cast, [on(sum, "2027-04-01")])
    written = ["en-GB", "en-IN", "en-ZA"].map(language => {
      tab = open_tab_in(language, cast.ann, cast.debt_address(), "reading {language}")
      axis = tab.texts(css(".level span"))
      tab.click("More")
      tab.click("Edit the debt")
      in_form = tab.value("Amount owed ({currency.code})")
      in_table = copy tab.texts(css(".installments tbody td"))[1]
      tab.close()
      (in_table, in_form, axis)
    })

    expect written.all(it => it == written[0])
    (in_table, in_form, _) = written[0]
    expect in_form.replace(",", "") == "{sum}".replace(".00", "") and in_table.ends_with(in_form)
    both: List<Text?> = [in_table, in_table]
    expect readings_in("de", cast, [in_table, in_form]) == (both, both)
  })
}
