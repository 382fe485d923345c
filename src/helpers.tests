// What most scenes share. A helper for one feature is at the top of that feature's tests, as
// `instruct` is in instructions.tests, and `offer` in offers.tests.
import calls { Edit, Seen }
import test_tabs { BrowserTab, css }
import server/scenarios { TestClient }
import ../share/money { Amount }
import ./account { joined }
import ./cases { open_case }
import ./committee { seated }
import ./debts
import ./files { DebtFile }
import ./history
import ./rows { Event, Name, Particulars, Reason }

// Ann is the accountant. Bo sits for Bank, Cy for Dyers and Di for Haulage. Kestrel owes 1,000.
pub data Cast {
  ann: TestClient,
  bo: TestClient,
  cy: TestClient,
  di: TestClient,
  case_id: Text,
  debt_id: Text,
}

pub fn set_up_case(time_zone: Str = "Europe/London") -> Cast {
  ann = joined("ann")
  case_id = open_case(ann, "Harlow Mills", time_zone)
  members = seated(ann, case_id, [("Bank", "bo"), ("Dyers", "cy"), ("Haulage", "di")])
  debt_id = ann.send(Server.debts.enter(case_id, owed_by("Kestrel", 1_000)))
  Cast { ann, bo: members[0], cy: members[1], di: members[2], case_id, debt_id }
}

pub fn owed_by(debtor: Name, amount: Amount) -> Particulars { Particulars { debtor, amount } }

// The same case, with another debt.
pub fn Cast.with_debt(self, debtor: Name, amount: Amount) -> Cast {
  Cast { ..self, debt_id: @ann.send(Server.debts.enter(@case_id, owed_by(debtor, amount))) }
}

pub fn Cast.file(self) -> DebtFile { @ann.send(Server.files.one(@case_id, @debt_id)) }

// The events on the history's first page, with the newest first.
pub fn Cast.events(self) -> List<Event> {
  @bo.send(Server.history.page(@case_id, none)).lines.map(line => line.event)
}

pub fn Cast.correcting(self, particulars: Particulars) -> calls.ExportCall<Particulars> {
  Server.debts.correct(@case_id, @debt_id, Edit.of(@file().particulars, particulars))
}

pub fn Cast.closing(self, reason: Reason = "Paid in full") -> calls.ExportCall<()> {
  Server.debts.close(@case_id, @debt_id, Seen.of(@file().particulars), reason)
}

// ## Tabs

pub fn Cast.debt_address(self) -> Text { "/cases/{@case_id}/debts/{@debt_id}" }

pub fn Cast.open_debt_tab(self, person: TestClient) -> BrowserTab {
  person.open_tab(@debt_address())
}

// A tab in another of the person's browsers, which is set to `language`.
pub fn open_tab_in(language: Str, person: TestClient, address: Str, browser: Str) -> BrowserTab {
  person.open_tab("/", browser: browser).close()
  tab = test_tabs.open_blank_tab(browser: browser)
  tab.set_language(language)
  tab.visit(address)
  tab
}

// The rows of the list of debts, or with ".plan" of a paste's table. Each has five cells.
pub fn rows_shown(tab: BrowserTab, within: Str = "") -> List<Text> {
  tab.texts(css("{within} tbody td")).chunks(5).map(cells => cells.join(" | "))
}
