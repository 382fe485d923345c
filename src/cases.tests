import test_tabs { css, open_tab }
import server/scenarios { TestClient, anonymous, kill, start }
import ./account { join_by_form, joined }
import ./main { play }

pub fn open_case(accountant: TestClient, company: Name, time_zone: Str = "Europe/London") -> Text {
  accountant.send(Server.cases.open(NewCase { company, reference: "", currency: :gbp, time_zone }))
}

test "a case is opened once, even if it's sent again after the server is killed" with scenarios {
  play(() => {
    ann = joined("ann")
    same_call = ann.with_header("idempotency-key", "k1")
    id = open_case(same_call, "Harlow Mills")
    kill()
    start([])
    expect open_case(same_call, "Harlow Mills") == id
    expect ann.send(Server.cases.list()).size == 1
    expect joined("bo").send(Server.cases.list()).is_empty()
    expect anonymous().send(Server.cases.list()) fails e and e.kind is :signed_out
  })
}

test "a case needs a real time zone" with scenarios {
  play(() => {
    expect open_case(joined("ann"), "Harlow Mills", "Europe/Harlow") fails e
      and e.message == "Choose a time zone from the list."
  })
}

test "someone joins, opens cases, and sees the newest first" with scenarios, test_tabs {
  play(() => {
    tab = open_tab("/")
    join_by_form(tab, "ann")
    expect tab.is_visible("You aren't on a case yet")
    for company in ["Harlow Mills", "Acton Glass"] {
      tab.click("Open a case")
      tab.type("Company being wound up", company)
      tab.click("Open the case")
      tab.visit("/")
    }

    expect tab.texts(css(".case h2")) == ["Acton Glass", "Harlow Mills"]
  })
}

test "signing out clears every tab" with scenarios, test_tabs {
  play(() => {
    ann = joined("ann")
    _ = open_case(ann, "Harlow Mills")
    (tab, other) = (ann.open_tab("/"), ann.open_tab("/"))
    expect tab.is_visible("Harlow Mills")
    other.click("Sign out")
    expect tab.is_visible("Sign in") and not tab.is_visible("Harlow Mills")
  })
}

test "a case keeps the currency and the time zone that were chosen" with scenarios, test_tabs {
  play(() => {
    tab = joined("ann").open_tab("/")
    tab.click("Open a case")
    tab.type("Company being wound up", "Hudson Mills")
    tab.type("Currency", "US dollar (USD)")
    tab.type(css("[role=combobox]"), "new york")
    tab.click("America/New York")
    tab.click("Open the case")
    tab.click("History")
    expect tab.has_text(css(".history time"), "Mar 1, 2027, 4:00")
    tab.visit("/")
    expect tab.texts(css(".case dd")) == ["US$0", "US$0"]
  })
}
