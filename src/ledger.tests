import test_tabs { css }
import server/scenarios { wait }
import ../share/coverage { up_to }
import ../share/support { by, on }
import ./acceptance { accepting, set_up_majority }
import ./committee { appointing }
import ./general { give_lines }
import ./helpers { Cast, rows_shown, set_up_case }
import ./instructions { go_back_to_lines, instruct }
import ./main { play }
import ./offers { offer }

// A case with a debt at each stage.
fn set_up_ledger() -> Cast {
  kestrel = set_up_majority()
  _ = offer(kestrel, [on(50, "2027-05-01")])

  osprey = kestrel.with_debt("Osprey", 400)
  instruct(osprey, osprey.bo, [by(300, "2027-03-01")])
  instruct(osprey, osprey.cy, [by(350, "2027-06-01")])
  _ = offer(osprey, [on(120, "2027-05-01")])

  plover = kestrel.with_debt("Plover", 2_000.50)
  _ = offer(plover, [on(999, "2027-03-01")])

  raven = kestrel.with_debt("Raven", 300)
  for member in [copy raven.bo, copy raven.di] { instruct(raven, member, [by(200, "2027-06-01")]) }
  raven.ann.send(accepting(raven, offer(raven, [on(150, "2027-04-01"), on(50, "2027-05-01")])))

  kestrel.ann.send(kestrel.with_debt("Swift", 7_000).closing())

  // Bank's sum for Osprey expires, and Plover's offer lapses.
  wait(24h)
  kestrel
}

test "the accountant sees which debts can be settled, and the totals" with scenarios, test_tabs {
  play(() => {
    tab = set_up_ledger().ann.open_tab("/")
    expect tab.texts(css(".case dd")) == ["£3,400.50", "£200"]
    expect tab.texts(css(".case .badge")) == ["1 debt ready to settle"]
    tab.click("Harlow Mills")
    expect rows_shown(tab) == [
      "Kestrel | £1,000 | £800 | 3 of 3 | Has a majority",
      "Osprey | £400 | £120 | 1 of 3 | No majority",
      "Plover | £2,000.50 | – | 0 of 3 | No live offer",
      "Raven | £300 | £200 | – | Settled",
      "Swift | £7,000 | – | – | Closed",
    ]
    expect tab.texts(css(".stats dd")) == [
      "£3,400.50",
      "3 open debts",
      "£200",
      "1 debt, of £300",
      "1",
      "With an offer that has a majority",
    ]

    tab.click("Kestrel")
    expect tab.is_visible("Offer 1: £800") and tab.is_visible("Record acceptance")
  })
}

test "a member sees which debts need their instructions" with scenarios, test_tabs {
  play(() => {
    cast = set_up_ledger()
    expect cast.cy.open_tab("/").is_visible("1 debt needs your instructions")
    tab = cast.bo.open_tab("/cases/{cast.case_id}")
    expect tab.texts(css(".stats dd"))[6] == "2" and not tab.is_visible("Enter a debt")
    expect rows_shown(tab).map(row => row.contains("Needs yours"))
      == [false, true, true, false, false]
  })
}

test "a debt doesn't need a member who has excluded it or withdrawn their sums"
    with scenarios, test_tabs {
  play(() => {
    cast = set_up_case()
    if each(false, true) { instruct(cast, cast.bo, [by(600, "2027-04-01")]) }
    instruct(cast, cast.bo, [])
    instruct(cast, cast.cy, [by(900, "2027-03-02")])
    wait(48h)
    tabs =
      [copy cast.bo, copy cast.cy, copy cast.di].map(it => it.open_tab("/cases/{cast.case_id}"))
    expect tabs.map(tab => tab.texts(css("tbody td"))[3])
      == ["0 of 3", "Needs yours 0 of 3", "Needs yours 0 of 3"]
    expect tabs.map(tab => tab.texts(css(".stats dd"))[6]) == ["0", "1", "1"]
    expect not cast.bo.open_tab("/").is_visible("1 debt needs your instructions")

    go_back_to_lines(cast, cast.bo)
    wait(5s)
    expect tabs[0].texts(css("tbody td"))[3] == "Needs yours 0 of 3"
  })
}

test "a case's totals are still given when its settlements add up to more than a sum can hold" {
  // This is 120 installments of the largest amount.
  largest = LedgerLine {
    id: "",
    debtor: "Kestrel",
    owed: 1_000,
    stage: :settled,
    offered: 119_999_999_999_998.80,
  }

  totals = totals_of(List.filled(769, largest))
  expect totals.settled_debts == 769 and totals.settled_out_of == 769_000
  expect totals.settled_for is none
}

test "each screen fits a phone, even with long names and large sums" with scenarios, test_tabs {
  set_time_limit(2m)
  play(() => {
    cast = set_up_majority()
      .with_debt("Llanfairpwllgwyngyllgogerychwyrndrobwllllantysiliogogogoch", 999_999_999.99)
    instruct(cast, cast.bo, [by(888_888_888.88, "2027-06-01")])
    give_lines(cast, cast.cy, [up_to(999_999_999_999.99, 100, 60)])
    wait(24h * 7)
    _ = offer(cast, [on(777_777_777.77, "2027-05-01"), on(1, "9999-12-31")])
    cast.ann.send(cast.closing())
    cast.ann.send(
      appointing(
        cast.case_id,
        "Weavers",
        "the-representative-of-the-weavers-of-harlow-and-district",
      )
    )
    tab = cast.ann.open_tab("/")
    tab.resize(390, 800)
    debt: Text = "/debts/{cast.debt_id}"
    for screen in [
      "",
      "/instructions",
      "/committee",
      "/history",
      copy debt,
      "{debt}/new-offer?revises=1",
    ] {
      tab.visit("/cases/{cast.case_id}{screen}")
      expect tab.is_visible("Harlow Mills") and not tab.overflows_horizontally(css("html"))
    }
  })
}

test "clicking and typing at random doesn't break a screen" with scenarios, test_tabs {
  set_time_limit(2m)
  play(() => {
    cast = set_up_majority()
    cast.ann.send(cast.closing())
    tab = cast.open_debt_tab(each(copy cast.ann, copy cast.bo))
    tab.run_random_steps(80)
  })
}
