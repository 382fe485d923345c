import test_tabs { css }
import server/scenarios { wait }
import ../share/support { by, on }
import ./account { sign_in_by_form }
import ./helpers { Cast, owed_by, set_up_case }
import ./instructions { instruct }
import ./main { play }

pub fn offering(cast: Cast, schedule: Schedule) -> calls.ExportCall<Int> {
  Server.offers.enter(cast.case_id, cast.debt_id, NewOffer { schedule })
}

pub fn revising(cast: Cast, number: Int, schedule: Schedule) -> calls.ExportCall<Int> {
  Server.offers.revise(cast.case_id, cast.debt_id, number, NewOffer { schedule })
}

pub fn offer(cast: Cast, schedule: Schedule) -> Int { cast.ann.send(offering(cast, schedule)) }

fn statuses(cast: Cast) -> List<support.OfferStatus> { cast.file().offers.map(it => it.status) }

test "only the accountant enters and withdraws an offer" with scenarios {
  play(() => {
    cast = set_up_case()
    entering = offering(cast, [on(400, "2027-05-01"), on(200, "2027-03-01")])
    expect cast.bo.send(entering) fails e and e.kind is :forbidden
    expect cast.ann.send(entering) == 1
    expect cast.file().offers[0].schedule == [on(200, "2027-03-01"), on(400, "2027-05-01")]

    withdrawing = Server.offers.withdraw(cast.case_id, cast.debt_id, 1)
    expect cast.bo.send(withdrawing) fails e and e.kind is :forbidden
    cast.ann.send(withdrawing)
    expect statuses(cast) == [:withdrawn]
  })
}

test "a revised offer withdraws only the one that it replaces, and only if it's saved"
    with scenarios {
  play(() => {
    cast = set_up_case()
    (first, _) = (offer(cast, [on(400, "2027-05-01")]), offer(cast, [on(700, "2028-01-01")]))
    backdated = revising(cast, first, [on(1, "2027-05-01"), on(500, "2027-02-28")])
    expect cast.ann.send(backdated) fails e and e.field == "schedule[1].due"
    expect statuses(cast) == [:short, :short]

    revision = revising(cast, first, [on(500, "2027-05-01")])
    expect cast.bo.send(revision) fails e and e.kind is :forbidden
    expect cast.ann.send(revision) == 3
    expect cast.ann.send(revision) fails e and e.message == "Offer 1 has already been withdrawn."
    expect statuses(cast) == [:withdrawn, :short, :short]
    expect offer(cast.with_debt("Osprey", 5), [on(5, "2027-05-01")]) == 1
  })
}

test "an offer's status follows the instructions, and then the calendar" with scenarios {
  play(() => {
    cast = set_up_case()
    _ = offer(cast, [on(600, "2027-03-01")])
    instruct(cast, cast.bo, [by(600, "2027-04-01")])
    expect statuses(cast) == [:short]
    instruct(cast, cast.di, [by(500, "2027-03-01")])
    expect statuses(cast) == [:carried]
    wait(15h)
    expect statuses(cast) == [:lapsed]
  })
}

// ## Through the page

test "the count follows an offer as it's typed, and nothing is saved until then"
    with scenarios, test_tabs {
  play(() => {
    cast = set_up_case()
    instruct(cast, cast.bo, [by(600, "2027-04-01")])
    instruct(cast, cast.cy, [by(900, "2027-06-30")])
    tab = cast.open_debt_tab(cast.ann)
    tab.click("Enter an offer")
    tab.type("Amount 1", "600")
    tab.type("Date 1", "2027-04-01")
    expect tab.is_visible("No majority") and tab.texts(css(".terms small")) == ["Met", "£300 short"]

    tab.click("Add one")
    tab.type("Amount 2", "5")
    expect tab.is_visible("This leaves out 1 unfinished installment.")
    tab.click("Remove installment 2")
    tab.click("Add regular installments")
    tab.type("Each one (GBP)", "100")
    tab.type("How many", "120")
    tab.type("First one due", "2027-04-30")
    tab.click("Add them")
    expect tab.is_visible("This offer has room for 119 more.")
    tab.type("How many", "4")
    tab.click("Add them")
    expect tab.is_visible("Has a majority") and statuses(cast).is_empty()
    expect tab.is_visible("£1,000 in 5 installments, by Jul 30, 2027")
    expect tab.is_visible("100% of the debt")

    tab.click("Save the offer")
    expect tab.is_visible("Record acceptance") and tab.is_visible("Offer 1: £1,000")
  })
}

test "a revision starts from the earlier offer, and a past date is pointed out"
    with scenarios, test_tabs {
  play(() => {
    cast = set_up_case()
    _ = offer(cast, [on(400, "2027-05-01"), on(100, "2027-06-01")])
    tab = cast.open_debt_tab(cast.ann)
    tab.click("Revise")
    tab.type("Date 2", "2026-06-01")
    tab.click("Save the offer")
    expect tab.texts(css(".schedule-fields .field-error")) == ["That date has passed."]
    tab.type("Date 2", "2027-04-01")
    tab.click("Save the offer")
    expect cast.file().offers[1].schedule == [on(100, "2027-04-01"), on(400, "2027-05-01")]
    expect statuses(cast) == [:withdrawn, :short]
  })
}

test "an offer is entered once, whatever the network does" with scenarios, test_tabs {
  play(() => {
    cast = set_up_case()
    tab = cast.open_debt_tab(cast.ann)
    tab.click("Enter an offer")
    tab.type("Amount 1", "600")
    tab.type("Date 1", "2027-04-01")
    tab.set_network(each(:lost_request(1), :lost_reply(1), :repeat(5s)))
    tab.click("Save the offer")
    wait(45s)
    expect statuses(cast) == [:short]
    tab.click("Enter an offer")
    expect tab.value("Amount 1") == ""
  })
}

test "an offer that's half entered is still there after a reload" with scenarios, test_tabs {
  play(() => {
    cast = set_up_case()
    tab = cast.open_debt_tab(cast.ann)
    tab.click("Enter an offer")
    tab.type("Amount 1", "600")
    tab.type("Date 1", "2027-04-01")
    tab.click("Add one")
    tab.type("Amount 2", "77")
    wait(2s)
    tab.reload()
    expect tab.value("Amount 1") == "600" and tab.value("Amount 2") == "77"
  })
}

test "a half-entered offer waits for its own form, until it's canceled or they sign out"
    with scenarios, test_tabs {
  play(() => {
    cast = set_up_case()
    _ = offer(cast, [on(400, "2027-05-01")])
    tab = cast.open_debt_tab(cast.ann)
    tab.click("Enter an offer")
    tab.click("Add one")
    tab.type("Amount 1", "600")
    tab.click("Kestrel")
    tab.click("Revise")
    expect tab.value("Amount 1") == "400"
    tab.click("Kestrel")
    tab.click("Enter an offer")
    expect tab.value("Amount 1") == "600" and tab.value("Amount 2") == ""

    if each(true, false) {
      tab.click("Cancel")
    } else {
      tab.click("Sign out")
      sign_in_by_form(tab, "ann", "a-password")
      tab.visit(cast.debt_address())
    }

    tab.click("Enter an offer")
    expect tab.value("Amount 1") == "" and not tab.is_visible("Amount 2")
  })
}

test "an installment takes the case's sign, and comes back with separators"
    with scenarios, test_tabs {
  play(() => {
    cast = set_up_case()
    _ = offer(cast, [on(1_500, "2027-04-01")])
    tab = cast.open_debt_tab(cast.ann)
    tab.click("Revise")
    expect tab.value("Amount 1") == "1,500"
    tab.type("Amount 1", "£2,500.50")
    tab.click("Add regular installments")
    tab.type("Each one (GBP)", "£1,000")
    tab.type("How many", "1")
    tab.type("First one due", "2027-05-01")
    tab.click("Add them")
    expect tab.value("Amount 2") == "1,000"

    wait(5s)
    tab.reload()
    tab.click("Save the offer")
    expect cast.file().offers[1].schedule == [on(2_500.50, "2027-04-01"), on(1_000, "2027-05-01")]
  })
}

test "an offer that's being typed is saved for the debtor that another window has just given"
    with scenarios, test_tabs {
  play(() => {
    cast = set_up_case()
    tab = cast.open_debt_tab(cast.ann)
    tab.click("Enter an offer")
    tab.type("Amount 1", "600")
    tab.type("Date 1", "2027-03-31")
    _ = cast.ann.send(cast.correcting(owed_by("Swift", 1_000)))
    wait(5s)
    expect tab.is_visible("Swift owes £1,000")
    tab.click("Save the offer")
    expect cast.file().offers.map(it => it.schedule) == [[on(600, "2027-03-31")]]
  })
}
