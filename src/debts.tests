import test_tabs { css }
import server/scenarios { move_clock, wait }
import ../share/support { by, day, on }
import ./account { joined }
import ./cases { open_case }
import ./files
import ./general { banks_line, give_lines }
import ./helpers { owed_by, rows_shown, set_up_case }
import ./instructions { instruct }
import ./main { play }
import ./offers { offer }
import ./pastes { paste_into }

test "only the accountant enters, corrects and closes a debt" with scenarios {
  play(() => {
    cast = set_up_case()
    other = owed_by("Osprey", 5)
    expect cast.bo.send(Server.debts.enter(cast.case_id, other)) fails e and e.kind is :forbidden
    expect cast.bo.send(cast.correcting(other)) fails e and e.kind is :forbidden
    expect cast.bo.send(cast.closing()) fails e and e.kind is :forbidden

    _ = cast.ann.send(cast.correcting(other))
    expect cast.bo.send(Server.files.one(cast.case_id, cast.debt_id)).particulars == other
  })
}

test "a debt can't be reached through another case" with scenarios {
  play(() => {
    (cast, mal) = (set_up_case(), joined("mal"))
    for case_id in [copy cast.case_id, open_case(mal, "A Front")] {
      expect mal.send(Server.files.one(case_id, cast.debt_id)) fails e and e.kind is :not_found
    }
  })
}

test "a closed debt doesn't change, and isn't closed from an old screen" with scenarios {
  play(() => {
    cast = set_up_case()
    stale = cast.closing()
    _ = cast.ann.send(cast.correcting(owed_by("Kestrel", 9_000)))
    expect cast.ann.send(stale) fails e and e.code == "changed_elsewhere"
    cast.ann.send(cast.closing())
    expect cast.file().outcome == :closed("Paid in full")
    expect cast.ann.send(cast.correcting(owed_by("Kestrel", 1))) fails e
      and e.message == "This debt has been closed, so nothing about it can change."
  })
}

test "a debt waits 7 of the case's days, and again if its debtor or amount changes" with scenarios {
  play(() => {
    // It's 18:00 on March 1 in Tokyo.
    cast = set_up_case("Asia/Tokyo")
    wait(24h * 6 + 5h)
    expect cast.file().end_of_wait == day("2027-03-08")
    wait(1h)
    _ = cast.ann.send(cast.correcting(Particulars {
      ..owed_by("Kestrel", 1_000),
      background: "News",
    }))

    expect cast.file().end_of_wait is none

    _ = cast.ann.send(cast.correcting(each(owed_by("Osprey", 1_000), owed_by("Kestrel", 999))))
    expect cast.file().end_of_wait == day("2027-03-15")
  })
}

const withdraw_first =
  "Withdraw this debt's offers first, since they were made in its debtor's name."

test "any change to a debtor is refused while any of their offers stands" with scenarios {
  play(() => {
    cast = set_up_case()
    for _ in 0..2 { _ = offer(cast, [on(600, "2027-03-02")]) }
    cast.ann.send(Server.offers.withdraw(cast.case_id, cast.debt_id, each(1, 2)))
    for changed in [owed_by("Swift", 5), owed_by("KESTREL", 1_000), owed_by("Kestrel ", 1_000)] {
      expect cast.ann.send(cast.correcting(changed)) fails e and e.message == withdraw_first
    }

    heron = cast.with_debt("Heron", 300)
    expect heron.ann.send(heron.correcting(owed_by("Swift", 300))).debtor == "Swift"
  })
}

const instructed_refusal = "The committee has given instructions on this debtor and amount, so they can't change. Close the debt, and enter it again."

test "a fixed debt's new debtor is refused for that, and not for its offer" with scenarios {
  play(() => {
    cast = set_up_case()
    _ = offer(cast, [on(600, "2027-03-31")])
    instruct(cast, cast.bo, [by(600, "2027-04-01")])
    expect cast.ann.send(cast.correcting(owed_by("Swift", 1_000))) fails e
      and e.message == instructed_refusal
  })
}

// ## Through the page

test "if a debt is fixed in both ways, its form names the line, and the server the instructions"
    with scenarios, test_tabs {
  play(() => {
    move_clock(24h * -7)
    cast = set_up_case()
    move_clock(24h * 7)
    give_lines(cast, cast.bo, [banks_line])
    instruct(cast, cast.di, [by(800, "2027-06-01")])

    tab = cast.open_debt_tab(cast.ann)
    tab.click("More")
    tab.click("Edit the debt")
    expect tab.is_visible(
      "A member's general instructions cover this debt, so only the background can change."
    )

    tab.click("Cancel")
    tab.click("Debts")
    paste_into(tab, "Kestrel→900")
    expect rows_shown(tab, ".plan") == [
      "1 | Kestrel | £900 | Left out | The committee has given instructions on this debt, so its amount can't change.",
    ]
    expect cast.ann.send(cast.correcting(owed_by("Kestrel", 900))) fails e
      and e.message == instructed_refusal
  })
}

test "the accountant enters a debt, corrects it and closes it" with scenarios, test_tabs {
  play(() => {
    ann = joined("ann")
    tab = ann.open_tab("/cases/{open_case(ann, "Harlow Mills")}")
    expect tab.is_visible("No debts yet")
    tab.click("Enter a debt")
    tab.type("Debtor", "Kestrel")
    tab.type("Amount owed (GBP)", "0")
    tab.click("Enter the debt")
    expect tab.is_visible("Enter an amount above zero, and under a trillion.")
    tab.type("Amount owed (GBP)", "48,200.5")
    tab.click("Enter the debt")
    expect tab.is_visible("Debt of £48,200.50")
    expect tab.screen().contains("General instructions can cover this debt from Mar 8, 2027")

    tab.click("More")
    tab.click("Edit the debt")
    tab.type("Amount owed (GBP)", "48,000")
    tab.click("Save")
    expect tab.is_visible("Debt of £48,000")

    tab.click("More")
    tab.click("Close without a settlement")
    tab.type("Reason", "Paid in full")
    tab.click("Close the debt")
    expect tab.is_visible("Closed without a settlement: “Paid in full”")
      and not tab.is_visible("More")
    tab.click("History")
    expect tab.texts(css(".history p")) == [
      "ann closed the debt without a settlement: “Paid in full”",
      "ann edited the debt of £48,000 from Kestrel.",
      "ann entered a debt of £48,200.50 from Kestrel.",
      "ann opened the case.",
    ]
  })
}

test "a debtor can't change until their offer is withdrawn, even once its date has passed"
    with scenarios, test_tabs {
  play(() => {
    cast = set_up_case()
    tab = cast.open_debt_tab(cast.ann)
    tab.click("More")
    tab.click("Edit the debt")
    tab.type("Debtor", "Swift")
    _ = offer(cast, [on(600, "2027-03-02")])
    wait(each(0s, 5s, 48h))
    tab.click("Save")
    expect cast.file().particulars.debtor == "Kestrel"
    expect tab.texts(css(".field-error")) == [withdraw_first]

    tab.type("Debtor", "Kestrel")
    tab.type("Amount owed (GBP)", "1,100")
    tab.click("Save")
    expect cast.file().particulars == owed_by("Kestrel", 1_100)
    annotated = Particulars { ..owed_by("Kestrel", 1_100), background: "News" }
    expect cast.ann.send(cast.correcting(annotated)) == annotated

    wait(5s)
    tab.click("Withdraw")
    tab.click("Withdraw the offer")
    tab.click("More")
    tab.click("Edit the debt")
    tab.type("Debtor", "Swift")
    tab.click("Save")
    expect cast.file().particulars == Particulars { ..annotated, debtor: "Swift" }
  })
}

test "a debt's amount takes the case's sign, and comes back with separators"
    with scenarios, test_tabs {
  play(() => {
    cast = set_up_case()
    tab = cast.open_debt_tab(cast.ann)
    tab.click("More")
    tab.click("Edit the debt")
    expect tab.value("Amount owed (GBP)") == "1,000"
    _ = cast.ann.send(cast.correcting(owed_by("Kestrel", 1_234_567.50)))
    wait(5s)
    expect tab.value("Amount owed (GBP)") == "1,234,567.50"

    for typed in ["$5,000", "£5,00", "£5.000", "£0"] {
      tab.type("Amount owed (GBP)", typed)
      tab.click("Save")
      expect tab.count(css(".field-error")) == 1 and tab.value("Amount owed (GBP)") == typed
    }

    tab.type("Amount owed (GBP)", "£5,000")
    tab.click("Save")
    expect cast.file().particulars.amount == 5_000
  })
}
