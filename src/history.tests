import test_tabs { css }
import server/scenarios { TestClient, wait }
import ../share/support { by, on }
import ./acceptance { accepting, set_up_majority }
import ./account { joined }
import ./cases { open_case }
import ./committee { appointing, resign_from, seat_of, seated }
import ./helpers { Cast, owed_by, set_up_case }
import ./instructions { instruct, instructing }
import ./main { play }
import ./offers { offer, revising }
import ./proposals { answering, put_through, removing }
import ./rows { Particulars }
import ./state { asked_for }
import ./debts

test "the history says who changed the committee, with the newest first" with scenarios {
  play(() => {
    ann = joined("ann")
    case_id = open_case(ann, "Harlow Mills")
    _ = open_case(ann, "Another Company")
    ann.send(appointing(case_id, "Dyers", "cy"))
    ann.send(Server.committee.remove(case_id, seat_of(ann, case_id, "Dyers"), "Paid in full"))
    bo = seated(ann, case_id, [("Bank", "bo")])[0]
    lines = bo.send(Server.history.page(case_id, none)).lines
    expect lines.map(it => it.author) == ["bo", "ann", "ann", "ann", "ann"]
    expect lines.map(it => it.event) == [
      :took_seat("Bank"), :appointed("Bank", "bo@example.com"), :removed("Dyers", "Paid in full"),
      :appointed("Dyers", "cy@example.com"), :opened,
    ]
  })
}

test "the history's second page starts where the first one ends" with scenarios {
  play(() => {
    ann = joined("ann")
    case_id = open_case(ann, "Harlow Mills")
    for n in 1..=26 {
      ann.send(appointing(case_id, "Bank {n}", "bo"))
      ann.send(Server.committee.remove(case_id, seat_of(ann, case_id, "Bank {n}"), "A mistake"))
    }

    first = ann.send(Server.history.page(case_id, none))
    expect first.lines.size == 50
      and first.lines[49].event == :appointed("Bank 2", "bo@example.com")
    second = ann.send(Server.history.page(case_id, first.older))
    expect second.lines.size == 3 and second.older is none
  })
}

test "every kind of change is read back with its author, its debt and its time" with scenarios {
  play(() => {
    cast = set_up_case()
    Cast { ann, bo, di, case_id, debt_id, .. } = copy cast
    both: List<TestClient> = [copy bo, copy cast.cy]
    dyers_id = seat_of(ann, case_id, "Dyers")
    wait(1h)
    put_through(cast, appointing(case_id, "Weavers", "ed"), both)
    joined("ed").send(Server.committee.decline(case_id, seat_of(ann, case_id, "Weavers")))
    resign_from(di, case_id, "Haulage")
    put_through(cast, removing(cast, "Dyers"), both)

    wait(1h)
    _ = ann.send(cast.correcting(owed_by("Kestrel", 1_200)))
    instruct(cast, bo, [by(600, "2027-04-01")])
    ann.send(cast.closing())
    bo.send(answering(bo, case_id, 3, :objects))
    ann.send(Server.proposals.withdraw(case_id, 3))
    (first, second) = (offer(cast, [on(300, "2027-03-20")]), offer(cast, [on(400, "2027-03-20")]))
    ann.send(Server.offers.withdraw(case_id, debt_id, second))
    revised = ann.send(revising(cast, first, [on(500, "2027-03-20"), on(150, "2027-04-01")]))
    ann.send(accepting(cast, revised))

    wait(1h)
    ann.send(cast.with_debt("Osprey", 5).closing())

    // The hour in UTC, the author, the debtor and the event, with the oldest first.
    expected: List<(Int, Text, Text?, Event)> = [
      (9, "ann", none, :opened),
      (9, "ann", none, :appointed("Bank", "bo@example.com")),
      (9, "ann", none, :appointed("Dyers", "cy@example.com")),
      (9, "ann", none, :appointed("Haulage", "di@example.com")),
      (9, "bo", none, :took_seat("Bank")),
      (9, "cy", none, :took_seat("Dyers")),
      (9, "di", none, :took_seat("Haulage")),
      (9, "ann", "Kestrel", :entered_debt(owed_by("Kestrel", 1_000))),
      (10, "ann", none, :proposed(1, :appoint("Weavers", "ed@example.com"))),
      (10, "bo", none, :answered(1, "Bank", :agrees)),
      (10, "cy", none, :answered(1, "Dyers", :agrees)),
      (10, "ann", none, :appointed("Weavers", "ed@example.com")),
      (10, "ed", none, :declined("Weavers")),
      (10, "di", none, :resigned("Haulage")),
      (10, "ann", none, :proposed(2, :remove(dyers_id, "Dyers", "Sold its claim"))),
      (10, "bo", none, :answered(2, "Bank", :agrees)),
      (10, "cy", none, :answered(2, "Dyers", :agrees)),
      (10, "ann", none, :removed("Dyers", "Sold its claim")),
      (11, "ann", "Kestrel", :corrected_debt(owed_by("Kestrel", 1_200))),
      (11, "bo", "Kestrel", asked_for("Bank", 600)),
      (11, "ann", "Kestrel", :proposed(3, :close(debt_id, "Paid in full"))),
      (11, "bo", "Kestrel", :answered(3, "Bank", :objects)),
      (11, "ann", "Kestrel", :withdrew_proposal(3)),
      (11, "ann", "Kestrel", :entered_offer(1, 300)),
      (11, "ann", "Kestrel", :entered_offer(2, 400)),
      (11, "ann", "Kestrel", :withdrew_offer(2)),
      (11, "ann", "Kestrel", :withdrew_offer(1)),
      (11, "ann", "Kestrel", :entered_offer(3, 650)),
      (11, "ann", "Kestrel", :accepted(3, 1, 1)),
      (12, "ann", "Osprey", :entered_debt(owed_by("Osprey", 5))),
      (12, "ann", "Osprey", :closed_debt("Paid in full")),
    ]

    lines = bo.send(Server.history.page(case_id, none)).lines.reversed()
    expect expected == lines.map(it => {
      (it.at.ms() / 1h.ms() % 24, it.author, it.debt?.debtor, it.event)
    })
  })
}

test "a call that's refused, or changes nothing, leaves no entry" with scenarios {
  play(() => {
    cast = set_up_majority()
    reading = Server.history.page(cast.case_id, none)
    earlier = cast.bo.send(reading).lines
    _ = cast.ann.send(cast.correcting(owed_by("Kestrel", 1_000)))
    instruct(cast, cast.cy, [by(750, "2027-09-01")])

    // This one has withdrawn the offer by the time that it fails.
    expect cast.ann.send(revising(cast, 1, [on(1, "2027-02-28")])) fails e and e.kind is :invalid
    expect cast.bo.send(reading).lines == earlier
  })
}

// ## Through the page

test "the page tells of a declined seat, a revision and a withdrawal" with scenarios, test_tabs {
  play(() => {
    cast = set_up_majority()
    Cast { ann, case_id, debt_id, .. } = copy cast
    put_through(cast, appointing(case_id, "Weavers", "ed"))
    joined("ed").send(Server.committee.decline(case_id, seat_of(ann, case_id, "Weavers")))
    revised = ann.send(revising(cast, 1, [on(500, "2027-03-20"), on(150.25, "2027-04-01")]))
    ann.send(Server.offers.withdraw(case_id, debt_id, revised))

    tab = cast.bo.open_tab("/cases/{case_id}/history")
    expect tab.texts(css(".history p"))[..5] == [
      "ann marked offer 2 as withdrawn.",
      "ann entered offer 2, of £650.25.",
      "ann marked offer 1 as withdrawn.",
      "ed declined the seat of Weavers.",
      "ann appointed Weavers (ed@example.com) to the committee.",
    ]
    expect tab.is_visible("di took the seat of Haulage.")
  })
}

test "the history shows each background and comment as it was saved" with scenarios, test_tabs {
  play(() => {
    with_background = Particulars {
      ..owed_by("Kestrel", 1_000),
      background: "Kestrel has no assets",
    }

    first = set_up_case()
    cast = Cast {
      ..first,
      debt_id: first.ann.send(Server.debts.enter(first.case_id, with_background)),
    }

    terms: support.Terms = [by(800, "2027-04-01")]
    for comment in [rows.Note("Only with a guarantee"), "No conditions"] {
      wait(1h)
      _ = cast.bo.send(instructing(cast, cast.bo, terms, comment))
    }

    wait(1h)
    _ = cast.ann.send(cast.correcting(Particulars {
      ..with_background,
      background: "Kestrel owns its yard",
    }))

    tab = cast.cy.open_tab("/cases/{cast.case_id}/history")
    expect tab.texts(css(".history blockquote")) == [
      "Background: Kestrel owns its yard",
      "Comment: No conditions",
      "Comment: Only with a guarantee",
      "Background: Kestrel has no assets",
    ]
    expect tab.texts(css(".history strong"))[..4] == ["ann", "bo", "bo", "ann"]
    for i, time in ["12:00", "11:00", "10:00", "9:00"] {
      expect tab.texts(css(".history time"))[i].contains(time)
    }

    expect cast.file().committee[0].terms == terms
  })
}

test "a debt's entries are all headed by its present debtor" with scenarios, test_tabs {
  play(() => {
    cast = set_up_case()
    number = offer(cast, [on(600, "2027-03-31")])
    cast.ann.send(Server.offers.withdraw(cast.case_id, cast.debt_id, number))
    _ = cast.ann.send(cast.correcting(owed_by("Swift", 1_000)))

    tab = cast.bo.open_tab("/cases/{cast.case_id}/history")
    expect tab.texts(css(".history a")) == ["Swift", "Swift", "Swift", "Swift"]
    expect tab.texts(css(".history p"))[3] == "ann entered a debt of £1,000 from Kestrel."
    expect cast.ann.send(accepting(cast, number)) fails e
      and e.message == "This offer has been withdrawn."
  })
}
