import tasks
import test_tabs { css }
import server/scenarios { becomes_true, kill, start, wait }
import ../share/support { by, on }
import ./account { joined, signed_in }
import ./committee { appointing, resign_from, seat_of, take_first_seat }
import ./helpers { Cast, set_up_case }
import ./instructions { instruct, instructing }
import ./main { play }
import ./offers { offer, offering }
import ./people { set_disabled_for }
import ./proposals { put_through, removing }
import ./state { held_by }

// The call that the accountant would send from a page that's up to date.
pub fn accepting(cast: Cast, number: Int) -> calls.ExportCall<()> {
  file = cast.file()
  supporters =
    file.offers.get(number - 1).map(it => support.supporters(it.schedule, file.committee))
  Server.acceptance.accept(cast.case_id, cast.debt_id, number, supporters else [])
}

// Offer 1 satisfies Bank and Dyers, and not Haulage.
pub fn set_up_majority(time_zone: Str = "Europe/London") -> Cast {
  cast = set_up_case(time_zone)
  instruct(cast, cast.bo, [by(600, "2027-04-01"), by(900, "2028-03-01")])
  instruct(cast, cast.cy, [by(750, "2027-09-01")])
  instruct(cast, cast.di, [by(800, "2027-06-01")])
  _ = offer(cast, [on(600, "2027-03-02"), on(200, "2027-09-01")])
  cast
}

pub fn settlement_of(cast: Cast) -> Settlement? {
  if cast.file().outcome is :settled(settlement) { settlement } else { none }
}

test "only the accountant accepts, and the record outlasts the committee" with scenarios {
  play(() => {
    cast = set_up_majority()
    committee: List<Position> = [
      held_by("bo", "Bank", [by(600, "2027-04-01"), by(900, "2028-03-01")]),
      held_by("cy", "Dyers", [by(750, "2027-09-01")]),
      held_by("di", "Haulage", [by(800, "2027-06-01")]),
    ]
    expect cast.file().committee == committee
    expect cast.bo.send(accepting(cast, 1)) fails e and e.kind is :forbidden
    cast.ann.send(accepting(cast, 1))
    resign_from(cast.bo, cast.case_id, "Bank")
    kill()
    start([])
    expect settlement_of(cast)?.committee == committee
    expect settlement_of(cast)?.schedule == cast.file().offers[0].schedule
  })
}

test "nothing about a settled debt can change" with scenarios {
  play(() => {
    cast = set_up_majority()
    better = offer(cast, [on(1_000, "2027-03-02")])
    cast.ann.send(accepting(cast, 1))
    refusal = "This debt has been settled, so nothing about it can change."
    withdrawing = Server.offers.withdraw(cast.case_id, cast.debt_id, 1)
    for call in [accepting(cast, better), cast.closing(), withdrawing] {
      expect cast.ann.send(call) fails e and e.message == refusal
    }

    expect cast.ann.send(offering(cast, [on(1, "2027-04-01")])) fails e and e.message == refusal
    expect instruct(cast, cast.bo, []) fails e and e.message == refusal
  })
}

test "an offer that had a majority on an old screen is refused once it has lost it" with scenarios {
  play(() => {
    cast = set_up_majority()
    stale = accepting(cast, 1)
    instruct(cast, cast.cy, [by(800.01, "2027-09-01")])
    expect cast.ann.send(stale) fails e
      and e.message == "This offer doesn't have a majority. It satisfies 1 of 3, and needs 2."
  })
}

test "the accountant looks again if the majority is no longer the one they saw" with scenarios {
  play(() => {
    cast = set_up_majority()
    stale = accepting(cast, 1)
    instruct(cast, cast.cy, [])
    instruct(cast, cast.di, [by(600, "2027-06-01")])
    expect cast.ann.send(stale) fails e and e.message.contains("have just changed")
    cast.ann.send(accepting(cast, 1))
  })
}

test "a member who is outvoted can't stop an acceptance by changing their sum" with scenarios {
  play(() => {
    cast = set_up_majority()
    (pressed, raised) = (accepting(cast, 1), by(801, "2027-06-01"))
    instruct(cast, cast.di, [raised])
    cast.ann.send(pressed)
    expect settlement_of(cast)?.committee[2].terms == [raised]
  })
}

test "naming more supporters than an offer has doesn't give it a majority" with scenarios {
  play(() => {
    cast = set_up_majority()
    instruct(cast, cast.cy, [])
    named: List<Text> = ["Bank", "Bank", "Dyers", "Haulage"]
    expect cast.ann.send(Server.acceptance.accept(cast.case_id, cast.debt_id, 1, named)) fails e
      and e.message.contains("1 of 3, and needs 2")
  })
}

test "a seat that hasn't been taken counts in the whole, and one that's gone doesn't"
    with scenarios {
  play(() => {
    cast = set_up_majority()
    put_through(cast, appointing(cast.case_id, "Weavers", "ed"))
    expect cast.ann.send(accepting(cast, 1)) fails e and e.message.contains("2 of 4, and needs 3")
    put_through(cast, removing(cast, "Bank"))
    expect cast.ann.send(accepting(cast, 1)) fails e and e.message.contains("1 of 3, and needs 2")
  })
}

test "a removed member can't take their seat again, or accept an offer" with scenarios {
  play(() => {
    cast = set_up_majority()
    seat_id = seat_of(cast.ann, cast.case_id, "Haulage")
    put_through(cast, removing(cast, "Haulage"))
    for call in [Server.committee.take_seat(cast.case_id, seat_id), accepting(cast, 1)] {
      expect cast.di.send(call) fails e and e.kind is :not_found
    }
  })
}

test "a disabled member's sums don't count until they're enabled, but their seat does"
    with scenarios {
  play(() => {
    cast = set_up_majority()
    stale = accepting(cast, 1)
    set_disabled_for("cy")
    for call in [copy stale, accepting(cast, 1)] {
      expect cast.ann.send(call) fails e
        and e.message == "This offer doesn't have a majority. It satisfies 1 of 3, and needs 2."
    }

    set_disabled_for("cy", false)
    cast.ann.send(stale)
  })
}

test "the accountant can't replace the committee alone, and then settle for £1" with scenarios {
  play(() => {
    (cast, twin) = (set_up_majority(), joined("twin"))
    Cast { ann, case_id, .. } = copy cast
    committee = cast.file().committee
    for position in committee {
      ann.send(Server.committee.remove(case_id, seat_of(ann, case_id, position.creditor), "Gone"))
    }

    ann.send(appointing(case_id, "Bank.", "twin"))
    expect cast.file().committee == committee
    expect twin.send(Server.committee.invitations()).is_empty()
    expect ann.send(accepting(cast, offer(cast, [on(1, "2027-03-02")]))) fails e
      and e.message.contains("0 of 3, and needs 2")
  })
}

test "the accountant can't write off alone a debt that has had instructions" with scenarios {
  play(() => {
    cast = set_up_case()
    instruct(cast, cast.bo, [by(900, "2027-04-01")])
    match each(0..3) {
      0 => {}
      1 => instruct(cast, cast.bo, [])
      else => resign_from(cast.bo, cast.case_id, "Bank")
    }

    cast.ann.send(cast.closing())
    expect cast.file().outcome is :open
  })
}

test "a withdrawn offer isn't accepted" with scenarios {
  play(() => {
    cast = set_up_majority()
    cast.ann.send(Server.offers.withdraw(cast.case_id, cast.debt_id, 1))
    expect cast.ann.send(accepting(cast, 1)) fails e
      and e.message == "This offer has been withdrawn."
    expect cast.ann.send(accepting(cast, 2)) fails e and e.kind is :not_found
  })
}

test "an offer can be accepted until midnight on its first date, in the case's zone"
    with scenarios {
  play(() => {
    // It's 18:00 on March 1 in Tokyo, so March 2 ends in 30 hours.
    cast = set_up_majority("Asia/Tokyo")
    is_late = each(false, true)
    wait(if is_late { 30h } else { 29h })
    if is_late {
      expect cast.ann.send(accepting(cast, 1)) fails e and e.message.contains("dates has passed")
    } else {
      cast.ann.send(accepting(cast, 1))
    }
  })
}

test "if a member withdraws their support during an acceptance, only one succeeds" with scenarios {
  play(() => {
    cast = set_up_majority()
    (accept, retract) = (accepting(cast, 1), instructing(cast, cast.cy, []))
    simulate(only: [], () => {
      replies = tasks.map_index(2, i => if i == 0 {
        cast.ann.post_call(accept)
      } else {
        cast.cy.post_call(retract)
      })

      expect replies.map(it => it.status()).sorted() == [200, 400]
      expect (settlement_of(cast) is not none) == (replies[0].status() == 200)
    })
  })
}

test "of two offers that are accepted at once, exactly one settles the debt" with scenarios {
  play(() => {
    cast = set_up_majority()
    both = [accepting(cast, 1), accepting(cast, offer(cast, [on(1_000, "2027-03-02")]))]
    simulate(only: [], () => {
      statuses = tasks.map_index(2, i => cast.ann.post_call(both[i]).status())
      expect statuses.sorted() == [200, 400]
      expect settlement_of(cast)?.offer_number == if statuses[0] == 200 { 1 } else { 2 }
    })
  })
}

test "an acceptance is saved once, even if the server crashes or its disk fails" with scenarios {
  set_time_limit(2m)
  play(() => {
    cast = set_up_majority()
    (same_call, accept) = (cast.ann.with_header("idempotency-key", "k1"), accepting(cast, 1))
    _ = simulate(() => same_call.post_call(accept))
    same_call.send(accept)
    expect cast.events().count(event => event == :accepted(1, 2, 3)) == 1
  })
}

// ## Through the page

test "the page shows whom an offer satisfies, and by how much it misses" with scenarios, test_tabs {
  play(() => {
    cast = set_up_majority()
    tab = cast.open_debt_tab(cast.di)
    expect tab.is_visible("Has a majority") and tab.is_visible("2 of 3 satisfied. A majority is 2.")
    expect tab.count(css(".pips i")) == 3 and tab.count(css(".pips .filled")) == 2
    expect tab.count(css(".pips .last-needed:nth-child(2)")) == 1
    expect tab.texts(css(".who strong")) == ["Bank", "Dyers", "Haulage (you)"]
    expect tab.texts(css(".mark")) == ["Satisfied", "Satisfied", "Not satisfied"]
    expect tab.texts(css(".terms small")) == ["Met", "£100 short", "Met", "£200 short"]
    expect tab.texts(css(".installments td"))
      == ["Mar 2, 2027", "£600", "£600", "Sep 1, 2027", "£200", "£800"]
    expect tab.texts(css(".authority li"))
      == ["£750 by Apr 1, 2027", "£800 by Jun 1, 2027", "£900 by Sep 1, 2027"]
    expect tab.is_visible("80% of the debt · entered Mar 1, 2027")
    expect not tab.is_visible("Record acceptance") and not tab.is_visible("Withdraw")
  })
}

test "open screens stop counting a member who is disabled, and say why" with scenarios, test_tabs {
  play(() => {
    cast = set_up_majority()
    instruct(cast, cast.di, [])
    tab = cast.open_debt_tab(cast.ann)
    expect tab.texts(css(".authority li")) == ["£750 by Apr 1, 2027", "£900 by Sep 1, 2027"]
    set_disabled_for("cy")
    expect becomes_true(5s, () => tab.is_visible("1 of 3 satisfied. A majority is 2."))
    expect tab.texts(css(".mark")) == ["Satisfied", "Not satisfied", "Not satisfied"]
    expect tab.texts(css(".terms .expired")) == ["£750 by Sep 1, 2027"]
    expect tab.is_visible("Their account is disabled, so their sums don't count")
    expect tab.count(css(".authority li")) == 0 and tab.count(css(".plot .dot")) == 2

    why = "The account for Dyers is disabled. Its seat still counts toward the whole committee, but not in favor of anything."
    tab.click("Debts")
    expect tab.texts(css("tbody td"))[3..] == ["1 of 3", "No majority"] and tab.is_visible(why)
    tab.click("Committee")
    expect tab.texts(css(".members .badge")) == ["Account disabled"]
    set_disabled_for("cy", false)
    expect becomes_true(5s, () => not tab.is_visible(why))
  })
}

test "the chart draws the offer's running total, and marks the sums that it meets"
    with scenarios, test_tabs {
  play(() => {
    cast = set_up_majority()
    tab = cast.open_debt_tab(cast.ann)
    expect tab.count(css(".plot .dot")) == 4 and tab.count(css(".plot .dot.met")) == 2
    expect tab.texts(css(".level span")) == ["£0", "£200", "£400", "£600", "£800", "£1K"]

    // The frame is 384 days wide, and September 1 is 184 days in.
    expect tab.attribute(css(".plot polyline"), "points")
      == "0.00,100.00 0.26,100.00 0.26,40.00 47.92,40.00 47.92,20.00 100.00,20.00"
    expect tab.attribute(css(".owed"), "style") == "bottom: 100%;"
    dyers = css(`.dot.met[aria-label="Dyers: £750 by Sep 1, 2027"]`)
    expect tab.attribute(dyers, "style") == "left: 47.92%; bottom: 75%;"
  })
}

test "the accountant chooses between offers, and accepts one" with scenarios, test_tabs {
  play(() => {
    cast = set_up_majority()
    _ = offer(cast, [on(900, "2028-03-01")])
    tab = cast.open_debt_tab(cast.ann)
    expect tab.is_visible("No majority") and not tab.is_visible("Record acceptance")
    expect tab.texts(css(".offer-tab.carried")) == ["Offer 1 · £800"]
    tab.click("Offer 1 · £800")
    tab.click("Record acceptance")
    question = "Kestrel will pay £800 in 2 installments, by Sep 1, 2027. In favor: Bank, Dyers."
    expect tab.has_text(css("dialog"), question)
    tab.click("Accept the offer")
    expect tab.is_visible("Settled for £800 in 2 installments, by Sep 1, 2027")

    // The record reads the same after a deadline has passed and a member has left.
    resign_from(cast.bo, cast.case_id, "Bank")
    tab.close()
    wait(24h * 40)
    record = cast.open_debt_tab(signed_in("cy"))
    expect record.is_visible("2 of 3 satisfied. A majority is 2.")
    expect record.is_visible("Offer 1: £800") and not record.is_visible("Change your instructions")
    expect record.texts(css(".who strong")) == ["Bank", "Dyers", "Haulage"]
    expect record.texts(css(".terms small")) == ["Met", "£100 short", "Met", "£200 short"]
    expect record.has_text(css(".verdict"), "Accepted by ann on Mar 1, 2027, 9:00")
    record.click("History")
    expect record.texts(css(".history p"))[..3] == [
      "bo resigned the seat of Bank.",
      "ann accepted offer 1, which satisfied 2 of 3.",
      "ann entered offer 2, of £900.",
    ]
  })
}

test "a settlement's record says who held each seat, and stays as it was"
    with scenarios, test_tabs {
  play(() => {
    cast = set_up_majority()
    for (creditor, name) in [("Weavers", "ed"), ("Mills", "flo")] {
      put_through(cast, appointing(cast.case_id, rows.Name(creditor), name))
    }

    ed = joined("ed")
    take_first_seat(ed)
    for member in [ed, copy cast.di] { instruct(cast, member, [by(800, "2027-09-01")]) }
    set_disabled_for("cy")
    cast.ann.send(accepting(cast, 1))

    set_disabled_for("cy", false)
    take_first_seat(joined("flo"))
    record = cast.open_debt_tab(cast.bo)
    expect record.is_visible("3 of 5 satisfied. A majority is 3.")
    expect record.texts(css(".who small"))
      == ["bo", "cy", "di", "ed", "flo"].map(name => Text("{name}@example.com"))
    expect record.texts(css(".terms .muted"))
      == ["Their account was disabled, so their sums didn't count", "Hadn't taken their seat"]
  })
}

// A browser can be older than the server's list of time zones. None knows the one called Factory.
test "a settlement's record is as of its own day, even in a zone that the browser doesn't know"
    with scenarios, test_tabs {
  play(() => {
    // It's still February 28 in Honolulu, so Haulage's sum is in its last day.
    (zone, today) = each(("Factory", "2027-03-01"), ("Pacific/Honolulu", "2027-02-28"))
    cast = set_up_majority(zone)
    instruct(cast, cast.di, [by(1, today)])
    cast.ann.send(accepting(cast, 1))
    wait(24h * 40)
    record = cast.open_debt_tab(signed_in("cy"))
    expect record.texts(css(".terms small")) == ["Met", "£100 short", "Met", "£1 short"]
  })
}

test "a change of mind that overtakes the accountant's click is explained"
    with scenarios, test_tabs {
  play(() => {
    cast = set_up_majority()
    tab = cast.open_debt_tab(cast.ann)
    tab.click("Record acceptance")
    tab.set_network(:late_request(2s))
    tab.click("Accept the offer")
    instruct(cast, cast.cy, [])
    refusal = "This offer doesn't have a majority. It satisfies 1 of 3, and needs 2."
    expect becomes_true(10s, () => tab.is_visible("No majority") and tab.is_visible(refusal))
    expect settlement_of(cast) is none
  })
}

test "the accountant is asked again if the supporters that were named are no longer enough"
    with scenarios, test_tabs {
  play(() => {
    cast = set_up_majority()
    tab = cast.open_debt_tab(cast.ann)
    tab.click("Record acceptance")
    instruct(cast, cast.di, [by(600, "2027-06-01")])
    instruct(cast, cast.cy, [])
    wait(5s)
    tab.click("Accept the offer")
    expect tab.screen().contains("have just changed") and settlement_of(cast) is none
    tab.click("Record acceptance")
    expect tab.has_text(css("dialog"), "In favor: Bank, Haulage.")
  })
}

test "a member who keeps changing sides doesn't hold up the accountant's page"
    with scenarios, test_tabs {
  play(() => {
    cast = set_up_majority()
    tab = cast.open_debt_tab(cast.ann)
    instruct(cast, cast.di, [by(600, "2027-06-01")])
    wait(5s)
    tab.click("Record acceptance")
    instruct(cast, cast.di, [])
    wait(5s)
    tab.click("Accept the offer")
    expect tab.is_visible("Settled for £800 in 2 installments, by Sep 1, 2027")
    expect tab.is_visible("2 of 3 satisfied. A majority is 2.")
  })
}

test "an open page notices when an offer lapses and a sum expires" with scenarios, test_tabs {
  play(() => {
    cast = set_up_majority()
    instruct(cast, cast.di, [by(600, "2027-03-02")])
    wait(38h + 55m)
    tab = cast.open_debt_tab(cast.ann)
    expect tab.is_visible("3 of 3 satisfied. A majority is 2.")
    wait(6m)
    expect tab.is_visible("Lapsed") and not tab.is_visible("Record acceptance")
    expect tab.count(css(".mark")) == 0 and tab.texts(css(".terms small")) == ["Expired"]
    tab.click("Withdraw")
    tab.click("Withdraw the offer")
    expect tab.is_visible("Withdrawn")
  })
}
