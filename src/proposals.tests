import tasks
import test_tabs { css }
import server/scenarios { TestClient, becomes_true, kill, start, wait }
import ../share/support { by, on }
import ./acceptance { accepting }
import ./account { joined, signed_in }
import ./cases { open_case }
import ./committee { appointing, resign_from, seat_of, seated, take_first_seat }
import ./helpers { Cast, set_up_case }
import ./instructions { instruct }
import ./main { play }
import ./offers { offer }
import ./people { set_disabled_for }

pub fn open_proposals(cast: Cast) -> List<OpenProposal> {
  cast.ann.send(Server.proposals.list(cast.case_id, none))
}

// The call that `member` would send from a page that's up to date.
pub fn answering(
  member: TestClient,
  case_id: Str,
  number: Int,
  given: Answer,
) -> calls.ExportCall<()> {
  listed = member.send(Server.proposals.list(case_id, none))
  seen = listed.first_where(it => it.number == number)?.yours?.answer
  Server.proposals.answer(case_id, number, Seen.of(seen), given)
}

// Makes a proposal by `call`, has `members` agree to it, and returns the call that carries it out.
// They're all three unless they're given.
pub fn agreed(
  cast: Cast,
  call: calls.ExportCall<()>,
  members: List<TestClient>? = none,
) -> calls.ExportCall<()> {
  cast.ann.send(call)
  number = open_proposals(cast).last()?.number else panic("nothing was proposed")
  for member in members else [copy cast.bo, copy cast.cy, copy cast.di] {
    member.send(answering(member, cast.case_id, number, :agrees))
  }

  Server.proposals.carry_out(cast.case_id, number)
}

pub fn put_through(cast: Cast, call: calls.ExportCall<()>, members: List<TestClient>? = none) {
  cast.ann.send(agreed(cast, call, members))
}

pub fn removing(
  cast: Cast,
  creditor: Str,
  reason: rows.Reason = "Sold its claim",
) -> calls.ExportCall<()> {
  Server.committee.remove(cast.case_id, seat_of(cast.ann, cast.case_id, creditor), reason)
}

pub fn say(cast: Cast, member: TestClient, number: Int, given: Answer) {
  member.send(answering(member, cast.case_id, number, given))
}

fn carry_out_now(cast: Cast, number: Int) {
  cast.ann.send(Server.proposals.carry_out(cast.case_id, number))
}

fn expect_short(cast: Cast, number: Int, count: Str) {
  expect carry_out_now(cast, number) fails e
    and e.message == "This proposal doesn't have a majority. It has {count}."
}

fn expect_ended(cast: Cast, number: Int) {
  expect open_proposals(cast).all(it => it.number != number)
  expect carry_out_now(cast, number) fails e and e.message == "This proposal has ended."
  expect say(cast, cast.bo, number, :objects) fails e and e.message == "This proposal has ended."
}

fn creditors(cast: Cast) -> List<Text> { cast.file().committee.map(it => it.creditor) }

const eight_hundred = by(800, "2027-04-01")

test "a removal needs more than half of the seated members, including the one who faces it"
    with scenarios {
  play(() => {
    cast = set_up_case()
    instruct(cast, cast.di, [eight_hundred])
    earlier = cast.events().size
    proposal: Proposal =
      :remove(seat_of(cast.ann, cast.case_id, "Haulage"), "Haulage", "Sold its claim")
    cast.ann.send(removing(cast, "Haulage"))
    expect cast.di.send(Server.proposals.list(cast.case_id, none))[0].proposal == proposal
    say(cast, cast.bo, 1, :agrees)
    say(cast, cast.di, 1, :objects)
    expect_short(cast, 1, "1 of 3, and needs 2")
    expect cast.file().committee[2].terms == [eight_hundred]

    say(cast, cast.cy, 1, :agrees)
    say(cast, cast.cy, 1, :agrees)  // This changes nothing, so it has no entry.
    expect creditors(cast).size == 3
    carry_out_now(cast, 1)
    expect creditors(cast) == ["Bank", "Dyers"]
    expect cast.events().reversed()[earlier..] == [
      :proposed(1, proposal),
      :answered(1, "Bank", :agrees),
      :answered(1, "Haulage", :objects),
      :answered(1, "Dyers", :agrees),
      :removed("Haulage", "Sold its claim"),
    ]

    cast.ann.send(removing(cast, "Dyers"))
    say(cast, cast.bo, 2, :agrees)
    expect_short(cast, 2, "1 of 2, and needs 2")
  })
}

test "an appointment waits for the committee, and a seat only counts once it's taken"
    with scenarios {
  play(() => {
    (cast, ed) = (set_up_case(), joined("ed"))
    cast.ann.send(appointing(cast.case_id, "Mills", "ed"))
    expect ed.send(Server.committee.invitations()).is_empty() and creditors(cast).size == 3
    agreeing = answering(cast.bo, cast.case_id, 1, :agrees)
    expect cast.ann.send(agreeing) fails e and e.kind is :forbidden
    for outsider in [copy ed, signed_in("admin")] {
      expect outsider.send(agreeing) fails e and e.kind is :not_found
    }

    say(cast, cast.bo, 1, :agrees)
    say(cast, cast.cy, 1, :agrees)
    say(cast, cast.cy, 1, :objects)
    expect_short(cast, 1, "1 of 3, and needs 2")
    say(cast, cast.di, 1, :agrees)
    carry_out_now(cast, 1)

    expect cast.ann.send(accepting(cast, offer(cast, [on(1, "2027-04-01")]))) fails e
      and e.message.contains("0 of 4, and needs 3")
    cast.ann.send(removing(cast, "Bank"))
    expect_short(cast, 2, "0 of 3, and needs 2")
    take_first_seat(ed)
    expect_short(cast, 2, "0 of 4, and needs 3")
  })
}

test "the accountant acts alone until the first seat is taken" with scenarios {
  play(() => {
    (ann, bo) = (joined("ann"), joined("bo"))
    case_id = open_case(ann, "Harlow Mills")
    for (creditor, name) in [("Bank", "bo"), ("Dyers", "cy"), ("Haulage", "di")] {
      ann.send(appointing(case_id, rows.Name(creditor), name))
    }

    ann.send(Server.committee.remove(case_id, seat_of(ann, case_id, "Haulage"), "A mistake"))
    late = Server.committee.remove(case_id, seat_of(ann, case_id, "Bank"), "No reply")
    take_first_seat(bo)
    ann.send(late)
    ann.send(appointing(case_id, "Mills", "ed"))
    listing = Server.committee.members(case_id)
    expect ann.send(listing).map(it => it.creditor) == ["Bank", "Dyers"]

    carrying_out = Server.proposals.carry_out(case_id, 2)
    expect ann.send(carrying_out) fails e and e.message.contains("0 of 1, and needs 1")
    bo.send(answering(bo, case_id, 2, :agrees))
    ann.send(carrying_out)
    expect ann.send(listing).map(it => it.creditor) == ["Bank", "Dyers", "Mills"]
  })
}

test "a member who leaves takes their answer with them, and ends a proposal to remove them"
    with scenarios {
  play(() => {
    cast = set_up_case()
    _ = agreed(cast, appointing(cast.case_id, "Mills", "ed"), [copy cast.bo, copy cast.cy])
    cast.ann.send(removing(cast, "Dyers"))
    resign_from(cast.cy, cast.case_id, "Dyers")
    expect_short(cast, 1, "1 of 2, and needs 2")
    expect_ended(cast, 2)

    put_through(cast, appointing(cast.case_id, "Dyers", "cy"), [copy cast.bo, copy cast.di])
    take_first_seat(cast.cy)
    expect_short(cast, 1, "1 of 3, and needs 2")
    expect_ended(cast, 2)
  })
}

test "closing a debt is a proposal once it has had instructions, and a settlement ends that"
    with scenarios {
  play(() => {
    cast = set_up_case()
    osprey = cast.with_debt("Osprey", 5)
    cast.ann.send(osprey.closing())
    expect osprey.file().outcome == :closed("Paid in full")

    both: List<TestClient> = [copy cast.bo, copy cast.cy]
    for member in both { instruct(cast, member, [eight_hundred]) }
    _ = agreed(cast, cast.closing("Kestrel is not worth suing"), both)
    expect cast.file().outcome is :open
    if each(false, true) {
      carry_out_now(cast, 1)
      expect_ended(cast, 1)
      expect cast.file().outcome == :closed("Kestrel is not worth suing")
    } else {
      cast.ann.send(accepting(cast, offer(cast, [on(800, "2027-04-01")])))
      expect_ended(cast, 1)
      expect cast.file().outcome is :settled(_)
    }
  })
}

test "carrying out one proposal to close a debt ends another" with scenarios {
  play(() => {
    cast = set_up_case()
    instruct(cast, cast.bo, [])
    _ = agreed(cast, cast.closing("Paid"))
    put_through(cast, cast.closing("Gone"))
    expect cast.file().outcome == :closed("Gone") and open_proposals(cast).is_empty()
    expect_ended(cast, 1)
  })
}

test "a disabled member counts in favor of neither an offer nor a proposal" with scenarios {
  play(() => {
    cast = set_up_case()
    both: List<TestClient> = [copy cast.bo, copy cast.cy]
    for member in both { instruct(cast, member, [eight_hundred]) }
    stale = accepting(cast, offer(cast, [on(800, "2027-04-01")]))
    _ = agreed(cast, appointing(cast.case_id, "Mills", "ed"), both)
    set_disabled_for("cy")
    expect cast.ann.send(stale) fails e and e.message.contains("1 of 3, and needs 2")
    expect_short(cast, 1, "1 of 3, and needs 2")

    instruct(cast, cast.di, [eight_hundred])
    cast.ann.send(accepting(cast, 1))
    record = cast.file().outcome
    expect record is :settled(settlement)
      and settlement.committee == [
        state.held_by("bo", "Bank", [eight_hundred]),
        state.held_by("cy", "Dyers", [], :disabled),
        state.held_by("di", "Haulage", [eight_hundred]),
      ]
    expect cast.events().first() == some(rows.Event.accepted(1, 2, 3))

    set_disabled_for("cy", false)
    expect cast.file().outcome == record
    expect agreement.count_agreeing(open_proposals(cast)[0].votes) == 2
    carry_out_now(cast, 1)
  })
}

test "only the accountant withdraws or carries out a proposal, and only once" with scenarios {
  play(() => {
    cast = set_up_case()
    carrying_out = agreed(cast, appointing(cast.case_id, "Mills", "ed"))
    withdrawing = Server.proposals.withdraw(cast.case_id, 1)
    call = each(copy carrying_out, copy withdrawing)
    resign_from(cast.di, cast.case_id, "Haulage")
    expect cast.bo.send(call) fails e and e.kind is :forbidden
    expect cast.di.send(call) fails e and e.kind is :not_found

    cast.ann.send(call)
    kill()
    start([])
    expect_ended(cast, 1)
    expect cast.ann.send(withdrawing) fails e and e.message == "This proposal has ended."
    expect carry_out_now(cast, 2) fails e and e.kind is :not_found
  })
}

test "an appointment's own rules are checked when it's proposed, and when it's carried out"
    with scenarios {
  play(() => {
    cast = set_up_case()
    expect cast.ann.send(appointing(cast.case_id, "Mills", each("ann", "bo"))) fails e
      and e.field == "address"
    expect cast.ann.send(appointing(cast.case_id, "BANK", "ed")) fails e and e.field == "creditor"
    expect open_proposals(cast).is_empty()

    second = agreed(cast, appointing(cast.case_id, "Weavers", "ed"))
    put_through(cast, appointing(cast.case_id, "Mills", "ed"))
    expect cast.ann.send(second) fails e
      and e.message == "That person already has a seat, for Mills."
    expect open_proposals(cast).map(it => it.number) == [1]
  })
}

test "once everyone has left, the accountant acts alone again, and no proposal has a majority"
    with scenarios {
  play(() => {
    cast = set_up_case()
    _ = agreed(cast, appointing(cast.case_id, "Mills", "ed"))
    resign_from(cast.bo, cast.case_id, "Bank")
    resign_from(cast.cy, cast.case_id, "Dyers")
    resign_from(cast.di, cast.case_id, "Haulage")
    expect_short(cast, 1, "0 of 0, and needs 1")
    cast.ann.send(appointing(cast.case_id, "Weavers", "flo"))
    expect creditors(cast) == ["Weavers"]
  })
}

test "an answer that arrives late doesn't undo a newer one" with scenarios {
  play(() => {
    cast = set_up_case()
    cast.ann.send(removing(cast, "Haulage"))
    late = answering(cast.bo, cast.case_id, 1, :agrees)
    say(cast, cast.bo, 1, :objects)
    expect cast.bo.send(late) fails e and e.code == "changed_elsewhere"
    expect open_proposals(cast)[0].votes[0].answer is some(:objects)
  })
}

test "if a member objects, or the accountant presses twice, as a proposal is carried out, only one succeeds"
    with scenarios {
  play(() => {
    cast = set_up_case()
    carrying_out =
      agreed(cast, appointing(cast.case_id, "Mills", "ed"), [copy cast.bo, copy cast.cy])
    is_objection = each(false, true)
    objecting = answering(cast.cy, cast.case_id, 1, :objects)
    simulate(only: [], () => {
      statuses = tasks.map_index(2, i => if i == 1 and is_objection {
        cast.cy.post_call(objecting).status()
      } else {
        cast.ann.post_call(carrying_out).status()
      })

      expect statuses.sorted() == [200, 400]
      expect creditors(cast).size == if statuses[0] == 200 or not is_objection { 4 } else { 3 }
    })
  })
}

// ## Through the page

test "the accountant proposes a removal, the members answer, and she carries it out"
    with scenarios, test_tabs {
  play(() => {
    cast = set_up_case()
    put_through(cast, appointing(cast.case_id, "Mills", "ed"))
    office = cast.ann.open_tab("/cases/{cast.case_id}/committee")
    office.click("Remove Haulage")
    office.type("Reason", "Sold its claim")
    office.click("Propose the removal")
    expect office.count(css("dialog[open]")) == 0 and not office.is_visible("Agree")

    tab = cast.di.open_tab("/cases/{cast.case_id}/committee")
    expect tab.is_visible("Proposal 2: Remove Haulage") and tab.is_visible("“Sold its claim”")
    expect not tab.is_visible("Withdraw")
    tab.click("Agree to proposal 2")
    tab.click("Object to proposal 2")
    expect tab.texts(css("[aria-pressed=true]")) == ["Object"]
    say(cast, cast.bo, 2, :agrees)
    expect becomes_true(5s, () => office.is_visible("1 of 3 in favor. A majority is 2."))
    wait(2s)
    expect office.texts(css(".votes li")) == [
      "Bank Agrees",
      "Dyers No answer yet",
      "Haulage Objects",
      "Mills Hasn't taken their seat, so isn't counted",
    ]
    expect not office.is_visible("Carry out")

    say(cast, cast.cy, 2, :agrees)
    wait(5s)
    office.click("Carry out proposal 2")
    office.click("Carry it out")
    expect office.texts(css(".members strong")) == ["Bank", "Dyers", "Mills"]
    expect office.count(css(".proposal")) == 0
    office.click("History")
    expect office.texts(css(".history p"))[..6] == [
      "ann removed Haulage from the committee: “Sold its claim”",
      "cy for Dyers agreed to proposal 2.",
      "bo for Bank agreed to proposal 2.",
      "di for Haulage objected to proposal 2.",
      "di for Haulage agreed to proposal 2.",
      "ann made proposal 2, to remove Haulage from the committee: “Sold its claim”",
    ]
  })
}

test "the accountant proposes an appointment, loses a disabled member's agreement, and withdraws it"
    with scenarios, test_tabs {
  play(() => {
    cast = set_up_case()
    office = cast.ann.open_tab("/cases/{cast.case_id}/committee")
    office.type("Creditor", "Müller & Söhne (UK) Ltd.")
    office.type("Their representative's email", "ed@example.com")
    office.click("Propose the appointment")
    expect office.is_visible("Proposal 1: Appoint Müller & Söhne (UK) Ltd. (ed@example.com)")
    for member in [copy cast.bo, copy cast.cy] { say(cast, member, 1, :agrees) }
    wait(5s)
    office.click("Carry out proposal 1")
    set_disabled_for("cy")
    office.click("Carry it out")
    wait(5s)
    expect office.is_visible("1 of 3 in favor. A majority is 2.") and creditors(cast).size == 3
    expect office.texts(css(".votes li"))[1]
      == "Dyers Agreed, but that doesn't count while their account is disabled"

    office.click("Withdraw proposal 1")
    office.click("Withdraw the proposal")
    expect office.count(css(".proposal")) == 0
    office.click("History")
    expect office.texts(css(".history p"))[0] == "ann withdrew proposal 1."
    expect office.texts(css(".history p"))[3]
      == "ann made proposal 1, to appoint Müller & Söhne (UK) Ltd. (ed@example.com) to the committee."
  })
}

test "a proposal to close a debt is on that debt's screen, and on no other's"
    with scenarios, test_tabs {
  play(() => {
    cast = set_up_case()
    instruct(cast, cast.bo, [eight_hundred])
    cast.ann.send(removing(cast, "Haulage"))
    office = cast.open_debt_tab(cast.ann)
    office.click("More")
    office.click("Close without a settlement")
    office.type("Reason", "Not worth suing")
    office.click("Propose closing it")
    expect office.texts(css(".proposal h2"))
      == ["Proposal 2: Close the debt of £1,000 from Kestrel without a settlement"]
    expect cast.with_debt("Osprey", 5).open_debt_tab(cast.bo).count(css(".proposal")) == 0

    for member in [copy cast.bo, copy cast.cy] {
      tab = member.open_tab("/cases/{cast.case_id}/committee")
      tab.click("See the debt")
      expect tab.is_visible("Debt of £1,000")
      tab.click("Agree to proposal 2")
    }

    wait(5s)
    office.click("Carry out proposal 2")
    office.click("Carry it out")
    expect office.is_visible("Closed without a settlement: “Not worth suing”")
    office.click("History")
    expect office.is_visible(
      "ann made proposal 2, to close the debt without a settlement: “Not worth suing”"
    )
  })
}

test "a removal that's overtaken by the first seat being taken becomes a proposal"
    with scenarios, test_tabs {
  play(() => {
    (ann, bo) = (joined("ann"), joined("bo"))
    case_id = open_case(ann, "Harlow Mills")
    ann.send(appointing(case_id, "Bank", "bo"))
    office = ann.open_tab("/cases/{case_id}/committee")
    office.click("Remove Bank")
    office.type("Reason", "No reply")
    office.set_network(:late_request(2s))
    office.click("Remove from the committee")
    take_first_seat(bo)
    expect becomes_true(10s, () => office.is_visible("Proposal 1: Remove Bank"))
    expect office.texts(css(".members strong")) == ["Bank"]
  })
}

test "a member's list of cases shows the open proposals that they haven't answered"
    with scenarios, test_tabs {
  play(() => {
    cast = set_up_case()
    instruct(cast, cast.bo, [eight_hundred])
    for creditor in ["Bank", "Dyers", "Haulage"] { cast.ann.send(removing(cast, creditor)) }
    cast.ann.send(cast.closing())
    tab = cast.bo.open_tab("/")
    expect tab.texts(css(".case .badge")) == ["4 proposals await your answer"]
    expect cast.ann.open_tab("/").count(css(".case .badge")) == 0

    say(cast, cast.cy, 1, :agrees)
    cast.ann.send(Server.proposals.withdraw(cast.case_id, 2))
    resign_from(cast.di, cast.case_id, "Haulage")
    say(cast, cast.bo, 4, :objects)
    wait(5s)
    expect tab.texts(css(".case .badge")) == ["1 proposal awaits your answer"]
    tab.click("Harlow Mills")
    tab.click("1 proposal awaits your answer")
    tab.click("Object to proposal 1")
    tab.visit("/")
    expect tab.count(css(".case .badge")) == 0
  })
}
