import tasks
import test_tabs { BrowserTab, css }
import server/scenarios { Call, TestClient, becomes_true, move_clock, wait }
import ../share/coverage { up_to }
import ../share/support { Position, Term, by, day, on }
import ./acceptance { accepting }
import ./account { joined, signed_in }
import ./cases { open_case }
import ./committee { appointing, resign_from, take_first_seat }
import ./helpers { Cast, owed_by, set_up_case }
import ./instructions { go_back_to_lines, instruct, instructing, replacing_instructions }
import ./main { play }
import ./offers { offer }
import ./people { set_disabled_for }
import ./proposals { agreed, open_proposals, put_through }
import ./rows { Particulars }
import ./ledger

pub const banks_line = up_to(5_000, 70, 3)
const dyers_lines: Lines = [up_to(1_000, 60, 1), up_to(10_000, 90, 12)]

// The call that `member` would send from a page that's up to date.
pub fn giving_lines(cast: Cast, member: TestClient, lines: Lines) -> calls.ExportCall<Lines> {
  everyone = member.send(Server.general.list(cast.case_id))
  saved = everyone.first_where(it => it.is_you)?.lines else []
  Server.general.give(cast.case_id, Edit.of(saved, lines))
}

pub fn give_lines(cast: Cast, member: TestClient, lines: Lines) {
  _ = member.send(giving_lines(cast, member, lines))
}

fn lines_by_seat(reader: TestClient, case_id: Str) -> List<Lines> {
  reader.send(Server.general.list(case_id)).map(it => it.lines)
}

test "everyone on a case reads a member's lines, and only that member changes them" with scenarios {
  play(() => {
    (cast, invitee, admin) = (set_up_case(), joined("ed"), signed_in("admin"))
    give_lines(cast, cast.bo, [banks_line])
    for reader in [copy cast.ann, copy cast.di] {
      expect lines_by_seat(reader, cast.case_id) == [[banks_line], [], []]
    }

    put_through(cast, appointing(cast.case_id, "Weavers", "ed"))
    lowering = giving_lines(cast, cast.bo, [up_to(5_000, 1, 3)])
    expect cast.ann.send(lowering) fails e and e.kind is :forbidden
    expect cast.di.send(lowering) fails e and e.code == "changed_elsewhere"
    for outsider in [invitee, admin] {
      expect outsider.send(lowering) fails e and e.kind is :not_found
      expect lines_by_seat(outsider, cast.case_id) fails e and e.kind is :not_found
    }

    expect lines_by_seat(cast.ann, cast.case_id) == [[banks_line], [], [], []]
  })
}

test "each change to a member's lines is one entry in the history" with scenarios {
  play(() => {
    cast = set_up_case()
    raised: Lines = [up_to(5_000, 80, 3)]
    for lines in [Lines([]), [banks_line], [banks_line], copy raised, []] {
      give_lines(cast, cast.bo, lines)
    }

    entries = cast.di.send(Server.history.page(cast.case_id, none)).lines
    expect entries[..3].map(it => it.event)
      == [:gave_lines("Bank", []), :gave_lines("Bank", raised), :gave_lines("Bank", [banks_line])]
    expect entries[3].event is :entered_debt(_)
  })
}

test "of two saves of a member's lines from the same screen, exactly one is kept" with scenarios {
  play(() => {
    cast = set_up_case()
    choices: List<Lines> = [[banks_line], dyers_lines]
    both = choices.map(lines => giving_lines(cast, cast.bo, lines))
    simulate(only: [], () => {
      is_saved = tasks.map_index(2, i => cast.bo.post_call(both[i]).status() == 200)
      expect is_saved[0] != is_saved[1]
      expect lines_by_seat(cast.ann, cast.case_id)[0] == choices[if is_saved[0] { 0 } else { 1 }]
    })
  })
}

test "the server refuses a line that's out of range, and a ninth" with scenarios {
  play(() => {
    cast = set_up_case()
    call = cast.bo.new_call(giving_lines(cast, cast.bo, [banks_line]))
    valid = `{"limit":5000.00,"percent":70,"months":3}`
    misfits: List<Text> = [
      valid.replace("70", "0"),
      valid.replace("70", "101"),
      valid.replace("70", "70.5"),
      valid.replace(":3", ":0"),
      valid.replace(":3", ":61"),
      valid.replace("5000.00", "0"),
      List.filled(9, Text(valid)).join(","),
    ]
    for misfit in misfits {
      expect Call { ..call, body: call.body.replace(valid, misfit) }.send().status() == 400
    }

    give_lines(cast, cast.bo, List.filled(8, up_to(999_999_999_999.99, 100, 60)))
  })
}

// ## How they count

// It's March 1, and Kestrel, Osprey and Heron have waited. Bank and Dyers have their lines.
pub fn set_up_lines() -> (Cast, Cast, Cast) {
  move_clock(24h * -7)
  kestrel = set_up_case()
  (osprey, heron) = (kestrel.with_debt("Osprey", 1_000.01), kestrel.with_debt("Heron", 5_000.01))
  move_clock(24h * 7)
  give_lines(kestrel, kestrel.bo, [banks_line])
  give_lines(kestrel, kestrel.cy, dyers_lines)
  (kestrel, osprey, heron)
}

fn sums_by_seat(cast: Cast) -> List<List<Term>> { cast.file().committee.map(it => it.terms) }

// As in "2 of 3", for the debt's newest offer.
pub fn tally(cast: Cast) -> Text {
  file = cast.file()
  schedule = file.offers.last()?.schedule else panic("there's no offer")
  "{support.count_satisfied(schedule, file.committee)} of {file.committee.size}"
}

fn debtors_needing(member: TestClient, case_id: Str) -> List<Text> {
  book = member.send(Server.ledger.of_case(case_id))
  book.lines.filter(line => line.needs_you).map(line => line.debtor)
}

test "each line that covers a debt is one of its member's sums" with scenarios {
  play(() => {
    (kestrel, osprey, heron) = set_up_lines()
    expect sums_by_seat(kestrel)
      == [[by(700, "2027-06-01")], [by(600, "2027-04-01"), by(900, "2028-03-01")], []]
    expect sums_by_seat(osprey) == [[by(700.01, "2027-06-01")], [by(900.01, "2028-03-01")], []]
    expect sums_by_seat(heron) == [[], [by(4_500.01, "2028-03-01")], []]

    _ = offer(kestrel, [on(600, "2027-04-01"), on(100, "2027-06-01")])
    expect tally(kestrel) == "2 of 3"
    _ = offer(kestrel, [on(599.99, "2027-04-01"), on(100.01, "2027-06-01")])
    expect tally(kestrel) == "1 of 3"

    expect debtors_needing(kestrel.bo, kestrel.case_id) == ["Heron"]
    expect debtors_needing(kestrel.cy, kestrel.case_id).is_empty()
    expect debtors_needing(kestrel.di, kestrel.case_id) == ["Kestrel", "Osprey", "Heron"]
  })
}

test "a line does nothing in another case where its member sits" with scenarios {
  play(() => {
    (kestrel, _, _) = set_up_lines()
    case_id = open_case(kestrel.ann, "Another Company")
    kestrel.ann.send(appointing(case_id, "Bank", "bo"))
    take_first_seat(kestrel.bo)
    other = Cast { ..kestrel, case_id }.with_debt("Kestrel", 1_000)
    wait(24h * 7)
    expect sums_by_seat(other) == [[]] and lines_by_seat(other.bo, case_id) == [[]]
  })
}

test "the screens count a line's sums, and say where each came from" with scenarios, test_tabs {
  play(() => {
    (kestrel, _, _) = set_up_lines()
    give_lines(kestrel, kestrel.cy, dyers_lines.reversed())
    _ = offer(kestrel, [on(600, "2027-04-01"), on(100, "2027-06-01")])
    tab = kestrel.open_debt_tab(kestrel.di)
    expect tab.is_visible("2 of 3 satisfied. A majority is 2.")
    expect tab.texts(css(".terms p")) == [
      "£700 by Jun 1, 2027 Met From the line “For debts of up to £5,000, at least 70% within 3 months”",
      "£600 by Apr 1, 2027 Met From the line “For debts of up to £1,000, at least 60% within 1 month”",
      "£900 by Mar 1, 2028 £200 short From the line “For debts of up to £10,000, at least 90% within 12 months”",
      "No instructions yet",
    ]
    expect tab.texts(css(".authority li")) == ["£700 by Apr 1, 2027", "£900 by Jun 1, 2027"]
    expect tab.count(css(".plot .dot")) == 3 and tab.count(css(".plot .dot.met")) == 2

    tab.click("Debts")
    expect tab.texts(css("tbody td"))[..5]
      == ["Kestrel", "£1,000", "£700", "Needs yours 2 of 3", "Has a majority"]
  })
}

test "a line's deadline moves each day, and a settlement's record keeps that day's"
    with scenarios, test_tabs {
  play(() => {
    (kestrel, _, _) = set_up_lines()
    _ = offer(kestrel, [on(900, "2027-06-30")])
    wait(24h * 28)
    cast = Cast { ..kestrel, ann: signed_in("ann") }
    expect cast.file().today == day("2027-03-29") and tally(cast) == "1 of 3"
    expect cast.ann.send(accepting(cast, 1)) fails e and e.message.contains("1 of 3")
    wait(24h)
    expect tally(cast) == "2 of 3"
    wait(24h)
    later = Cast { ..cast, ann: signed_in("ann") }
    later.ann.send(accepting(later, 1))

    wait(24h * 30)
    bo = signed_in("bo")
    give_lines(later, bo, [up_to(5_000, 95, 3)])
    record = later.open_debt_tab(bo)
    expect record.is_visible("2 of 3 satisfied. A majority is 2.")
    expect record.texts(css(".terms p"))[0]
      == "£700 by Jun 30, 2027 Met From the line “For debts of up to £5,000, at least 70% within 3 months”"
  })
}

// ## What they protect

fn expect_fixed(cast: Cast) {
  Particulars { debtor, amount, .. } = cast.file().particulars
  for restated in [owed_by(debtor, 1), owed_by("Another", amount)] {
    expect cast.ann.send(cast.correcting(restated)) fails e and e.message.contains("can't change")
  }

  earlier = open_proposals(cast).size
  cast.ann.send(cast.closing())
  expect cast.file().is_fixed and cast.file().outcome is :open
  expect open_proposals(cast).size == earlier + 1
}

test "no line counts on a debt, or protects it, until its amount has stood for 7 days"
    with scenarios, test_tabs {
  play(() => {
    wren = set_up_lines().0.with_debt("Wren", 8_000)
    wait(24h * 4)
    _ = wren.ann.send(wren.correcting(owed_by("Wren", 800)))
    _ = offer(wren, [on(800, "2027-03-31")])
    wait(24h * 5)
    _ = wren.ann.send(wren.correcting(Particulars { ..owed_by("Wren", 800), background: "News" }))

    // It's 23:55 on March 11.
    wait(38h + 55m)
    expect tally(wren) == "0 of 3" and not wren.file().is_fixed
    if each(false, true) {
      wren.ann.send(wren.closing())
      expect wren.file().outcome is :closed(_)
      return
    }

    tab = wren.open_debt_tab(wren.ann)
    expect tab.screen().contains("General instructions can cover this debt from Mar 12, 2027")
    wait(6m)
    expect tab.is_visible("2 of 3 satisfied. A majority is 2.")
    expect not tab.screen().contains("can cover this debt")
    tab.click("More")
    tab.click("Close without a settlement")
    expect tab.is_visible(
      "A member's general instructions cover this debt, so more than half of the seated members have to agree first."
    )
    expect_fixed(wren)
  })
}

test "while a debt waits, its screens show just the lines that will count on it"
    with scenarios, test_tabs {
  play(() => {
    wren = set_up_lines().0.with_debt("Wren", 1_000.01)
    give_lines(wren, wren.di, [up_to(1_000, 50, 1)])
    tab = wren.open_debt_tab(wren.ann)
    if each(false, true) { tab.click("Enter an offer") }
    expect tab.texts(css(".terms p")) == [
      "For debts of up to £5,000, at least 70% within 3 months Not counting yet",
      "For debts of up to £10,000, at least 90% within 12 months Not counting yet",
      "No instructions yet",
    ]

    instruct(wren, wren.bo, [])
    set_disabled_for("cy")
    wait(5s)
    expect tab.texts(css(".terms p")) == [
      "States no sum",
      "Their account is disabled, so their sums don't count",
      "No instructions yet",
    ]
  })
}

test "a disabled member's lines only protect a debt, and a past member's do nothing"
    with scenarios {
  play(() => {
    (kestrel, _, heron) = set_up_lines()
    _ = offer(kestrel, [on(700, "2027-04-01")])
    set_disabled_for("cy")
    expect tally(kestrel) == "1 of 3"
    expect kestrel.ann.send(accepting(kestrel, 1)) fails e and e.message.contains("1 of 3")
    expect_fixed(heron)
    set_disabled_for("cy", false)
    expect tally(kestrel) == "2 of 3"

    cy = signed_in("cy")
    resign_from(cy, kestrel.case_id, "Dyers")
    expect tally(kestrel) == "1 of 2"
    _ = heron.ann.send(heron.correcting(owed_by("Heron", 6_000)))
    put_through(kestrel, appointing(kestrel.case_id, "Dyers", "cy"), [
      copy kestrel.bo,
      copy kestrel.di,
    ])
    take_first_seat(cy)
    expect lines_by_seat(cy, kestrel.case_id) == [[banks_line], [], []]
    expect tally(kestrel) == "1 of 3"
  })
}

test "an agreement to close a debt doesn't pass to another debtor or amount" with scenarios {
  play(() => {
    (kestrel, _, heron) = set_up_lines()
    kestrel.ann.send(kestrel.closing())
    carrying_out = agreed(heron, heron.closing())
    give_lines(heron, heron.cy, [])
    _ = heron.ann.send(heron.correcting(Particulars {
      ..owed_by("Heron", 5_000.01),
      background: "News",
    }))

    expect open_proposals(heron).map(it => it.number) == [1, 2]

    _ = heron.ann.send(heron.correcting(each(owed_by("Heron", 90_000), owed_by("Swift", 5_000.01))))
    instruct(heron, heron.bo, [by(5_000, "2027-04-01")])
    expect heron.ann.send(carrying_out) fails e and e.message == "This proposal has ended."
    expect open_proposals(heron).map(it => it.number) == [1]
    put_through(heron, heron.closing())
    expect heron.file().outcome is :closed(_)
  })
}

// ## A member's own instructions

test "a member's own instructions replace their lines, until they go back" with scenarios {
  play(() => {
    (kestrel, osprey, _) = set_up_lines()
    Cast { ann, bo, cy, .. } = copy kestrel
    _ = offer(kestrel, [on(700, "2027-04-01")])
    expect tally(kestrel) == "2 of 3"
    instruct(kestrel, bo, [by(950, "2027-03-10")])
    expect tally(kestrel) == "1 of 3"
    wait(24h * 10)
    expect tally(kestrel) == "1 of 3"
    go_back_to_lines(kestrel, bo)
    expect tally(kestrel) == "2 of 3"

    stale = accepting(kestrel, 1)
    instruct(kestrel, bo, [])
    for call in [stale, accepting(kestrel, 1)] {
      expect ann.send(call) fails e and e.message.contains("1 of 3, and needs 2")
    }

    expect sums_by_seat(osprey)[0] == [by(700.01, "2027-06-11")]
    go_back_to_lines(kestrel, bo)
    for member in [bo, cy] { give_lines(kestrel, member, []) }
    expect_fixed(kestrel)
    _ = ann.send(osprey.correcting(owed_by("Osprey", 5)))
  })
}

test "a debt stays excluded if that was done before the member had lines, or while it waited"
    with scenarios {
  play(() => {
    cast = set_up_case()
    if each(false, true) { instruct(cast, cast.bo, [by(600, "2027-04-01")]) }
    instruct(cast, cast.bo, [])
    give_lines(cast, cast.bo, [banks_line])
    wait(24h * 7)
    expect sums_by_seat(cast)[0].is_empty()
    expect_fixed(cast)
    go_back_to_lines(cast, cast.bo)
    expect sums_by_seat(cast)[0] == [by(700, "2027-06-08")]
  })
}

test "going back to lines that were never left changes nothing" with scenarios {
  play(() => {
    cast = set_up_case()
    go_back_to_lines(cast, cast.bo)
    expect not cast.file().is_fixed
  })
}

test "a save that arrives late doesn't undo an exclusion" with scenarios {
  play(() => {
    (kestrel, _, _) = set_up_lines()
    late = instructing(kestrel, kestrel.bo, [by(1, "2027-04-01")])
    instruct(kestrel, kestrel.bo, [])
    expect kestrel.bo.send(late) fails e and e.code == "changed_elsewhere"
    expect kestrel.ann.send(replacing_instructions(kestrel, kestrel.bo, none)) fails e
      and e.kind is :forbidden
    expect sums_by_seat(kestrel)[0].is_empty()
  })
}

test "an acceptance only rests on a line if it comes before the exclusion or the withdrawal"
    with scenarios {
  play(() => {
    (cast, _, _) = set_up_lines()
    accept = cast.ann.new_call(accepting(cast, offer(cast, [on(700, "2027-04-01")])))
    retract = if each(false, true) {
      cast.bo.new_call(instructing(cast, cast.bo, []))
    } else {
      cast.bo.new_call(giving_lines(cast, cast.bo, []))
    }

    simulate(only: [], () => {
      statuses = tasks.map_index(2, i => [copy accept, copy retract][i].send().status())
      newest = cast.events()[1]
      was_accepted_first = statuses[1] != 200 or newest is :accepted(_, _, _)
      expect (statuses[0] == 200) == was_accepted_first
      expect (cast.file().outcome is :settled(_)) == was_accepted_first
    })
  })
}

test "a member excludes a debt in one step, and goes back" with scenarios, test_tabs {
  play(() => {
    (kestrel, _, _) = set_up_lines()
    tab = kestrel.open_debt_tab(kestrel.bo)
    expect not kestrel.open_debt_tab(kestrel.ann).is_visible("Exclude from your lines")
    tab.click("Exclude from your lines")
    expect tab.texts(css(".terms p"))[0] == "States no sum"
    tab.click("Go back to your lines")
    tab.click("Go back")
    expect tab.texts(css(".terms p"))[0].starts_with("£700 by Jun 1, 2027")

    // The form warns that no offer will have their support, so this has to exclude it too.
    tab.click("Give your instructions")
    tab.click("Remove sum 1")
    tab.click("Save instructions")
    expect tab.texts(css(".terms p"))[0] == "States no sum"
    tab.click("History")
    expect tab.texts(css(".history p"))[..3] == [
      "bo for Bank excluded the debt from their general instructions.",
      "bo for Bank went back to their general instructions.",
      "bo for Bank excluded the debt from their general instructions.",
    ]
  })
}

// ## Their own screen

fn open_lines_tab(cast: Cast, person: TestClient) -> BrowserTab {
  tab = person.open_tab("/cases/{cast.case_id}")
  tab.click(css("nav a", text: "Instructions"))
  tab
}

test "a member types a line, sees what it would cover, and saves it" with scenarios, test_tabs {
  play(() => {
    (cast, _, _) = set_up_lines()
    (office, tab) = (open_lines_tab(cast, cast.ann), open_lines_tab(cast, cast.di))
    expect office.texts(css(".terms p")) == [
      "For debts of up to £5,000, at least 70% within 3 months",
      "For debts of up to £1,000, at least 60% within 1 month",
      "For debts of up to £10,000, at least 90% within 12 months",
      "No lines",
    ]
    expect not office.is_visible("Give your lines")

    tab.click("Give your lines")
    tab.type("Limit 1", "£5,000")
    expect tab.is_visible("This would cover 2 debts, of £2,000.01.")
    misfits = [
      ("£5,000", "0", "3"),
      ("£5,000", "101", "3"),
      ("£5,000", "70.5", "3"),
      ("£5,000", "70", "0"),
      ("£5,000", "70", "61"),
      ("$5,000", "70", "3"),
    ]
    for (limit, percent, months) in misfits {
      tab.type("Limit 1", limit)
      tab.type("Percentage 1", percent)
      tab.type("Months 1", months)
      tab.click("Save lines")
      expect tab.count(css(".field-error")) == 1
        and lines_by_seat(cast.ann, cast.case_id)[2].is_empty()
    }

    tab.type("Limit 1", "£5,000")
    tab.click("Save lines")
    expect lines_by_seat(cast.ann, cast.case_id)[2] == [banks_line]
    expect becomes_true(5s, () => not office.is_visible("No lines"))

    tab.click("Change your lines")
    expect tab.value("Limit 1") == "5,000"
    for _ in 2..=8 { tab.click("Add a line") }
    expect not tab.is_visible("Add a line")
  })
}

test "the form only counts open debts that have waited, and that the member hasn't instructed"
    with scenarios, test_tabs {
  play(() => {
    (kestrel, osprey, heron) = set_up_lines()
    _ = kestrel.with_debt("Wren", 800)
    instruct(kestrel, kestrel.cy, [])
    instruct(heron, heron.bo, [])
    instruct(heron, heron.cy, [])
    go_back_to_lines(heron, heron.cy)
    put_through(osprey, osprey.closing())

    tab = open_lines_tab(kestrel, kestrel.cy)
    tab.click("Change your lines")
    later = "Within 7 days it would also cover 1 debt, of £800."
    expect tab.is_visible("This would cover 1 debt, of £5,000.01. {later}")
    tab.type("Limit 2", "5,000.01")
    expect tab.is_visible("This would cover 1 debt, of £5,000.01. {later}")
    tab.click("Remove line 2")
    expect tab.is_visible("This would cover no debt today. {later}")
  })
}

test "a member changes a line and then withdraws it, which the history shows"
    with scenarios, test_tabs {
  play(() => {
    (cast, _, _) = set_up_lines()
    tab = open_lines_tab(cast, cast.bo)
    tab.click("Change your lines")
    tab.type("Percentage 1", "80")
    tab.click("Save lines")
    tab.click("Change your lines")
    tab.click("Remove line 1")
    tab.click("Save lines")
    set_disabled_for("cy")
    expect becomes_true(5s, () => tab.count(css(".terms .expired")) == 2)
    expect tab.texts(css(".terms .muted"))
      == ["No lines", "Their account is disabled, so these don't count in favor", "No lines"]

    tab.click("History")
    expect tab.texts(css(".history p"))[..3] == [
      "bo for Bank withdrew their general instructions.",
      "bo for Bank gave these general instructions:",
      "cy for Dyers gave these general instructions:",
    ]
    expect tab.texts(css(".history blockquote"))[..3] == [
      "For debts of up to £5,000, at least 80% within 3 months",
      "For debts of up to £1,000, at least 60% within 1 month",
      "For debts of up to £10,000, at least 90% within 12 months",
    ]
  })
}

test "a case with no committee has no lines to show" with scenarios, test_tabs {
  play(() => {
    ann = joined("ann")
    tab = ann.open_tab("/cases/{open_case(ann, "Harlow Mills")}/instructions")
    expect tab.is_visible("Nobody has been appointed")
  })
}
