import test_tabs { css }
import server/scenarios { TestClient, becomes_true, wait }
import ../share/support { Terms, by }
import ./account { signed_in }
import ./committee { appointing, seat_of, take_first_seat }
import ./helpers { Cast, owed_by, set_up_case }
import ./main { play }
import ./files
import ./proposals { put_through, removing }
import ./rows { Particulars }

// The call that `member` would send from a page that's up to date.
pub fn instructing(
  cast: Cast,
  member: TestClient,
  terms: Terms,
  comment: rows.Note = "",
) -> calls.ExportCall<Instructions?> {
  replacing_instructions(cast, member, Instructions { terms, comment })
}

pub fn replacing_instructions(
  cast: Cast,
  member: TestClient,
  given: Instructions?,
) -> calls.ExportCall<Instructions?> {
  file = member.send(Server.files.one(cast.case_id, cast.debt_id))
  change = Edit.of(file.members.first_where(it => it.is_you)?.instructions, given)
  Server.instructions.give(cast.case_id, cast.debt_id, Seen.of(file.particulars.owing()), change)
}

pub fn instruct(cast: Cast, member: TestClient, terms: Terms) {
  _ = member.send(instructing(cast, member, terms))
}

pub fn go_back_to_lines(cast: Cast, member: TestClient) {
  _ = member.send(replacing_instructions(cast, member, none))
}

fn terms_by_seat(cast: Cast) -> List<List<Term>> {
  cast.file().members.map(it => it.instructions?.terms else [])
}

const april = by(600, "2027-04-01")
const next_year = by(900, "2028-03-01")

test "a member's instructions are for their own seat, and one debt" with scenarios {
  play(() => {
    cast = set_up_case()
    other = cast.with_debt("Osprey", 500)
    same_call = instructing(cast, cast.cy, [april, next_year])
    _ = cast.cy.send(same_call)
    expect terms_by_seat(cast) == [[], [april, next_year], []]
    expect terms_by_seat(other) == [[], [], []]

    expect cast.ann.send(same_call) fails e
      and e.message == "Only a member of the committee can do that."
    expect signed_in("admin").send(same_call) fails e and e.kind is :not_found
    instruct(cast, cast.bo, [april])
    instruct(cast, cast.cy, [])
    expect terms_by_seat(cast) == [[april], [], []]
  })
}

test "a save that arrives late doesn't undo a newer one" with scenarios {
  play(() => {
    cast = set_up_case()
    late = instructing(cast, cast.bo, [april])
    instruct(cast, cast.bo, [next_year])
    expect cast.bo.send(late) fails e and e.code == "changed_elsewhere"
    expect terms_by_seat(cast)[0] == [next_year]
  })
}

test "a new deadline can't have passed in the case's time zone" with scenarios {
  play(() => {
    // Scenes start on March 1 at 09:00 UTC, when it's still February in Honolulu.
    cast = set_up_case("Pacific/Honolulu")
    today = by(600, "2027-02-28")
    instruct(cast, cast.bo, [today])
    wait(1h)
    expect instruct(cast, cast.cy, [april, today]) fails e and e.field == "terms[1].deadline"
    instruct(cast, cast.bo, [today, april])
  })
}

test "instructions can't end up on a different debtor or amount" with scenarios {
  play(() => {
    cast = set_up_case()
    late = instructing(cast, cast.bo, [april])
    _ = cast.ann.send(cast.correcting(owed_by("Kestrel", 90_000)))
    expect cast.bo.send(late) fails e and e.message.contains("has just edited this debt")

    instruct(cast, cast.bo, [april])
    for swapped in [owed_by("Osprey", 90_000), owed_by("Kestrel", 90_001)] {
      expect cast.ann.send(cast.correcting(swapped)) fails e
        and e.message.contains("has given instructions")
    }

    _ = cast.ann.send(cast.correcting(Particulars {
      ..owed_by("Kestrel", 90_000),
      background: "News",
    }))
  })
}

test "someone who is appointed again starts with no instructions" with scenarios {
  play(() => {
    cast = set_up_case()
    instruct(cast, cast.bo, [april])
    late = instructing(cast, cast.bo, [next_year])
    put_through(cast, removing(cast, "Bank"))
    put_through(cast, appointing(cast.case_id, "Bank", "bo"), [copy cast.cy, copy cast.di])
    expect cast.bo.send(late) fails e and e.kind is :not_found
    take_first_seat(cast.bo)
    expect terms_by_seat(cast) == [[], [], []]
  })
}

// ## Through the page

test "a member states two sums, which the accountant sees at once" with scenarios, test_tabs {
  play(() => {
    cast = set_up_case()
    (office, tab) = (cast.open_debt_tab(cast.ann), cast.open_debt_tab(cast.cy))
    expect not office.is_visible("Give your instructions")
    tab.click("Give your instructions")
    tab.type("Sum 1", "900")
    tab.click("Choose a period for sum 1")
    tab.click("1 year")
    expect tab.is_visible("90% of the debt, in 1 year")
    tab.click("Add a sum")
    tab.type("Sum 2", "600")
    tab.type("Deadline 2", "2027-02-01")
    tab.click("Save instructions")
    expect tab.is_visible("That date has passed.")
    tab.type("Deadline 2", "2027-04-01")
    tab.click("Save instructions")

    shown: List<Text> = [
      "No instructions yet",
      "£600 by Apr 1, 2027",
      "£900 by Mar 1, 2028",
      "No instructions yet",
    ]
    expect becomes_true(5s, () => office.texts(css(".terms p")) == shown)
    wait(3m)
    expect office.texts(css(".who small")) == ["Updated 3 minutes ago"]
  })
}

test "a member removes one sum, and then the other" with scenarios, test_tabs {
  play(() => {
    cast = set_up_case()
    instruct(cast, cast.bo, [april, next_year])
    tab = cast.open_debt_tab(cast.bo)
    tab.click("Change your instructions")
    tab.double_click("Remove sum 1")
    tab.click("Save instructions")
    expect terms_by_seat(cast)[0] == [next_year]

    tab.click("Change your instructions")
    tab.click("Remove sum 1")
    tab.click("Save instructions")
    expect tab.texts(css(".terms p"))[0] == "States no sum"
    tab.click("History")
    expect tab.texts(css(".history p"))[2]
      == "bo for Bank would accept £600 by Apr 1, 2027, or £900 by Mar 1, 2028."
  })
}

test "a comment is shown, and so is a seat that nobody has taken" with scenarios, test_tabs {
  play(() => {
    cast = set_up_case()
    put_through(cast, appointing(cast.case_id, "Weavers", "ed"))
    tab = cast.open_debt_tab(cast.bo)
    tab.click("Give your instructions")
    tab.click("Remove sum 1")
    tab.type(css("textarea"), "We should sue.")
    tab.click("Save instructions")
    expect tab.texts(css(".terms q")) == ["We should sue."]
    expect tab.texts(css(".terms p"))[3] == "Hasn't taken their seat yet"
    expect tab.is_visible(
      "Nothing yet. That takes 3 members with a sum whose deadline hasn't passed."
    )
  })
}

test "the accountant can't stop a member from withdrawing by editing the background"
    with scenarios, test_tabs {
  play(() => {
    cast = set_up_case()
    instruct(cast, cast.bo, [april])
    tab = cast.open_debt_tab(cast.bo)
    tab.click("Change your instructions")
    tab.click("Remove sum 1")
    _ = cast.ann.send(cast.correcting(Particulars {
      ..owed_by("Kestrel", 1_000),
      background: "News",
    }))

    wait(5s)
    tab.click("Save instructions")
    expect terms_by_seat(cast)[0].is_empty()
  })
}

test "an edit doesn't overwrite one from another device unasked" with scenarios, test_tabs {
  play(() => {
    cast = set_up_case()
    instruct(cast, cast.bo, [april])
    tab = cast.open_debt_tab(cast.bo)
    tab.click("Change your instructions")
    tab.type("Sum 1", "100")
    instruct(cast, cast.bo, [next_year])
    wait(5s)
    tab.click("Save instructions")
    expect terms_by_seat(cast)[0] == [next_year]
    tab.click("Keep mine")
    tab.click("Save instructions")
    expect terms_by_seat(cast)[0] == [by(100, "2027-04-01")]
  })
}

test "the background can still be saved if instructions come while the debt is being edited"
    with scenarios, test_tabs {
  play(() => {
    cast = set_up_case()
    tab = cast.open_debt_tab(cast.ann)
    tab.click("More")
    tab.click("Edit the debt")
    field = each("Debtor", "Amount owed (GBP)")
    tab.type(field, "5")
    tab.type(css("textarea"), "News")
    instruct(cast, cast.bo, [april])
    wait(5s)
    tab.click("Save")
    expect cast.file().particulars
      == Particulars { ..owed_by("Kestrel", 1_000), background: "News" }
  })
}

test "a sum takes the case's sign, and comes back with separators" with scenarios, test_tabs {
  play(() => {
    cast = set_up_case()
    instruct(cast, cast.bo, [april, by(1_200.50, "2028-03-01")])
    tab = cast.open_debt_tab(cast.bo)
    tab.click("Change your instructions")
    expect tab.value("Sum 1") == "600" and tab.value("Sum 2") == "1,200.50"
    tab.type("Sum 1", "£1,100")
    tab.click("Save instructions")
    expect terms_by_seat(cast)[0] == [by(1_100, "2027-04-01"), by(1_200.50, "2028-03-01")]
  })
}
