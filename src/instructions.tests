import server/scenarios { TestClient, wait }
import ../share/support { Terms, by }
import ./account { signed_in }
import ./committee { appointing, seat_of, take_first_seat }
import ./debts { Cast, owed_by, set_up_case }
import ./main { play }
import ./files

// The call that `member` would send from a page that's up to date.
pub fn instructing(cast: Cast, member: TestClient, terms: Terms) -> calls.ExportCall<Instructions> {
  file = member.send(Server.files.one(cast.case_id, cast.debt_id))
  saved = file.members.first_where(it => it.is_you)?.instructions else Instructions {}
  change = Edit.of(saved, Instructions { terms })
  Server.instructions.give(cast.case_id, cast.debt_id, Seen.of(file.particulars), change)
}

pub fn instruct(cast: Cast, member: TestClient, terms: Terms) {
  _ = member.send(instructing(cast, member, terms))
}

fn terms_by_seat(cast: Cast) -> List<List<Term>> {
  cast.file().members.map(it => it.instructions.terms)
}

const april = by(600, "2027-04-01")
const next_year = by(900, "2028-03-01")

test "a member's instructions are for their own seat, and one debt" with scenarios {
  play(() => {
    cast = set_up_case()
    other = cast.with_debt("Osprey", 500)
    same_call = instructing(cast, cast.cy, [april, next_year])
    _ = cast.cy.send(same_call)
    expect terms_by_seat(cast) == [[], [april, next_year], []]
    expect terms_by_seat(other) == [[], [], []]

    expect cast.ann.send(same_call) fails e
      and e.message == "Only a member of the committee can do that."
    expect signed_in("admin").send(same_call) fails e and e.kind is :not_found
    instruct(cast, cast.bo, [april])
    instruct(cast, cast.cy, [])
    expect terms_by_seat(cast) == [[april], [], []]
  })
}

test "a save that arrives late doesn't undo a newer one" with scenarios {
  play(() => {
    cast = set_up_case()
    late = instructing(cast, cast.bo, [april])
    instruct(cast, cast.bo, [next_year])
    expect cast.bo.send(late) fails e and e.code == "changed_elsewhere"
    expect terms_by_seat(cast)[0] == [next_year]
  })
}

test "a new deadline can't have passed in the case's time zone" with scenarios {
  play(() => {
    // Scenes start on March 1 at 09:00 UTC, when it's still February in Honolulu.
    cast = set_up_case("Pacific/Honolulu")
    today = by(600, "2027-02-28")
    instruct(cast, cast.bo, [today])
    wait(1h)
    expect instruct(cast, cast.cy, [april, today]) fails e and e.field == "terms[1].deadline"
    instruct(cast, cast.bo, [today, april])
  })
}

test "instructions can't end up on a different debtor or amount" with scenarios {
  play(() => {
    cast = set_up_case()
    late = instructing(cast, cast.bo, [april])
    _ = cast.ann.send(cast.correcting(owed_by("Kestrel", 90_000)))
    expect cast.bo.send(late) fails e and e.message.contains("has just edited this debt")

    instruct(cast, cast.bo, [april])
    for swapped in [owed_by("Osprey", 90_000), owed_by("Kestrel", 90_001)] {
      expect cast.ann.send(cast.correcting(swapped)) fails e
        and e.message.contains("has given instructions")
    }

    _ = cast.ann.send(cast.correcting(Particulars {
      ..owed_by("Kestrel", 90_000),
      background: "News",
    }))
  })
}

test "someone who is appointed again starts with no instructions" with scenarios {
  play(() => {
    cast = set_up_case()
    instruct(cast, cast.bo, [april])
    seat_id = seat_of(cast.ann, cast.case_id, "Bank")
    cast.ann.send(Server.committee.remove(cast.case_id, seat_id, "A mistake"))
    cast.ann.send(appointing(cast.case_id, "Bank", "bo"))
    take_first_seat(cast.bo)
    expect terms_by_seat(cast) == [[], [], []]
  })
}
