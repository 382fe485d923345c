import tasks
import server/scenarios { Call, TestClient }
import ../share/coverage { GeneralLine, Months, Percent }
import ../share/money { Amount }
import ./account { joined, signed_in }
import ./committee { appointing, take_first_seat }
import ./debts { Cast, set_up_case }
import ./main { play }
import ./proposals { put_through }

pub fn up_to(limit: Amount, percent: Percent, months: Months) -> GeneralLine {
  GeneralLine { limit, percent, months }
}

pub const banks_line = up_to(5_000, 70, 3)
const dyers_lines: Lines = [up_to(1_000, 60, 1), up_to(10_000, 90, 12)]

// The call that `member` would send from a page that's up to date.
pub fn giving_lines(cast: Cast, member: TestClient, lines: Lines) -> calls.ExportCall<Lines> {
  everyone = member.send(Server.general.list(cast.case_id))
  saved = everyone.first_where(it => it.is_you)?.lines else []
  Server.general.give(cast.case_id, Edit.of(saved, lines))
}

pub fn give_lines(cast: Cast, member: TestClient, lines: Lines) {
  _ = member.send(giving_lines(cast, member, lines))
}

fn lines_by_seat(reader: TestClient, case_id: Str) -> List<Lines> {
  reader.send(Server.general.list(case_id)).map(it => it.lines)
}

test "everyone on a case reads a member's lines, and only that member changes them" with scenarios {
  play(() => {
    (cast, invitee, admin) = (set_up_case(), joined("ed"), signed_in("admin"))
    give_lines(cast, cast.bo, [banks_line])
    for reader in [copy cast.ann, copy cast.di] {
      expect lines_by_seat(reader, cast.case_id) == [[banks_line], [], []]
    }

    put_through(cast, appointing(cast.case_id, "Weavers", "ed"))
    lowering = giving_lines(cast, cast.bo, [up_to(5_000, 1, 3)])
    expect cast.ann.send(lowering) fails e and e.kind is :forbidden
    expect cast.di.send(lowering) fails e and e.code == "changed_elsewhere"
    for outsider in [invitee, admin] {
      expect outsider.send(lowering) fails e and e.kind is :not_found
      expect lines_by_seat(outsider, cast.case_id) fails e and e.kind is :not_found
    }

    expect lines_by_seat(cast.ann, cast.case_id) == [[banks_line], [], [], []]
  })
}

test "each change to a member's lines is one entry in the history" with scenarios {
  play(() => {
    cast = set_up_case()
    raised: Lines = [up_to(5_000, 80, 3)]
    for lines in [Lines([]), [banks_line], [banks_line], copy raised, []] {
      give_lines(cast, cast.bo, lines)
    }

    entries = cast.di.send(Server.history.page(cast.case_id, none)).lines
    expect entries[..3].map(it => it.event)
      == [:gave_lines("Bank", []), :gave_lines("Bank", raised), :gave_lines("Bank", [banks_line])]
    expect entries[3].event is :entered_debt(_)
  })
}

test "of two saves of a member's lines from the same screen, exactly one is kept" with scenarios {
  play(() => {
    cast = set_up_case()
    choices: List<Lines> = [[banks_line], dyers_lines]
    both = choices.map(lines => giving_lines(cast, cast.bo, lines))
    simulate(only: [], () => {
      is_saved = tasks.map_index(2, i => cast.bo.post_call(both[i]).status() == 200)
      expect is_saved[0] != is_saved[1]
      expect lines_by_seat(cast.ann, cast.case_id)[0] == choices[if is_saved[0] { 0 } else { 1 }]
    })
  })
}

test "the server refuses a line that's out of range, and a ninth" with scenarios {
  play(() => {
    cast = set_up_case()
    call = cast.bo.new_call(giving_lines(cast, cast.bo, [banks_line]))
    valid = `{"limit":5000.00,"percent":70,"months":3}`
    misfits: List<Text> = [
      valid.replace("70", "0"),
      valid.replace("70", "101"),
      valid.replace("70", "70.5"),
      valid.replace(":3", ":0"),
      valid.replace(":3", ":61"),
      valid.replace("5000.00", "0"),
      List.filled(9, Text(valid)).join(","),
    ]
    for misfit in misfits {
      expect Call { ..call, body: call.body.replace(valid, misfit) }.send().status() == 400
    }

    give_lines(cast, cast.bo, List.filled(8, up_to(999_999_999_999.99, 100, 60)))
  })
}
