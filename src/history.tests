import server/scenarios
import ./account { joined }
import ./cases { open_case }
import ./committee { appointing, seat_of, seated }
import ./main { play }

test "the history says who changed the committee, with the newest first" with scenarios {
  play(() => {
    ann = joined("ann")
    case_id = open_case(ann, "Harlow Mills")
    _ = open_case(ann, "Another Company")
    bo = seated(ann, case_id, "Bank", "bo")
    ann.send(appointing(case_id, "Dyers", "cy"))
    ann.send(Server.committee.remove(case_id, seat_of(ann, case_id, "Dyers"), "Paid in full"))
    lines = bo.send(Server.history.page(case_id, none)).lines
    expect lines.map(it => it.author) == ["ann", "ann", "bo", "ann", "ann"]
    expect lines.map(it => it.event) == [
      :removed("Dyers", "Paid in full"), :appointed("Dyers", "cy@example.com"), :took_seat("Bank"),
      :appointed("Bank", "bo@example.com"), :opened,
    ]
  })
}

test "the history's second page starts where the first one ends" with scenarios {
  play(() => {
    ann = joined("ann")
    case_id = open_case(ann, "Harlow Mills")
    for n in 1..=26 {
      ann.send(appointing(case_id, "Bank {n}", "bo"))
      ann.send(Server.committee.remove(case_id, seat_of(ann, case_id, "Bank {n}"), "A mistake"))
    }

    first = ann.send(Server.history.page(case_id, none))
    expect first.lines.size == 50
      and first.lines[49].event == :appointed("Bank 2", "bo@example.com")
    second = ann.send(Server.history.page(case_id, first.older))
    expect second.lines.size == 3 and second.older is none
  })
}
