import server/scenarios { Checkpoint, checkpoint, kill, last_as_reply, start, wait }
import ./acceptance { accepting, set_up_majority }
import ./account { joined }
import ./cases { open_case }
import ./committee { appointing, seat_of }
import ./debts { set_up_case }
import ./main { play }

// The first line of each mail to `name`.
fn mail_to(name: Str, since: Checkpoint) -> List<Text> {
  wait(20s)
  since.outgoing_calls("MAIL {name}@example.com")
    .map(call => Text(last_as_reply([copy call]).body.lines()[0]))
}

// Waits for the set-up's own mail to go.
fn quiet_checkpoint() -> Checkpoint {
  wait(20s)
  checkpoint()
}

test "an appointee is invited by mail, whatever the company is called" with scenarios {
  play(() => {
    ann = joined("ann")
    (case_id, since) = (open_case(ann, each("Harlow Mills", "Müller\r\nBcc: x")), checkpoint())
    ann.send(appointing(case_id, "Bank", "bo"))
    invitation = mail_to("bo", since)
    expect invitation.size == 1 and invitation[0].starts_with("ann@example.com has appointed you")
  })
}

test "a removal is mailed to the member who is removed, and to the rest" with scenarios {
  play(() => {
    (cast, since) = (set_up_case(), quiet_checkpoint())
    seat_id = seat_of(cast.ann, cast.case_id, "Haulage")
    cast.ann.send(Server.committee.remove(cast.case_id, seat_id, "Sold its claim"))
    expect mail_to(each("bo", "cy"), since)
      == ["The accountant has removed Haulage from the committee."]
    expect mail_to("di", since)
      == ["The accountant has removed you from the creditors' committee: “Sold its claim”"]
    expect mail_to("ann", since).is_empty()
  })
}

test "an acceptance is mailed to a member who disagreed, even after a crash" with scenarios {
  play(() => {
    (cast, since) = (set_up_majority(), quiet_checkpoint())
    cast.ann.send(accepting(cast, 1))
    kill()
    start([])
    wait(1m)
    expect mail_to("di", since).has("The accountant has accepted an offer that satisfied 2 of 3.")
  })
}

test "new debts are mailed about once a day" with scenarios {
  play(() => {
    (cast, since) = (set_up_case(), quiet_checkpoint())
    wait(24h)
    for debtor in ["Osprey", "Plover"] { _ = cast.with_debt(debtor, 5) }
    expect mail_to("bo", since) == ["There are new debts that need your instructions."]
  })
}

test "nobody can mail more than 100 invitations in a day" with scenarios {
  play(() => {
    ann = joined("ann")
    for _ in 0..4 {
      case_id = open_case(ann, "Harlow Mills")
      for n in 0..25 { ann.send(appointing(case_id, "Creditor {n}", "c{n}")) }
    }

    one_more = appointing(open_case(ann, "Harlow Mills"), "Bank", "bo")
    expect ann.send(one_more) fails e and e.message.contains("100 members a day")
    wait(24h)
    ann.send(one_more)
  })
}
