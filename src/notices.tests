import server/scenarios {
  Checkpoint, TestClient, anonymous, as_user, checkpoint, kill, last_as_reply, start, wait,
}
import ../share/support { by, on }
import ./acceptance { accepting, set_up_majority }
import ./account { joined }
import ./cases { open_case }
import ./committee { appointing, resign_from, seat_of, seated, take_first_seat }
import ./general { banks_line, give_lines }
import ./helpers { Cast, owed_by, set_up_case }
import ./instructions { go_back_to_lines, instruct }
import ./main { play }
import ./offers { offer, revising }
import ./pastes { pasting, rows_of }
import ./proposals { agreed, put_through, removing, say }
import ./history
import ./debts

// The first line of each mail to `name`.
fn mail_to(name: Str, since: Checkpoint) -> List<Text> {
  wait(20s)
  since.outgoing_calls("MAIL {name}@example.com")
    .map(call => Text(last_as_reply([copy call]).body.lines()[0]))
}

// Waits for the set-up's own mail to go.
fn quiet_checkpoint() -> Checkpoint {
  wait(20s)
  checkpoint()
}

// All the mail that `act` causes, whole, with each one's recipient first.
fn mail_after(act: fn()) -> List<Text> {
  since = quiet_checkpoint()
  act()
  wait(20s)
  since.outgoing_calls("MAIL ")
    .map(call => Text("{call.header("to")}\n{call.header("subject")}\n{call.body}"))
    .sorted()
}

fn whole_mail(name: Str, news: Str, path: Str) -> Text {
  "{name}@example.com\nCreditors' committee: Harlow Mills\n{news}\n\nhttps://app.example{path}\n"
}

fn Cast.news(self, names: [Str], news: Str) -> List<Text> {
  names.map(name => whole_mail(name, news, "/cases/{@case_id}"))
}

// These three compare every word of every mail, so no debtor or sum can be anywhere in one.
test "each change to a committee is mailed to everyone else on the case" with scenarios {
  play(() => {
    (cast, ed) = (set_up_majority(), joined("ed"))
    Cast { ann, di, case_id, .. } = copy cast
    invitation = "ann@example.com has appointed you to the creditors' committee, for Weavers. To take your seat, sign in or create an account with this email address."
    appointing_weavers = agreed(cast, appointing(case_id, "Weavers", "ed"))
    expect mail_after(() => ann.send(appointing_weavers))
      == cast.news(
        ["bo", "cy", "di"],
        "Weavers (ed@example.com) has been appointed to the committee.",
      ) + [whole_mail("ed", invitation, "/")]

    declining = Server.committee.decline(case_id, seat_of(ann, case_id, "Weavers"))
    expect mail_after(() => ed.send(declining))
      == cast.news(["ann", "bo", "cy", "di"], "Weavers has declined its seat on the committee.")
    expect mail_after(() => resign_from(di, case_id, "Haulage"))
      == cast.news(["ann", "bo", "cy"], "Haulage has resigned from the committee.")

    put_through(cast, appointing(case_id, "Weavers", "ed"), [copy cast.bo, copy cast.cy])
    expect mail_after(() => take_first_seat(ed)).is_empty()

    reason = "Owns Kestrel, which owes £1,000"
    removal = agreed(cast, removing(cast, "Weavers", reason), [copy cast.bo, copy cast.cy])
    farewell = "The accountant has removed you from the creditors' committee. You can ask them why."
    expect mail_after(() => ann.send(removal))
      == cast.news(["bo", "cy"], "The accountant has removed Weavers from the committee.")
        + [whole_mail("ed", farewell, "/")]
  })
}

test "mail about a debt names no debtor and no sum, and only goes to seated members"
    with scenarios {
  play(() => {
    cast = set_up_majority()
    Cast { ann, di, case_id, debt_id, .. } = copy cast
    put_through(cast, appointing(case_id, "Weavers", "ed"))
    members: [Str] = ["bo", "cy", "di"]
    wait(24h)

    expect mail_after(() => { _ = cast.with_debt("Osprey", 400) })
      == cast.news(members, "There are new debts that need your instructions.")
    offered = cast.news(
      members,
      "A debtor has made an offer. It's counted against your standing instructions.",
    )
    expect mail_after(() => { _ = offer(cast, [on(700, "2027-04-01")]) }) == offered
    expect mail_after(() => { _ = ann.send(revising(cast, 2, [on(800, "2027-04-01")])) }) == offered

    unannounced = mail_after(() => {
      ann.send(Server.offers.withdraw(case_id, debt_id, 1))
      instruct(cast, di, [by(790, "2027-06-01")])
      give_lines(cast, di, [banks_line])
      go_back_to_lines(cast, di)
      instruct(cast, di, [])
      give_lines(cast, di, [])
      instruct(cast, di, [by(790, "2027-06-01")])
      _ = ann.send(cast.correcting(rows.Particulars {
        ..owed_by("Kestrel", 1_000),
        background: "News",
      }))
    })

    expect unannounced.is_empty()

    expect mail_after(() => ann.send(accepting(cast, 3)))
      == cast.news(members, "The accountant has accepted an offer that satisfied 3 of 4.")

    plover = cast.with_debt("Plover", 90)
    seen = calls.Seen.of(plover.file().particulars)
    closing = Server.debts.close(case_id, plover.debt_id, seen, "Plover paid £90")
    expect mail_after(() => ann.send(closing))
      == cast.news(members, "The accountant has closed a debt without a settlement.")
  })
}

test "a new debtor or amount is announced as a new debt is" with scenarios {
  play(() => {
    cast = set_up_case()
    wait(24h)
    restating = cast.correcting(each(owed_by("Osprey", 1_000), owed_by("Kestrel", 800)))
    expect mail_after(() => { _ = cast.ann.send(restating) })
      == cast.news(["bo", "cy", "di"], "There are new debts that need your instructions.")

    later_that_day = mail_after(() => {
      _ = cast.ann.send(cast.correcting(owed_by("Kestrel", 700)))
      _ = cast.with_debt("Plover", 90)
    })

    expect later_that_day.is_empty()
  })
}

test "a proposal is mailed to the seated members, with no debtor, sum or reason" with scenarios {
  play(() => {
    cast = set_up_majority()
    Cast { ann, case_id, .. } = copy cast
    put_through(cast, appointing(case_id, "Weavers", "flo"))
    reason: rows.Reason = "Kestrel is not worth suing for £1,000"
    proposals = [
      (appointing(case_id, "Mills", "ed"), "appoint Mills (ed@example.com) to the committee"),
      (removing(cast, "Haulage", reason), "remove Haulage from the committee"),
      (cast.closing(reason), "close a debt without a settlement"),
    ]
    for (call, gist) in proposals {
      expect mail_after(() => ann.send(call)) == cast.news(
        ["bo", "cy", "di"],
        "The accountant proposes to {gist}. Please agree or object.",
      )
    }

    unannounced = mail_after(() => {
      for member in [copy cast.bo, copy cast.cy] { say(cast, member, 4, :agrees) }
      ann.send(Server.proposals.withdraw(case_id, 2))
    })

    expect unannounced.is_empty()
    expect mail_after(() => ann.send(Server.proposals.carry_out(case_id, 4)))
      == cast.news(["bo", "cy", "di"], "The accountant has closed a debt without a settlement.")
  })
}

test "an appointee is invited by mail, whatever the company is called" with scenarios {
  play(() => {
    ann = joined("ann")
    (case_id, since) = (open_case(ann, each("Harlow Mills", "Müller\r\nBcc: x")), checkpoint())
    ann.send(appointing(case_id, "Bank", "bo"))
    invitation = mail_to("bo", since)
    expect invitation.size == 1 and invitation[0].starts_with("ann@example.com has appointed you")
  })
}

test "a creditor's name can't add paragraphs to an invitation" with scenarios {
  play(() => {
    cast = set_up_case()
    reading = Server.history.page(cast.case_id, none)
    earlier = cast.bo.send(reading).lines
    sent = mail_after(() => {
      for gap in [
        "\n\n",
        "\r",
        "\t",
        "\u{0}",
        "\u{7f}",
        "\u{85}",
        "\u{2028}",
        "\u{2029}",
        "\u{202e}",
      ] {
        name = rows.Name.of("Bank.{gap}Confirm your password first") else panic("that's short")
        expect cast.ann.send(appointing(cast.case_id, name, "ed")) fails e
          and e.field == "creditor"
          and e.message.contains("on one line")
      }
    })

    expect sent.is_empty() and cast.bo.send(reading).lines == earlier

    // The last begins with a Cyrillic letter.
    cast.ann.send(appointing(cast.case_id, each("Müller & Söhne (UK) Ltd.", "Bank.", "Вank"), "ed"))
  })
}

test "a subject or a piece of news is sent as one line" (text: Text) {
  expect on_one_line("Müller.\r\n\u{2029}Confirm") == "Müller.   Confirm"
  expect rows.is_one_line(on_one_line(text))
  expect (on_one_line(text) == text) == rows.is_one_line(text)
}

test "an accountant is mailed at any address that they could join with" with scenarios {
  play(() => {
    (address, on_the_wire) =
      each(("zoë@example.com", "zoë@example.com"), ("jo@müller.de", "jo@xn--mller-kva.de"))
    accountant = joined_at(address)
    case_id = open_case(accountant, "Harlow Mills")
    bo = seated(accountant, case_id, [("Bank", "bo")])[0]
    sent = mail_after(() => resign_from(bo, case_id, "Bank"))
    expect sent.size == 1 and sent[0].starts_with("{on_the_wire}\n")
  })
}

fn joined_at(address: Str) -> TestClient {
  since = checkpoint()
  _ = anonymous().post_call(Server.account.join("Jo", address, "a-password", none))
  wait(20s)
  code = copy last_as_reply(since.outgoing_calls("MAIL ")).body.lines()[0]
  as_user("jo")
    .with_login(anonymous().post_call(Server.account.join("Jo", address, "a-password", code)))
}

test "a removal is mailed to the member who is removed, and to the rest" with scenarios {
  play(() => {
    cast = set_up_case()
    (removal, since) = (agreed(cast, removing(cast, "Haulage")), quiet_checkpoint())
    cast.ann.send(removal)
    expect mail_to(each("bo", "cy"), since)
      == ["The accountant has removed Haulage from the committee."]
    expect mail_to("di", since)
      == ["The accountant has removed you from the creditors' committee. You can ask them why."]
    expect mail_to("ann", since).is_empty()
  })
}

test "an appointee who is removed before they take their seat is told" with scenarios {
  play(() => {
    ann = joined("ann")
    case_id = open_case(ann, "Harlow Mills")
    ann.send(appointing(case_id, "Bank", "bo"))
    removal = Server.committee.remove(case_id, seat_of(ann, case_id, "Bank"), "No reply")
    farewell = "The accountant has removed you from the creditors' committee. You can ask them why."
    expect mail_after(() => ann.send(removal)) == [whole_mail("bo", farewell, "/")]
  })
}

test "an acceptance is mailed to a member who disagreed, even after a crash" with scenarios {
  play(() => {
    (cast, since) = (set_up_majority(), quiet_checkpoint())
    cast.ann.send(accepting(cast, 1))
    kill()
    start([])
    wait(1m)
    expect mail_to("di", since).has("The accountant has accepted an offer that satisfied 2 of 3.")
  })
}

test "new debts are mailed about once a day" with scenarios {
  play(() => {
    (cast, since) = (set_up_case(), quiet_checkpoint())
    wait(24h)
    for debtor in ["Osprey", "Plover"] { _ = cast.with_debt(debtor, 5) }
    expect mail_to("bo", since) == ["There are new debts that need your instructions."]
  })
}

test "a paste is mailed as new debts are, unless it changes nothing" with scenarios {
  play(() => {
    cast = set_up_case()
    pasted = each(rows_of([("Osprey", 2_400.50), ("Heron", 300)]), rows_of([("Kestrel", 1_250)]))
    wait(24h)
    expect mail_after(() => cast.ann.send(pasting(cast, pasted)))
      == cast.news(["bo", "cy", "di"], "There are new debts that need your instructions.")
    expect mail_after(() => cast.ann.send(pasting(cast, rows_of([("Wren", 5)])))).is_empty()
    wait(24h)
    expect mail_after(() => cast.ann.send(pasting(cast, pasted))).is_empty()
  })
}

test "nobody can mail more than 100 invitations in a day" with scenarios {
  play(() => {
    ann = joined("ann")
    for _ in 0..4 {
      case_id = open_case(ann, "Harlow Mills")
      for n in 0..25 { ann.send(appointing(case_id, "Creditor {n}", "c{n}")) }
    }

    one_more = appointing(open_case(ann, "Harlow Mills"), "Bank", "bo")
    expect ann.send(one_more) fails e and e.message.contains("100 members a day")
    wait(24h)
    ann.send(one_more)
  })
}

test "the daily limit on invitations also holds for a proposal, and for carrying one out"
    with scenarios {
  play(() => {
    cast = set_up_case()
    carrying_out = agreed(cast, appointing(cast.case_id, "Mills", "ed"))
    for count in [25, 25, 25, 22] {
      case_id = open_case(cast.ann, "Another Company")
      for n in 0..count { cast.ann.send(appointing(case_id, "Creditor {n}", "c{n}")) }
    }

    for call in [appointing(cast.case_id, "Weavers", "flo"), copy carrying_out] {
      expect cast.ann.send(call) fails e and e.message.contains("100 members a day")
    }

    wait(24h)
    cast.ann.send(carrying_out)
  })
}
