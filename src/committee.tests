import tasks
import test_tabs { css }
import server/scenarios { TestClient, becomes_true }
import ./account { joined, signed_in }
import ./cases { open_case }
import ./main { play }
import ./proposals { answering }

pub fn appointing(case_id: Str, creditor: Name, name: Str) -> calls.ExportCall<()> {
  address = Email.read("{name}@example.com") else panic("that isn't an address")
  Server.committee.appoint(case_id, creditor, address)
}

// Appoints a whole first committee, given each creditor and its person, before any of them sits.
pub fn seated(accountant: TestClient, case_id: Str, seats: [(Name, Text)]) -> List<TestClient> {
  for (creditor, name) in seats { accountant.send(appointing(case_id, creditor, name)) }
  seats.map(((_, name)) => {
    member = joined(name)
    take_first_seat(member)
    member
  })
}

pub fn take_first_seat(member: TestClient) {
  invitation = member.send(Server.committee.invitations())[0]
  member.send(Server.committee.take_seat(invitation.case_id, invitation.seat_id))
}

pub fn seat_of(someone: TestClient, case_id: Str, creditor: Str) -> Text {
  everyone = someone.send(Server.committee.members(case_id))
  everyone.first_where(it => it.creditor == creditor)?.id else panic("they have no seat")
}

pub fn resign_from(member: TestClient, case_id: Str, creditor: Str) {
  member.send(Server.committee.resign(case_id, seat_of(member, case_id, creditor)))
}

test "a case opens to an invitee once they take their seat, which nobody else can" with scenarios {
  play(() => {
    (ann, bo, mal) = (joined("ann"), joined("bo"), joined("mal"))
    case_id = open_case(ann, "Harlow Mills")
    ann.send(appointing(case_id, "Bank", "BO"))
    seat_id = seat_of(ann, case_id, "Bank")
    expect bo.send(Server.cases.info(case_id)) fails e and e.kind is :not_found
    expect mal.send(Server.committee.invitations()).is_empty()
    for other in [mal, copy ann, signed_in("admin")] {
      expect other.send(Server.committee.take_seat(case_id, seat_id)) fails e
        and e.kind is :not_found
      expect other.send(Server.committee.decline(case_id, seat_id)) fails e and e.kind is :not_found
    }

    take_first_seat(bo)
    expect bo.send(Server.cases.list()).map(it => it.info.creditor) == [some("Bank")]
    expect bo.send(Server.committee.invitations()).is_empty()
    expect bo.send(Server.committee.members(case_id))[0].email == "bo@example.com"
  })
}

test "nobody has two seats, the accountant has none, and a committee has a limit" with scenarios {
  play(() => {
    ann = joined("ann")
    case_id = open_case(ann, "Harlow Mills")
    ann.send(appointing(case_id, "Bank", "bo"))
    expect ann.send(appointing(case_id, "Mill", "Bo")) fails e
      and e.message == "That person already has a seat, for Bank."
    expect ann.send(appointing(case_id, "BANK", "cy")) fails e
      and e.message == "That creditor already has a seat."
    expect ann.send(appointing(case_id, "Mill", "Ann")) fails e
      and e.message == "You can't sit on the committee that oversees you."
    for n in 2..=25 { ann.send(appointing(case_id, "Creditor {n}", "c{n}")) }
    expect ann.send(appointing(case_id, "Mill", "cy")) fails e
      and e.message == "A committee has at most 25 seats."
  })
}

test "of two appointments at once, only one gets an address or the last seat" with scenarios {
  play(() => {
    ann = joined("ann")
    case_id = open_case(ann, "Harlow Mills")
    (taken, rival) = each((0, "bo"), (24, "cy"))
    for n in 0..taken { ann.send(appointing(case_id, "Creditor {n}", "c{n}")) }
    both = [appointing(case_id, "Bank", "bo"), appointing(case_id, "Dyers", rival)]
    simulate(only: [], () => {
      expect tasks.map_index(2, i => ann.post_call(both[i]).status()).sorted() == [200, 400]
      expect ann.send(Server.committee.members(case_id)).size == taken + 1
    })
  })
}

test "only the accountant appoints and removes, and whoever leaves loses the case" with scenarios {
  play(() => {
    ann = joined("ann")
    case_id = open_case(ann, "Harlow Mills")
    members = seated(ann, case_id, [("Bank", "bo"), ("Dyers", "cy")])
    (bo, cy) = (members[0], members[1])
    removing = Server.committee.remove(case_id, seat_of(ann, case_id, "Dyers"), "Paid in full")
    expect bo.send(removing) fails e and e.kind is :forbidden
    expect bo.send(appointing(case_id, "Friend", "di")) fails e and e.kind is :forbidden
    expect resign_from(bo, case_id, "Dyers") fails e and e.message == "That isn't your seat."
    expect resign_from(ann, case_id, "Dyers") fails e and e.kind is :forbidden

    ann.send(removing)
    for member in members { member.send(answering(member, case_id, 1, :agrees)) }
    ann.send(Server.proposals.carry_out(case_id, 1))
    resign_from(bo, case_id, "Bank")
    expect ann.send(Server.committee.members(case_id)).is_empty()
    for gone in [bo, cy] {
      expect gone.send(Server.committee.members(case_id)) fails e and e.kind is :not_found
    }
  })
}

// ## Through the page

test "the accountant appoints three, of whom one sits and one declines" with scenarios, test_tabs {
  play(() => {
    ann = joined("ann")
    office = ann.open_tab("/cases/{open_case(ann, "Harlow Mills")}/committee")
    expect office.is_visible("Nobody has been appointed")
    for (creditor, name) in [("Bank", "bo"), ("Dyers", "cy"), ("Haulage", "di")] {
      office.type("Creditor", creditor)
      office.type("Their representative's email", "{name}@example.com")
      office.click("Appoint")
    }

    expect office.is_visible("An offer needs 2 of 3 seats, counting any that haven't been taken.")
    (bo, cy) = (joined("bo").open_tab("/"), joined("cy").open_tab("/"))
    expect bo.is_visible(
      "ann (ann@example.com) has appointed you to the creditors' committee, for Bank."
    )
    bo.click("Take your seat")
    expect bo.is_visible("You sit for Bank") and not bo.is_visible("Appoint")
    cy.click("Decline")
    cy.click("Decline the seat")
    expect cy.is_visible("You aren't on a case yet")
    expect becomes_true(5s, () => office.texts(css(".members strong")) == ["Bank", "Haulage"])
    expect office.texts(css(".members small")) == ["bo · bo@example.com", "di@example.com"]
    expect office.count(css(".members .badge")) == 1
    expect office.is_visible("An offer needs 2 of 2 seats, counting any that haven't been taken.")
  })
}

test "a removal needs a reason, which the rest of the committee can read"
    with scenarios, test_tabs {
  play(() => {
    ann = joined("ann")
    case_id = open_case(ann, "Harlow Mills")
    ann.send(appointing(case_id, "Dyers", "cy"))
    office = ann.open_tab("/cases/{case_id}/committee")
    office.click("Remove Dyers")
    office.type("Reason", " ")
    office.click("Remove from the committee")
    expect office.is_visible("Give a reason, in up to 500 characters.")
    office.type("Reason", "Sold its claim")
    office.click("Remove from the committee")

    tab = seated(ann, case_id, [("Bank", "bo")])[0].open_tab("/cases/{case_id}/history")
    expect tab.texts(css(".history p"))[2]
      == "ann removed Dyers from the committee: “Sold its claim”"
    tab.click("Committee")
    tab.click("Resign")
    tab.click(css("dialog button", text: "Resign"))
    expect tab.is_visible("You aren't on a case yet")
  })
}
