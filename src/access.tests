import server/access_test { Customer }
import server/scenarios { TestClient, anonymous, checkpoint }
import server/two_worlds
import ../share/coverage { up_to }
import ../share/support { by, on }
import ./acceptance { accepting }
import ./account { joined, mailed_code, signed_in }
import ./cases { open_case }
import ./committee { appointing, resign_from, seat_of, seated }
import ./general { give_lines, giving_lines }
import ./helpers { Cast, owed_by, set_up_case }
import ./instructions { instruct, instructing }
import ./main { play }
import ./offers
import ./pastes { pasting, rows_of }
import ./people { invited }
import ./proposals { agreed, put_through, removing }
import ./reset
import ./debts

// This fails if someone can see or change another case, or use what's not for their role. It finds
// each export by itself.
test "each route keeps cases apart" with scenarios {
  set_time_limit(5m)
  access_test.run(play, set_up_users, [
    :shared("/_calls/account/join"),
    :shared("/_calls/reset/*"),
    :shared("/_calls/cases/time_zones"),
  ])
}

// These two play a scene twice, changing only a secret, and fail if any route then sends an
// outsider something different.
test "only staff can tell what a new user's email address is" with scenarios {
  set_time_limit(5m)
  two_worlds.run(play, worlds => {
    (admin, (bo, _)) = (signed_in("admin"), invited("bo"))
    _ = worlds.secretly_either(
      owner: admin,
      outsiders: [bo, anonymous()],
      () => admin.post_call(Server.people.invite("Ann", "ann@example.com", :member)),
      () => admin.post_call(Server.people.invite("Ann", "amy@example.com", :member)),
    )

    // The test can't make up a time zone or an edit of some lines by itself.
    case_id = open_case(bo, "ann@example.com")
    _ = bo.post_call(Server.general.give(case_id, calls.Edit.of([], [up_to(5_000, 70, 3)])))
  })
}

// A debtor who knew the committee's lowest sum would never offer more. Taking a seat is how an
// invitee is meant to find out.
test "no stranger, admin, invitee or past member can tell what a member would accept"
    with scenarios {
  set_time_limit(5m)
  two_worlds.run(
    play,
    worlds => {
      cast = set_up_case()
      (debtor, invitee, _) = (joined("mal"), joined("ed"), joined("zed"))
      _ = open_case(debtor, "A Front")
      put_through(cast, appointing(cast.case_id, "Weavers", "ed"))
      resign_from(cast.di, cast.case_id, "Haulage")
      low = instructing(cast, cast.bo, [by(100, "2027-04-01")])
      high = instructing(cast, cast.bo, [by(900, "2027-04-01")])
      low_lines = giving_lines(cast, cast.bo, [up_to(5_000, 10, 3)])
      high_lines = giving_lines(cast, cast.bo, [up_to(5_000, 90, 3)])
      outsiders: List<TestClient> = [debtor, signed_in("admin"), invitee, cast.di, anonymous()]
      _ = worlds.secretly_either(
        owner: cast.bo,
        outsiders: outsiders,
        () => {
          _ = cast.bo.send(low_lines)
          cast.bo.post_call(low)
        },
        () => {
          _ = cast.bo.send(high_lines)
          cast.bo.post_call(high)
        },
      )

      // A save is refused if it starts from other lines than those saved, so it could test a guess.
      guess = Server.general.give(cast.case_id, calls.Edit.of([up_to(5_000, 10, 3)], []))
      for outsider in outsiders { _ = outsider.post_call(guess) }

      // The test can't make up a link's code by itself. It's for a spare account, since setting a
      // password signs its owner out.
      since = checkpoint()
      debtor.send(Server.reset.send_link("zed@example.com"))
      debtor.send(Server.reset.set_password(mailed_code("zed", since), "a-password"))
    },
    except: ["POST /_calls/committee/take_seat"],
  )
}

const only_for_the_accountant = """
  /_calls/acceptance/* /_calls/debts/* /_calls/offers/* /_calls/pastes/*
  /_calls/committee/appoint /_calls/committee/remove
  /_calls/proposals/withdraw /_calls/proposals/carry_out
  """

const only_for_members = """
  /_calls/instructions/* /_calls/general/give /_calls/general/candidates
  /_calls/committee/resign /_calls/proposals/answer
  """

// List what a lower role may use after `except`, so that a route that's added later is refused too.
const only_for_admins = """
  /_calls/people/* except /_calls/people/list /_calls/people/invite /_calls/people/withdraw
  /_calls/people/set_disabled
  """

// This is called for each of two cases, on one server. If the test can't make an export work, it
// prints a line to add here, and a release waits for that.
fn set_up_users(name: Str) -> Customer {
  (signed_out, admin) = (joined("old-{name}"), signed_in("admin"))
  expect signed_out.post("/_calls/sign_out", "").status() == 204
  (clerk, _) = invited("clerk-{name}", :staff)
  invitee = joined("invitee-{name}")
  (cast, leaver, removal) = set_up_busy_case(name, invitee)
  Customer {
    people: [copy cast.ann, copy cast.bo, copy cast.cy, copy cast.di, invitee],
    staff: [admin, copy clerk],
    staff_only: ["/_calls/people/*"],
    refused: [
      (signed_out, "/_calls/account/my_name"),
      (clerk, only_for_admins),
      (copy cast.bo, only_for_the_accountant),
      (copy cast.ann, only_for_members),
    ],
    leavers: [(leaver, cast.ann.new_call(removal))],
  }
}

// A case with one debt that's settled, another with an offer that could be accepted, and a seat for
// `invitee`. It also returns a spare member and the call that removes them, which is ready early so
// that the test can try the later calls as them.
fn set_up_busy_case(name: Str, invitee: TestClient) -> (Cast, TestClient, calls.ExportCall<()>) {
  ann = joined(name)
  case_id = open_case(ann, "Mills {name}")
  members = seated(
    ann,
    case_id,
    [("Bank", "bo"), ("Dyers", "cy"), ("Haulage", "di"), ("Leavers", "left")].map(
      ((creditor, person)) => (rows.Name("{creditor} {name}"), Text("{person}-{name}"))
    ),
  )
  debt_id = ann.send(Server.debts.enter(case_id, owed_by("Kestrel {name}", 1_000)))
  cast = Cast { ann, bo: members[0], cy: members[1], di: members[2], case_id, debt_id }
  removal = agreed(cast, removing(cast, "Leavers {name}", "Left {name}"))
  settled = cast.with_debt("Osprey {name}", 900)
  for debt in [copy cast, copy settled] {
    for member in [copy cast.bo, copy cast.cy, copy cast.di] {
      instruct(debt, member, [by(600, "2027-04-01")])
    }

    details = offers.NewOffer { schedule: [on(600, "2027-03-20")], note: "Note {name}" }
    _ = cast.ann.send(Server.offers.enter(cast.case_id, debt.debt_id, details))
  }

  // These leave the lines as they were, so the test can send them again.
  give_lines(cast, cast.bo, [up_to(5_000, 70, 3)])
  give_lines(cast, cast.bo, [])

  // This changes nothing, so the test can send it again.
  ann.send(pasting(cast, rows_of([("Kestrel {name}", 1_000)])))

  spare = offers.offer(cast, [on(500, "2027-03-20")])
  ann.send(Server.offers.withdraw(case_id, debt_id, spare))

  inviting = appointing(case_id, "Weavers {name}", "invitee-{name}")
  put_through(cast, inviting)
  invitee.send(Server.committee.decline(case_id, seat_of(ann, case_id, "Weavers {name}")))
  put_through(cast, inviting)
  ann.send(cast.closing())
  ann.send(Server.proposals.withdraw(case_id, 4))

  revised = offers.NewOffer { schedule: [on(650, "2027-03-20")], note: "Revised {name}" }
  cast.ann.send(
    accepting(settled, cast.ann.send(Server.offers.revise(case_id, settled.debt_id, 1, revised)))
  )
  (cast, members[3], removal)
}
