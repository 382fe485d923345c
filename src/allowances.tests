import server/scenarios { wait }
import ../share/support { by }
import ./account { joined }
import ./cases { open_case }
import ./helpers { owed_by, set_up_case }
import ./instructions { instruct }
import ./main { play }
import ./debts

test "one account can make 2,000 changes in a day, and no more" with scenarios {
  set_time_limit(2m)
  play(() => {
    (cast, mal) = (set_up_case(), joined("mal"))
    entering = Server.debts.enter(open_case(mal, "A Front"), owed_by("Nobody", 1))
    for _ in 1..2_000 { _ = mal.send(entering) }
    expect mal.send(entering) fails e
      and e.message == "You can make 2,000 changes a day. Try again tomorrow."

    instruct(cast, cast.bo, [by(600, "2027-04-01")])
    wait(24h)
    _ = mal.send(entering)
  })
}

// The server keeps each call's reply, in case the call is sent again.
test "one account can't have over 5,000 replies kept, by calls that change nothing" with scenarios {
  set_time_limit(2m)
  play(() => {
    cast = set_up_case()
    idle = cast.correcting(owed_by("Kestrel", 1_000))
    statuses = List.filled_by(
      5_000,
      n => cast.ann.with_header("idempotency-key", "k{n}").post_call(idle).status(),
    )
    expect statuses[4_900] == 200 and statuses[4_999] == 429
  })
}
