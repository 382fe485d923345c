import server/scenarios { move_clock, wait }
import ../share/pasting { Figure }
import ../share/support { by, on }
import ./acceptance { accepting }
import ./account { joined, signed_in }
import ./cases { open_case }
import ./debts { Cast, owed_by, set_up_case }
import ./general { banks_line, give_lines }
import ./instructions { instruct }
import ./main { play }
import ./offers { offer }
import ./rows { Particulars }

const disputed = Particulars { debtor: "Kestrel", amount: 1_000, background: "Disputed" }

// It's March 1, and the only debt is Kestrel's, which was entered on February 1.
fn set_up_kestrel() -> Cast {
  move_clock(24h * -28)
  cast = set_up_case()
  _ = cast.ann.send(cast.correcting(disputed))
  move_clock(24h * 28)
  cast
}

pub fn rows_of(list: [(Str, Amount)]) -> Rows {
  rows = List.filled_by(list.size, i => Row {
    number: i + 1,
    debtor: list[i].0,
    figure: :amount(list[i].1),
  })

  Rows.of(rows) else panic("that's too many")
}

fn effects(cast: Cast, pasted: Rows) -> List<Effect> {
  cast.ann.send(Server.pastes.preview(cast.case_id, pasted)).map(step => step.effect)
}

test "a row is new, changed or the same, whatever its capitals" with scenarios {
  play(() => {
    cast = set_up_kestrel()
    _ = cast.with_debt(" Émile ", 5)
    _ = Cast { ..cast, case_id: open_case(cast.ann, "Another Company") }.with_debt("Osprey", 10)
    expect effects(cast, rows_of([("KESTREL", 1_250), ("éMILE", 5), ("Osprey", 10)]))
      == [:changed(cast.debt_id, 1_000, 1_250), :same, :new(Owing { debtor: "Osprey", amount: 10 })]
  })
}

test "a debtor is pasted twice even if the rows agree, or one can't be used" with scenarios {
  play(() => {
    figure: Figure = each(:amount(10), :amount(20), :missing, :unreadable("ten"), :several)
    pasted: Rows = [
      Row { number: 1, debtor: "Lark", figure: :amount(10) },
      Row { number: 2, debtor: "lark", figure },
    ]
    found = effects(set_up_kestrel(), pasted)
    expect found[0] == :left_out(:pasted_twice) and found[1] is :left_out(_)
  })
}

test "a row that would change a debt that's fixed, settled or closed is left out" with scenarios {
  play(() => {
    cast = set_up_kestrel()
    give_lines(cast, cast.bo, [banks_line])
    _ = cast.with_debt("Heron", 1_000)
    instruct(cast.with_debt("Osprey", 1_000), cast.cy, [])
    raven = cast.with_debt("Raven", 1_000)
    for member in [copy cast.bo, copy cast.cy] { instruct(raven, member, [by(5, "2027-06-01")]) }
    cast.ann.send(accepting(raven, offer(raven, [on(5, "2027-04-01")])))
    for debtor in [Name("Swift"), "Dove"] { cast.ann.send(cast.with_debt(debtor, 1_000).closing()) }
    _ = cast.with_debt("Dove", 1_000)

    debtors: [Str] = ["Kestrel", "Osprey", "Raven", "Swift", "Dove"]
    expect effects(cast, rows_of(debtors.map(debtor => (debtor, Amount(9_000)))))
      == [Obstacle.covered, :instructed, :settled, :closed, :several_debts].map(
        it => Effect.left_out(it)
      )
    expect effects(cast, rows_of(debtors.map(debtor => (debtor, Amount(1_000)))))
      == [:same, :same, :same, :same, :left_out(:several_debts)]

    expect effects(cast, rows_of([("Heron", 9_000)]))[0] is :changed(_, _, _)
    wait(24h * 7)
    later = Cast { ..cast, ann: signed_in("ann") }
    expect effects(later, rows_of([("Heron", 9_000)])) == [:left_out(:covered)]
  })
}
