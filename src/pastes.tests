import tasks
import test_tabs { BrowserTab, css }
import server/scenarios { Call, kill, move_clock, start, wait }
import ../share/money { Amount }
import ../share/pasting { Reading, Row }
import ../share/support { by, day, on }
import ./acceptance { accepting }
import ./account { signed_in }
import ./cases { open_case }
import ./general { banks_line, give_lines }
import ./helpers { Cast, owed_by, rows_shown, set_up_case }
import ./instructions { instruct }
import ./main { play }
import ./offers { offer }
import ./paste_plans { Effect, Obstacle }
import ./proposals { agreed }
import ./rows { Event, Name }
import ./ledger

const disputed = Particulars { debtor: "Kestrel", amount: 1_000, background: "Disputed" }

// It's March 1, and the only debt is Kestrel's, which was entered on February 1.
fn set_up_kestrel() -> Cast {
  move_clock(24h * -28)
  cast = set_up_case()
  _ = cast.ann.send(cast.correcting(disputed))
  move_clock(24h * 28)
  cast
}

pub fn rows_of(list: [(Str, Amount)]) -> Rows {
  rows = List.filled_by(list.size, i => Row {
    number: i + 1,
    debtor: list[i].0,
    reading: :amount(list[i].1),
  })

  Rows.of(rows) else panic("that's too many")
}

// The call that Ann would send from a page that's up to date.
pub fn pasting(cast: Cast, pasted: Rows) -> calls.ExportCall<()> {
  plan = cast.ann.send(Server.pastes.preview(cast.case_id, pasted))
  Server.pastes.save(cast.case_id, Seen.of(plan))
}

// As in "Kestrel 1000.00", in the order that they were entered.
fn debts_in(cast: Cast) -> List<Text> {
  cast.ann.send(Server.ledger.of_case(cast.case_id)).lines.map(it => Text("{it.debtor} {it.owed}"))
}

fn effects(cast: Cast, pasted: Rows) -> List<Effect> {
  cast.ann.send(Server.pastes.preview(cast.case_id, pasted)).map(step => step.effect)
}

test "a row is new, changed or the same, whatever its capitals" with scenarios {
  play(() => {
    cast = set_up_kestrel()
    _ = cast.with_debt(" Émile ", 5)
    _ = Cast { ..cast, case_id: open_case(cast.ann, "Another Company") }.with_debt("Osprey", 10)
    expect effects(cast, rows_of([("KESTREL", 1_250), ("éMILE", 5), ("Osprey", 10)]))
      == [:changed(cast.debt_id, 1_000, 1_250), :same, :new(Owing { debtor: "Osprey", amount: 10 })]
  })
}

test "look-alike or invisible names that are already saved don't stop a paste" with scenarios {
  play(() => {
    cast = set_up_kestrel()
    for debtor in [Name("Mill Lane"), "Mill  Lane", "\u{ad}"] { _ = cast.with_debt(debtor, 5) }
    expect effects(cast, rows_of([("Mill Lane", 6), ("\u{ad}", 6), ("Kestrel", 1_000)]))
      == [:left_out(:several_debts), :left_out(:no_debtor), :same]
  })
}

test "a debtor is pasted twice even if the rows agree, or one can't be used" with scenarios {
  play(() => {
    reading: Reading = each(
      :amount(10),
      :amount(20),
      :missing,
      :unreadable("ten"),
      :several,
      :unpaired_quote("10\""),
    )
    pasted: Rows = [
      Row { number: 1, debtor: "Lark", reading: :amount(10) },
      Row { number: 2, debtor: "lark", reading },
    ]
    found = effects(set_up_kestrel(), pasted)
    expect found[0] == :left_out(:pasted_twice) and found[1] is :left_out(_)
  })
}

test "a row that would change a debt that's fixed, settled or closed is left out"
    with scenarios, test_tabs {
  play(() => {
    cast = set_up_kestrel()
    give_lines(cast, cast.bo, [banks_line])
    _ = cast.with_debt("Heron", 1_000)
    instruct(cast.with_debt("Osprey", 1_000), cast.cy, [])
    raven = cast.with_debt("Raven", 1_000)
    for member in [copy cast.bo, copy cast.cy] { instruct(raven, member, [by(5, "2027-06-01")]) }
    cast.ann.send(accepting(raven, offer(raven, [on(5, "2027-04-01")])))
    for debtor in [Name("Swift"), "Dove"] { cast.ann.send(cast.with_debt(debtor, 1_000).closing()) }
    cast.ann.send(cast.with_debt("Dove", 1_000).closing())

    debtors: [Str] = ["Kestrel", "Osprey", "Raven", "Swift", "Dove"]
    expect effects(cast, rows_of(debtors.map(debtor => (debtor, Amount(9_000)))))
      == [Obstacle.covered, :instructed, :settled, :closed, :several_debts].map(
        it => Effect.left_out(it)
      )
    expect effects(cast, rows_of(debtors.map(debtor => (debtor, Amount(1_000)))))
      == [:same, :same, :same, :same, :left_out(:several_debts)]

    tab = open_pasted(cast, "Kestrel→1\nOsprey→1\nRaven→1\nSwift→1\n\"Mill→Lane\"→1")
    expect rows_shown(tab, ".plan").map(row => Text(row.cut_last('|').1 else "")) == [
      " A member's general instructions cover this debt, so its amount can't change.",
      " The committee has given instructions on this debt, so its amount can't change.",
      " This debt has been settled, so its amount can't change.",
      " This debt has been closed, so its amount can't change.",
      " The name has a line break or a tab in it.",
    ]
    tab.close()

    expect effects(cast, rows_of([("Heron", 9_000)]))[0] is :changed(_, _, _)
    wait(24h * 7)
    later = Cast { ..cast, ann: signed_in("ann") }
    expect effects(later, rows_of([("Heron", 9_000)])) == [:left_out(:covered)]
  })
}

test "a debtor's closed debts are ignored if they have just one other" with scenarios {
  play(() => {
    (cast, pasted) = (set_up_kestrel(), rows_of([("Kestrel", 1_300)]))
    cast.ann.send(cast.closing())
    expect effects(cast, pasted) == [:left_out(:closed)]
    if each(false, true) { cast.ann.send(cast.with_debt("Kestrel", 1_300).closing()) }

    again = cast.with_debt("Kestrel", 1_200)
    expect effects(cast, pasted) == [:changed(again.debt_id, 1_200, 1_300)]
    cast.ann.send(pasting(cast, pasted))
    expect (cast.file().particulars.amount, again.file().particulars.amount) == (1_000, 1_300)
    expect effects(cast, pasted) == [:same]

    _ = cast.with_debt("Kestrel", 5)
    expect effects(cast, pasted) == [:left_out(:several_debts)]
  })
}

test "a settled debt isn't ignored, as a closed one is" with scenarios {
  play(() => {
    (cast, pasted) = (set_up_kestrel(), rows_of([("Kestrel", 1_300)]))
    for member in [copy cast.bo, copy cast.cy] { instruct(cast, member, [by(5, "2027-06-01")]) }
    cast.ann.send(accepting(cast, offer(cast, [on(5, "2027-04-01")])))
    other = cast.with_debt("Kestrel", 1_200)
    expect effects(cast, pasted) == [:left_out(:several_debts)]
    cast.ann.send(other.closing())
    expect effects(cast, pasted) == [:left_out(:settled)]
  })
}

// ## Saving

test "each change is saved as one made by hand, and the same list then does nothing"
    with scenarios {
  play(() => {
    cast = set_up_kestrel()
    _ = cast.with_debt("Wren", 7)
    earlier = cast.events()
    cast.ann.send(pasting(cast, rows_of([("Kestrel", 1_000)])))
    expect cast.file().end_of_wait is none and cast.events() == earlier

    corrected = Particulars { ..disputed, amount: 1_250 }
    for _ in 0..2 {
      cast.ann.send(pasting(cast, rows_of([("Osprey", 10), ("KESTREL", 1_250), ("", 5)])))
      expect debts_in(cast) == ["Kestrel 1250.00", "Wren 7.00", "Osprey 10.00"]
      expect cast.file().particulars == corrected and cast.file().end_of_wait == day("2027-03-08")
      expect cast.events()
        == [Event.corrected_debt(corrected), :entered_debt(owed_by("Osprey", 10))] + earlier
    }
  })
}

table Label   | text: Str       | is_debtor: Bool {
  total       | "Total"         | false
  subtotal    | "Subtotal"      | false
  grand_total | "Grand total"   | false
  gym         | "Total Fitness" | true
  oil         | "Motor Total"   | true
  tote        | "Totalizator"   | true
  hotel       | "Grand"         | true
}

type Pounds = Int where 1 <= it <= 999

data LedgerRow { label: Label, is_upper: Bool, is_spaced: Bool, colon: Colon, amount: Pounds }

table Colon | text: Str {
  absent    | ""
  close     | ":"
  apart     | "\u{a0}:"
}

fn LedgerRow.debtor(self) -> Text {
  name = "{@label.text}{@colon.text}"
  cased = if @is_upper { name.upper_ascii() } else { name }
  if @is_spaced { "\u{200b}{cased.replace(" ", "  ")} " } else { cased }
}

type Ledger = List<LedgerRow> where it.size <= 20

test "a paste adds what a ledger's debtors owe, and none of its totals" (drawn: Ledger)
    with scenarios {
  play(() => {
    cast = set_up_kestrel()
    var pasted = List<Row>(), debtors = Set<Label>(), owed = 1_000
    for i, row in drawn {
      if row.label.is_debtor {
        if not debtors.add(row.label) { continue }
        owed += row.amount
      }

      amount = Amount(money.Money.units(row.amount * 100))
      pasted.push(Row { number: i + 1, debtor: row.debtor(), reading: :amount(amount) })
    }

    cast.ann.send(pasting(cast, Rows(pasted)))
    totals = cast.ann.send(Server.ledger.of_case(cast.case_id)).totals
    expect totals.outstanding?.units == owed * 100 and totals.open_debts == debtors.size + 1
  })
}

test "a pasted amount ends a proposal to close its debt" with scenarios {
  play(() => {
    cast = set_up_kestrel()
    give_lines(cast, cast.bo, [banks_line])
    carrying_out = agreed(cast, cast.closing())
    give_lines(cast, cast.bo, [])
    cast.ann.send(pasting(cast, rows_of([("Kestrel", 90_000)])))
    expect cast.ann.send(carrying_out) fails e and e.message == "This proposal has ended."
  })
}

test "nothing is saved if any row would by now do something else" with scenarios {
  play(() => {
    cast = set_up_kestrel()
    (heron, dove) = (cast.with_debt("Heron", 300), cast.with_debt("Dove", 1))
    _ = cast.with_debt("Dove", 2)
    stale = pasting(cast, rows_of([
      ("Wren", 5), ("Kestrel", 1_250), ("Osprey", 10), ("Heron", 300), ("Dove", 3),
    ]))
    match each(0..9) {
      0 => {
        _ = cast.ann.send(cast.correcting(owed_by("Kestrel", 1_100)))
      }
      1 => { _ = cast.with_debt("osprey", 10) }
      2 => { _ = cast.with_debt("Kestrel", 1_000) }
      3 => { _ = cast.ann.send(heron.correcting(owed_by("Heron", 301))) }
      4 => { _ = cast.ann.send(dove.correcting(owed_by("Pigeon", 1))) }
      5 => instruct(cast, cast.bo, [])
      6 => give_lines(cast, cast.bo, [banks_line])
      7 => cast.ann.send(cast.closing())
      else => {
        // Another debt takes the place of the one that was shown.
        _ = cast.ann.send(cast.correcting(owed_by("Falcon", 1_000)))
        _ = cast.with_debt("Kestrel", 1_000)
      }
    }

    earlier = (debts_in(cast), cast.events())
    expect cast.ann.send(stale) fails e and e.code == "changed_elsewhere"
    expect (debts_in(cast), cast.events()) == earlier
  })
}

test "a change that no row depends on doesn't stop a paste, and isn't undone" with scenarios {
  play(() => {
    cast = set_up_kestrel()
    call = pasting(cast, rows_of([("Kestrel", 1_250)]))
    _ = cast.with_debt("Osprey", 10)
    _ = cast.ann.send(cast.correcting(Particulars { ..disputed, background: "Admitted" }))
    cast.ann.send(call)
    expect cast.file().particulars
      == Particulars { debtor: "Kestrel", amount: 1_250, background: "Admitted" }
  })
}

test "of two pastes that would enter one debtor at the same time, exactly one is saved"
    with scenarios {
  play(() => {
    cast = set_up_kestrel()
    debtors: [Str] = ["Heron", "Wren"]
    both = debtors.map(debtor => pasting(cast, rows_of([(debtor, 5), ("Osprey", 10)])))
    simulate(only: [], () => {
      is_saved = tasks.map_index(2, i => cast.ann.post_call(both[i]).status() == 200)
      expect is_saved[0] != is_saved[1]
      winner = debtors[if is_saved[0] { 0 } else { 1 }]
      expect debts_in(cast) == ["Kestrel 1000.00", "{winner} 5.00", "Osprey 10.00"]
    })
  })
}

test "only the accountant can paste, and an outsider can't tell that there's a case"
    with scenarios {
  play(() => {
    (cast, admin) = (set_up_kestrel(), signed_in("admin"))
    pasted = rows_of([("Osprey", 10)])
    seen = Seen.of(cast.ann.send(Server.pastes.preview(cast.case_id, pasted)))
    expect cast.bo.send(Server.pastes.preview(cast.case_id, pasted)) fails e
      and e.kind is :forbidden
    expect cast.bo.send(Server.pastes.save(cast.case_id, seen)) fails e and e.kind is :forbidden

    ids: [Str] = [cast.case_id, "none"]
    for replies in [
      ids.map(id => admin.post_call(Server.pastes.preview(id, pasted))),
      ids.map(id => admin.post_call(Server.pastes.save(id, seen))),
    ] {
      expect replies.all(it => it.status() == 404) and replies[0].body == replies[1].body
    }

    expect debts_in(cast) == ["Kestrel 1000.00"]
  })
}

// Debtors `first` and on, who each owe 1.
fn numbered(first: Int, count: Size) -> Rows {
  debtors = List.filled_by(count, i => Text("Debtor {first + i}"))
  rows_of(debtors.map(debtor => (debtor[..], Amount(1))))
}

test "the server takes a 500th row, and refuses a 501st" with scenarios {
  play(() => {
    (cast, (others, status, debts)) = (set_up_kestrel(), each((499, 200, 500), (500, 400, 1)))
    call = cast.ann.new_call(pasting(cast, numbered(1, others)))
    extra = `{"row":{"number":0,"debtor":"","figure":"missing"},"effect":{"left_out":"no_debtor"}}`
    expect Call { ..call, body: call.body.replace("[", "[{extra},") }.send().status() == status
    expect debts_in(cast).size == debts
  })
}

test "a row's reading is sent and returned as its figure" with scenarios {
  play(() => {
    cast = set_up_case()
    pasted: Rows = [Row { number: 1, debtor: "Wren", reading: :unpaired_quote("5") }]
    row = `{"number":1,"debtor":"Wren","figure":{"unpaired_quote":"5"}}`
    call = cast.ann.new_call(Server.pastes.preview(cast.case_id, pasted))
    expect call.body.contains(row) and call.send().body.contains(row)
  })
}

test "each change counts toward the daily limit, and a list that doesn't fit saves nothing"
    with scenarios, test_tabs {
  set_time_limit(2m)
  play(() => {
    cast = set_up_kestrel()
    for i, count in [500, 500, 500, 498] { cast.ann.send(pasting(cast, numbered(i * 500, count))) }
    expect cast.ann.send(pasting(cast, numbered(1_998, 3))) fails e
      and e.message
        == "You can make 2,000 changes a day. This would take 3, and you have 2 left, so nothing was saved."
    tab = open_pasted(cast, "Heron→1\nSwift→1\nTern→1")
    tab.click("Save the list")
    expect tab.screen().contains("This would take 3, and you have 2 left")
    expect debts_in(cast).size == 1_999

    cast.ann.send(pasting(cast, rows_of([("Kestrel", 5), ("Debtor 0", 1), ("", 1), ("Wren", 1)])))
    expect cast.with_debt("Osprey", 1) fails e and e.message.contains("2,000 changes a day")
  })
}

// ## Through the page

const list_field = "Debtors and amounts (GBP)"

// An arrow stands for a tab.
pub fn paste_into(tab: BrowserTab, list: Str) {
  tab.click("Paste a list")
  tab.paste(list_field, list.replace("→", "\t"))
}

fn open_pasted(cast: Cast, list: Str) -> BrowserTab {
  tab = cast.ann.open_tab("/cases/{cast.case_id}")
  paste_into(tab, list)
  tab
}

const not_an_amount = "That isn't an amount in GBP above zero, and under a trillion. Write an amount like 1,250.50, with up to two digits after the point."

const unpaired = "It has a quotation mark without its pair."

test "the accountant pastes a list, sees what it would do, and saves it" with scenarios, test_tabs {
  play(() => {
    cast = set_up_kestrel()
    list = "Debtor→Amount\nOsprey→£2,400.50\n\n Heron → 300 "
    (tab, entries) = (open_pasted(cast, list), cast.events().size)
    expect tab.is_visible("2 new, 0 changed, 0 the same, 1 left out")
    expect rows_shown(tab, ".plan") == [
      "1 | Debtor | Amount | Left out | {not_an_amount}",
      "2 | Osprey | £2,400.50 | New | ",
      "4 | Heron | £300 | New | ",
    ]
    expect debts_in(cast).size == 1

    tab.click("Save the list")
    expect tab.is_visible("Saved 2 changes.") and tab.count(css(".paste")) == 0
    expect tab.texts(css(".stats dd"))[..2] == ["£3,700.50", "3 open debts"]

    paste_into(tab, list)
    expect tab.is_visible("0 new, 0 changed, 2 the same, 1 left out")
    expect tab.is_disabled("Save the list") and cast.events().size == entries + 2
    tab.click("Cancel")
    tab.click("Heron")
    expect tab.screen().contains("General instructions can cover this debt from Mar 8, 2027")
    expect not cast.bo.open_tab("/cases/{cast.case_id}").is_visible("Paste a list")
  })
}

test "a changed row shows the old amount, and what's saved is the list as it was last typed"
    with scenarios, test_tabs {
  play(() => {
    cast = set_up_kestrel()
    tab = open_pasted(cast, "Kestrel→£1,000.00")
    expect rows_shown(tab, ".plan") == ["1 | Kestrel | £1,000 | The same | "]
    for amount in ["9", "1,250"] { tab.type(list_field, "KESTREL\t{amount}") }
    expect rows_shown(tab, ".plan") == ["1 | KESTREL | £1,250 | Changed | From £1,000"]
    tab.click("Save the list")
    expect cast.file().particulars == Particulars { ..disputed, amount: 1_250 }
  })
}

test "each row that's left out has its reason" with scenarios, test_tabs {
  play(() => {
    cast = set_up_kestrel()
    for _ in 0..2 { _ = cast.with_debt("Dove", 1) }
    long = "é".repeat(101)
    tab = open_pasted(
      cast,
      "Wren→$50\nSwift→0\nTern→-20\nRook\n→40\nTeal→10→20\n{long}→5\nLark→10\nlark→10\nDove→5\nFinch→75",
    )
    expect tab.is_visible("1 new, 0 changed, 0 the same, 10 left out")
    expect rows_shown(tab, ".plan") == [
      "1 | Wren | $50 | Left out | {not_an_amount}",
      "2 | Swift | 0 | Left out | {not_an_amount}",
      "3 | Tern | -20 | Left out | {not_an_amount}",
      "4 | Rook |  | Left out | It has no amount after a tab.",
      "5 |  | £40 | Left out | It has no debtor.",
      "6 | Teal |  | Left out | It has more than two columns.",
      "7 | {long} | £5 | Left out | The name is over 100 characters.",
      "8 | Lark | £10 | Left out | This debtor is in the list more than once.",
      "9 | lark | £10 | Left out | This debtor is in the list more than once.",
      "10 | Dove | £5 | Left out | This debtor has several debts in the case.",
      "11 | Finch | £75 | New | ",
    ]
    tab.click("Save the list")
    expect debts_in(cast) == ["Kestrel 1000.00", "Dove 1.00", "Dove 1.00", "Finch 75.00"]
  })
}

test "a row with several faults gets the first reason, and an accent is one in either form"
    with scenarios, test_tabs {
  play(() => {
    tab = open_pasted(
      set_up_case().with_debt("Émile", 5),
      "Total→ten\nTotal→5\n→ten\nLark→10\nLark→ten\nWren→5→\"\nEmile→7\nE\u{301}mile→6",
    )
    expect rows_shown(tab, ".plan") == [
      "1 | Total | ten | Left out | It looks like a total. If it's a debt, enter it by hand.",
      "2 | Total | £5 | Left out | It looks like a total. If it's a debt, enter it by hand.",
      "3 |  | ten | Left out | It has no debtor.",
      "4 | Lark | £10 | Left out | This debtor is in the list more than once.",
      "5 | Lark | ten | Left out | {not_an_amount}",
      "6 | Wren | 5 \" | Left out | {unpaired}",
      "7 | Emile | £7 | New | ",
      "8 | E\u{301}mile | £6 | Changed | From £5",
    ]
  })
}

test "two ditto marks don't swallow the rows between them" with scenarios, test_tabs {
  play(() => {
    cast = set_up_kestrel()
    between = List.filled_by(600, i => Text("Debtor {i}→1\n")).join("")
    tab = open_pasted(cast, "Osprey→100\n\"→200\n{between}\"→400\nKestrel→50")
    expect tab.is_visible("This list has 604 rows. Paste up to 500 at a time.")
    expect tab.is_disabled("Save the list")

    tab.click("Cancel")
    paste_into(tab, "Osprey→100\n\"→200\nKestrel→1,400\nHeron→300\n\"→400\nKestrel→50")
    expect rows_shown(tab, ".plan") == [
      "1 | Osprey | £100 | New | ",
      "2 | \" | 200 | Left out | {unpaired}",
      "3 | Kestrel | £1,400 | Left out | This debtor is in the list more than once.",
      "4 | Heron | £300 | New | ",
      "5 | \" | 400 | Left out | {unpaired}",
      "6 | Kestrel | £50 | Left out | This debtor is in the list more than once.",
    ]
    tab.click("Save the list")
    expect tab.texts(css(".stats dd"))[..2] == ["£1,400", "3 open debts"]
    expect debts_in(cast) == ["Kestrel 1000.00", "Osprey 100.00", "Heron 300.00"]
  })
}

test "a line with quotation marks does the same in a list as it does alone"
    with scenarios, test_tabs {
  play(() => {
    lines: [(Str, Text)] = [
      (`"Mill Lane`, `"Mill Lane |  | Left out | ` + unpaired),
      (`Bakery"→200`, `Bakery" | 200 | Left out | ` + unpaired),
      (`The "Crown"→100`, `The "Crown" | £100 | New | `),
      (`"Kestrel"→1,250`, `Kestrel | £1,250 | Changed | From £1,000`),
      (`Pipes 12"→400`, `Pipes 12" | 400 | Left out | ` + unpaired),
    ]
    tab = open_pasted(set_up_kestrel(), lines.map(it => Text(it.0)).join("\n"))
    expect rows_shown(tab, ".plan") == List.filled_by(5, i => Text("{i + 1} | {lines[i].1}"))
    for (line, shown) in lines {
      tab.click("Cancel")
      paste_into(tab, line)
      expect rows_shown(tab, ".plan") == ["1 | {shown}"]
    }
  })
}

test "a name that looks the same is the same debtor" with scenarios, test_tabs {
  play(() => {
    cast = set_up_kestrel()
    _ = cast.with_debt("Mill Lane", 100).with_debt("O'Brien", 200)
    tab = open_pasted(cast, "Mill  Lane→150\nO’Brien→200\nKestrel\u{200b}→1,000\nMill Lane Ltd→5")
    expect tab.is_visible("1 new, 1 changed, 2 the same, 0 left out")
    tab.click("Save the list")
    expect debts_in(cast)
      == ["Kestrel 1000.00", "Mill Lane 150.00", "O'Brien 200.00", "Mill Lane Ltd 5.00"]

    paste_into(tab, "Wren Ltd→1\nWren\u{a0}Ltd→2\n\u{200b}→3")
    expect rows_shown(tab, ".plan").map(row => Text(row.cut_last('|').1 else "")) == [
      " This debtor is in the list more than once.",
      " This debtor is in the list more than once.",
      " It has no debtor.",
    ]
  })
}

test "a ledger's totals are left out, but can be entered by hand" with scenarios, test_tabs {
  play(() => {
    cast = set_up_kestrel()
    tab = open_pasted(cast, "Lark→100\nRook→200\nSubtotal→300\nTotal Fitness→50\nGRAND  TOTAL:→350")
    expect tab.is_visible("3 new, 0 changed, 0 the same, 2 left out")
    expect rows_shown(tab, ".plan")[2]
      == "3 | Subtotal | £300 | Left out | It looks like a total. If it's a debt, enter it by hand."
    tab.click("Save the list")
    expect tab.texts(css(".stats dd"))[..2] == ["£1,350", "4 open debts"]

    _ = cast.with_debt("Total", 5)
    paste_into(tab, "Total→350")
    expect tab.is_visible("0 new, 0 changed, 0 the same, 1 left out")
  })
}

test "500 rows are saved in one click, and 501 are refused whole" with scenarios, test_tabs {
  set_time_limit(2m)
  play(() => {
    cast = set_up_kestrel()
    list = List.filled_by(500, i => Text("Debtor {i}\t{i + 1}\r\n\r\n")).join("")
    tab = open_pasted(cast, "{list}Rook")
    expect tab.is_visible("This list has 501 rows. Paste up to 500 at a time.")
    expect tab.is_disabled("Save the list") and rows_shown(tab, ".plan").is_empty()

    tab.click("Cancel")
    paste_into(tab, list)
    expect tab.is_visible("500 new, 0 changed, 0 the same, 0 left out")
    tab.click("Save the list")
    expect tab.texts(css(".stats dd"))[..2] == ["£126,250", "501 open debts"]
  })
}

test "a change in another window stops the click, whether or not the page has heard of it"
    with scenarios, test_tabs {
  play(() => {
    cast = set_up_kestrel()
    tab = open_pasted(cast, "Kestrel→1,250\nOsprey→10")
    (is_corrected, has_heard) = (each(true, false), each(true, false))
    if not has_heard {
      tab.set_network(:late_request(1s), only: "/_calls/pastes/save")
      tab.click("Save the list")
    }

    if is_corrected {
      _ = cast.ann.send(cast.correcting(Particulars { ..disputed, amount: 1_100 }))
    } else {
      _ = cast.with_debt("Osprey", 10)
    }

    earlier = debts_in(cast)
    wait(10s)
    if has_heard { tab.click("Save the list") }
    expect debts_in(cast) == earlier and tab.count(css(".form-error")) == 1
    expect rows_shown(tab, ".plan")
      == (if is_corrected {
        ["1 | Kestrel | £1,250 | Changed | From £1,100", "2 | Osprey | £10 | New | "]
      } else {
        ["1 | Kestrel | £1,250 | Changed | From £1,000", "2 | Osprey | £10 | The same | "]
      })

    tab.set_network(:ok)
    tab.click("Save the list")
    expect debts_in(cast) == ["Kestrel 1250.00", "Osprey 10.00"]
  })
}

test "a list is saved once, through a double click, a lost reply or a crash"
    with scenarios, test_tabs {
  play(() => {
    cast = set_up_kestrel()
    (tab, entries) = (open_pasted(cast, "Kestrel→1,250\nOsprey→10"), cast.events().size)
    if each(true, false) {
      tab.double_click("Save the list")
    } else {
      tab.set_network(:lost_reply(1))
      tab.click("Save the list")
    }

    if each(false, true) {
      kill()
      start([])
    }

    wait(1m)
    expect debts_in(cast) == ["Kestrel 1250.00", "Osprey 10.00"]
    expect cast.events().size == entries + 2 and tab.count(css(".paste")) == 0
  })
}

test "the list that's on the screen can't be saved once the text has moved on"
    with scenarios, test_tabs {
  play(() => {
    cast = set_up_kestrel()
    tab = open_pasted(cast, "Osprey→10")
    tab.press_in(css(".paste input[type=search]"), "enter")
    tab.set_network(:late_request(1s), only: "/_calls/pastes/preview")
    tab.paste(list_field, "0")
    expect tab.is_disabled("Save the list") and debts_in(cast).size == 1
    wait(5s)
    tab.click("Save the list")
    expect debts_in(cast) == ["Kestrel 1000.00", "Osprey 100.00"]
  })
}

test "a line is shown on a pasted debt, and counts once that has waited" with scenarios, test_tabs {
  play(() => {
    cast = set_up_kestrel()
    give_lines(cast, cast.bo, [banks_line])
    cast.ann.send(pasting(cast, rows_of([("Wren", 800)])))
    wren = Cast { ..cast, debt_id: cast.ann.send(Server.ledger.of_case(cast.case_id)).lines[1].id }
    _ = offer(wren, [on(800, "2027-03-31")])

    // It's 23:55 on March 7.
    wait(24h * 6 + 14h + 55m)
    tab = wren.open_debt_tab(signed_in("bo"))
    expect tab.is_visible("0 of 3 satisfied. A majority is 2.")
    expect tab.texts(css(".terms p"))[..2] == [
      "For debts of up to £5,000, at least 70% within 3 months Not counting yet",
      "No instructions yet",
    ]
    wait(6m)
    expect tab.is_visible("1 of 3 satisfied. A majority is 2.")
    expect not tab.screen().contains("Not counting yet")
  })
}

test "long cells don't push a row's result out of sight, on a phone or a desk"
    with scenarios, test_tabs {
  set_time_limit(2m)
  play(() => {
    (cast, long) = (set_up_kestrel(), "W".repeat(100))
    tab = open_pasted(cast, "{long}→999,999,999,999.99\nRook→{long}")
    for width in [390, 1_280] {
      tab.resize(width, 800)
      expect tab.is_visible("1 new, 0 changed, 0 the same, 1 left out")
      for part in [css("dialog"), css(".plan")] { expect not tab.overflows_horizontally(part) }
    }
  })
}
