// Compares acceptances with a plain model. The model is written from SPEC.md and NOTES.md, and
// shares no code with the server.
import calls
import server/scenarios { kill, move_clock, start, wait }
import ../share/coverage { up_to }
import ../share/money { Amount }
import ../share/support { by, on }
import ./acceptance { accepting, settlement_of }
import ./account { signed_in }
import ./committee { appointing, resign_from, take_first_seat }
import ./general { give_lines }
import ./helpers { Cast, owed_by, set_up_case }
import ./instructions { go_back_to_lines, instructing }
import ./main { play }
import ./offers { offer, offering }
import ./people { set_disabled_for }
import ./proposals { agreed, removing }
import ./rows
import ./state { held_by }

// ## The model

type Person = bo | cy | di

// A sum in hundreds, by a day of March. There are few of each, so that they often tie.
type Hundreds = Int where 1 <= it <= 3
type March = Int where 1 <= it <= 4
type Dated = (Hundreds, March)
type Few = List<Dated> where it.size <= 2

// The debt is 1,000 or 1,000.01, so a line with the low limit only covers the first.
type OneOrTwo = Int where 1 <= it <= 2
data Line { has_low_limit: Bool, tens_of_percent: Hundreds, months: OneOrTwo }
type Lines = List<Line> where it.size <= 2

// `asks` has a key for each person who holds a seat. Days are counted on from March, so April 1
// is 32.
data Model {
  asks: Map<Person, List<Dated>>,
  has_own: Set<Person> = Set(),
  lines: Map<Person, List<Line>> = Map(),
  was_instructed: Bool = false,
  pennies_owed: Int = 100_000,
  covered_from: Int = 8,
  disabled: Set<Person> = Set(),
  has_empty_seat: Bool = false,
  // each one's payments, and whether it's withdrawn
  offers: List<(List<(Hundreds, Int)>, Bool)> = [],
  today: Int = 1,
}

fn Model.new() -> Model {
  Model { asks: Map.of(Person.all, person => (person, List<Dated>())) }
}

fn Model.covering(self, person: Person) -> List<Line> {
  if @has_own.has(person) or @today < @covered_from { return [] }
  lines = @lines.get(person) else return []
  lines.filter(line => not line.has_low_limit or @pennies_owed <= 100_000)
}

fn Model.hundreds_paid(self, number: Int, deadline: Int) -> Int {
  @offers[number - 1].0.filter(it => it.1 <= deadline).sum(it => Int(it.0))
}

fn Model.is_in_favor(self, person: Person, number: Int) -> Bool {
  asks = @asks.get(person) else return false
  meets_an_ask = asks.any(((sum, deadline)) => @hundreds_paid(number, deadline) >= sum)
  meets_a_line = @covering(person).any(line => {
    pennies_paid = @hundreds_paid(number, @today + [31, 61][line.months - 1]) * 10_000
    pennies_paid * 10 >= @pennies_owed * line.tens_of_percent
  })

  not @disabled.has(person) and (meets_an_ask or meets_a_line)
}

// Only those who are `counted` can be in favor.
fn Model.may_accept(self, number: Int, counted: [Person] = Person.all) -> Bool {
  (payments, is_withdrawn) = @offers[number - 1]
  in_favor = counted.count(person => @is_in_favor(person, number))
  others = @asks.size - in_favor + (if @has_empty_seat { 1 } else { 0 })
  in_favor > others and not is_withdrawn and payments.all(it => it.1 >= @today)
}

// ## Taking a step in both

type Step =
  | ask(Person, Few)
  | give_lines(Person, Lines)
  | go_back(Person)
  | change_amount
  | enter_for_april(Dated)
  | leave_or_rejoin(Person)
  | disable_or_enable(Person)
  | toggle_empty_seat
  | enter(first: Dated, rest: Few)
  | withdraw_newest
  | edit_background
  | next_day
  | restart

type Steps = List<Step> where it.size <= 12

fn amount_of(dated: Dated) -> Amount { [Amount(100), 200, 300][dated.0 - 1] }

// Everyone who can agrees to the change. Returns whether that was enough.
fn changes_committee(cast: Cast, model: Model, call: calls.ExportCall<()>) -> Bool {
  if model.asks.is_empty() {
    cast.ann.send(call)
    return true
  }

  clients = [copy cast.bo, copy cast.cy, copy cast.di]
  able = model.asks.keys().filter(person => not model.disabled.has(person))
  is_enough = able.size > model.asks.size - able.size
  carrying_out = agreed(cast, call, able.map(person => clients[Int(person)]))
  expect cast.ann.post_call(carrying_out).status() == if is_enough { 200 } else { 400 }
  is_enough
}

fn Step.play(self, edit cast: Cast, edit model: Model) {
  Cast { ann, case_id, debt_id, .. } = copy cast
  (clients, creditors) = ([copy cast.bo, copy cast.cy, copy cast.di], ["Bank", "Dyers", "Haulage"])
  match self {
    // Someone who is disabled can't sign in.
    :ask(person, _) | :give_lines(person, _) | :go_back(person) | :leave_or_rejoin(person)
      if model.disabled.has(person) => {}
    :ask(person, asks) => if model.asks.get(person) is some(saved) {
      terms = asks.map(it => by(amount_of(it), "2027-03-0{it.1}"))
      call = instructing(cast, clients[Int(person)], terms)
      is_valid = asks.all(it => it.1 >= model.today or saved.has(it))
      expect clients[Int(person)].post_call(call).status() == if is_valid { 200 } else { 400 }
      if is_valid {
        model.asks[person] = asks
        model.has_own.add(person)
        model.was_instructed = true
      }
    }
    :give_lines(person, lines) => if model.asks.has(person) {
      give_lines(cast, clients[Int(person)], lines.map(line => {
        up_to(
          if line.has_low_limit { 1_000 } else { 2_000 },
          line.tens_of_percent * 10,
          line.months,
        )
      }))

      model.lines[person] = lines
    }
    :go_back(person) => if model.asks.has(person) {
      go_back_to_lines(cast, clients[Int(person)])
      model.asks[person] = []
      _ = model.has_own.swap_remove(person)
    }
    :change_amount => {
      is_fixed = model.was_instructed or Person.all.any(it => not model.covering(it).is_empty())
      is_rise = model.pennies_owed == 100_000
      call = cast.correcting(owed_by("Kestrel", if is_rise { 1_000.01 } else { 1_000 }))
      expect ann.post_call(call).status() == if is_fixed { 400 } else { 200 }
      if not is_fixed {
        model.pennies_owed += if is_rise { 1 } else { -1 }
        model.covered_from = model.today + 7
      }
    }
    :enter_for_april(dated) => {
      _ = offer(cast, [on(amount_of(dated), "2027-04-0{dated.1}")])
      model.offers.push(([(dated.0, 31 + dated.1)], false))
    }
    :leave_or_rejoin(person) => if model.asks.swap_remove(person) is not none {
      resign_from(clients[Int(person)], case_id, creditors[Int(person)])
      _ = model.lines.swap_remove(person)
      _ = model.has_own.swap_remove(person)
    } else if changes_committee(
      cast,
      model,
      appointing(case_id, creditors[Int(person)], person.name),
    ) {
      take_first_seat(clients[Int(person)])
      model.asks[person] = []
    }
    :disable_or_enable(person) => if model.disabled.swap_remove(person) {
      set_disabled_for(person.name, false)
      match person {
        :bo => cast.bo = signed_in("bo")
        :cy => cast.cy = signed_in("cy")
        :di => cast.di = signed_in("di")
      }
    } else {
      set_disabled_for(person.name)
      model.disabled.add(person)
    }
    :toggle_empty_seat => {
      call = if model.has_empty_seat {
        removing(cast, "Weavers")
      } else {
        appointing(case_id, "Weavers", "ed")
      }

      if changes_committee(cast, model, call) { model.has_empty_seat = not model.has_empty_seat }
    }
    :enter(first, rest) => {
      payments: List<Dated> = [first] + rest
      call = offering(cast, payments.map(it => on(amount_of(it), "2027-03-0{it.1}")))
      is_valid = payments.all(it => it.1 >= model.today)
      expect ann.post_call(call).status() == if is_valid { 200 } else { 400 }
      if is_valid {
        model.offers.push((payments.map(it => (it.0, Int(it.1))), false))
      }
    }
    :withdraw_newest => {
      newest = model.offers.size
      call = Server.offers.withdraw(case_id, debt_id, newest)
      expect ann.post_call(call).status() == if model.offers[newest - 1].1 { 400 } else { 200 }
      model.offers[newest - 1].1 = true
    }
    :edit_background => {
      particulars = cast.file().particulars
      _ = ann.send(cast.correcting(rows.Particulars {
        ..particulars,
        background: "{particulars.background}More. ",
      }))
    }
    :next_day => {
      wait(24h)
      model.today += 1
    }
    :restart => {
      kill()
      start([])
    }
  }
}

fn compare_with_model(take first_cast: Cast, take first_model: Model, steps: [Step]) {
  var cast = first_cast, model = first_model
  for step in steps {
    step.play(edit cast, edit model)
    for shown in cast.file().offers {
      expect (shown.status is :carried) == model.may_accept(shown.number)
      if shown.status is not :carried { expect ann_accepts(cast, shown.number) == 400 }
    }
  }

  expect cast.file().offers.size == model.offers.size and settlement_of(cast) is none
  for number in 1..=model.offers.size {
    if not model.may_accept(number) { continue }
    expect ann_accepts(cast, number) == 200 and settlement_of(cast)?.offer_number == number
    break
  }
}

fn ann_accepts(cast: Cast, number: Int) -> Int {
  cast.ann.post_call(accepting(cast, number)).status()
}

// ## The tests

// Starting from a bare majority makes most steps matter.
const opening: List<Step> = [
  :ask(:bo, [(2, 3)]),
  :ask(:cy, [(1, 2), (3, 4)]),
  :enter((1, 2), [(1, 3)]),
]

test "an offer can be accepted just when a plain model says so" (steps: Steps) with scenarios {
  set_time_limit(2m)
  play(() => compare_with_model(set_up_case(), Model(), opening + steps))
}

// Two lines make a bare majority from March 2, by when one's deadline has just reached the offer.
const opening_with_lines: List<Step> = [
  :give_lines(:bo, [Line { has_low_limit: true, tens_of_percent: 2, months: 1 }]),
  :give_lines(:cy, [Line { has_low_limit: false, tens_of_percent: 1, months: 2 }]),
  :enter_for_april((2, 2)),
]

test "lines count just when the plain model says so" (steps: Steps, has_waited: Bool)
    with scenarios {
  set_time_limit(2m)
  play(() => {
    move_clock(24h * -6)
    cast = set_up_case()
    move_clock(24h * 6)
    first_night: List<Step> = if has_waited { [:next_day] } else { [] }
    compare_with_model(
      cast,
      Model { ..Model(), covered_from: 2 },
      opening_with_lines + first_night + steps,
    )
  })
}

// Every kind of step, with asks that do and don't support the opening's offer.
const interruptions: List<Step> = [
  :ask(:cy, []),
  :ask(:cy, [(1, 3)]),
  :ask(:di, [(3, 2)]),
  :ask(:di, [(1, 4)]),
  :give_lines(:di, [Line { has_low_limit: false, tens_of_percent: 1, months: 1 }]),
  :go_back(:cy),
  :change_amount,
  :enter_for_april((3, 1)),
  :leave_or_rejoin(:cy),
  :leave_or_rejoin(:di),
  :disable_or_enable(:cy),
  :disable_or_enable(:di),
  :toggle_empty_seat,
  :enter((3, 4), []),
  :withdraw_newest,
  :edit_background,
  :next_day,
  :restart,
]

test "an old screen's acceptance goes through just while the supporters it showed are a majority"
    with scenarios {
  set_time_limit(2m)
  play(() => {
    var cast = set_up_case()
    var model = Model()
    for step in opening { step.play(edit cast, edit model) }

    // Di comes round before the accountant looks, or afterward, or not at all.
    (coming_round, turn) = (Step.ask(:di, [(2, 4)]), each(0..3))
    if turn == 0 { coming_round.play(edit cast, edit model) }
    (pressed, shown) = (accepting(cast, 1), Person.all.filter(it => model.is_in_favor(it, 1)))
    if turn == 1 { coming_round.play(edit cast, edit model) }
    interruptions[each(0..interruptions.size)].play(edit cast, edit model)
    expect cast.ann.post_call(pressed).status()
      == if model.may_accept(1, shown) { 200 } else { 400 }
  })
}

test "nothing that others do to an open debt stops a member from withdrawing their sums"
    with scenarios {
  set_time_limit(2m)
  play(() => {
    var cast = set_up_case()
    var model = Model()
    for step in opening { step.play(edit cast, edit model) }
    withdrawing = instructing(cast, cast.bo, [])
    interruptions[each(0..interruptions.size)].play(edit cast, edit model)
    _ = cast.bo.send(withdrawing)
    expect cast.file().committee[0] == held_by("bo", "Bank", [])
  })
}
