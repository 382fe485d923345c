// Where things go on the chart of an offer. Positions are percentages, from the left and the
// bottom.
import time
import ../../share/money { Money }
import ../../share/support { Position, Schedule, Term }

pub data Frame { start: time.Date, days: Int, step: Money, steps: Int }

// The smallest frame from `start` that has room for every date and sum.
pub fn Frame.around(start: time.Date, dates: [time.Date], most: Money) -> Frame {
  needed = time.days_between(start, dates.max() else start)
  step = round_step(most.units.ceil_div(5))

  // The margin lets the line be seen after its last rise.
  Frame {
    start,
    days: max(needed + needed / 20, 70),
    step: Money.units(step),
    steps: max(most.units.ceil_div(step), 1),
  }
}

// The first of 100, 200, 500, 1,000 and so on that's at least `least`.
fn round_step(least: Int) -> Int {
  var power = 100
  while power * 5 < least { power *= 10 }
  if least <= power { power } else if least <= power * 2 { power * 2 } else { power * 5 }
}

pub fn Frame.x(self, day: time.Date) -> F64 {
  F64(time.days_between(@start, day)) * 100 / F64(@days)
}

pub fn Frame.y(self, sum: Money) -> F64 { F64(sum.units) * 100 / F64(@step.units * @steps) }

pub fn Frame.levels(self) -> List<Money> { List.filled_by(@steps + 1, i => @step * i) }

// Up to four first days of a month, evenly spaced.
pub fn Frame.months(self) -> List<time.Date> {
  apart = (@days / 28).ceil_div(4)
  firsts = List.filled_by(4, i => @start.with_day(1).plus_months(1 + i * apart))
  firsts.filter_map(it => it).filter(day => @x(day) <= 100)
}

// The corners of a line that rises by each installment on its date.
pub fn Frame.stairs(self, schedule: Schedule) -> List<(F64, F64)> {
  var corners: List<(F64, F64)> = [(0, 0)], paid: Money = 0
  for installment in schedule.sorted_by(it => it.due) {
    corners.push((@x(installment.due), @y(paid)))
    paid += installment.amount
    corners.push((@x(installment.due), @y(paid)))
  }

  corners.push((100, @y(paid)))
  corners
}

// Each term that hasn't expired, and who states it. Members who agree share a dot.
pub fn dots(committee: [Position], today: time.Date) -> Map<Term, List<Text>> {
  var found = Map<Term, List<Text>>()
  for position in committee {
    for term in position.terms {
      if term.deadline < today { continue }
      edit creditors = found.get_or_insert(term, [])
      if not creditors.has(position.creditor) { creditors.push(position.creditor) }
    }
  }

  found
}
