// An offer's running total, drawn against the members' sums. It meets those on or under its line.
import locale
import time
import ../../share/money { Amount, Currency, Money }
import ../../share/support { Position, Schedule, Term }
import ./amounts { format_money, format_round_sum }
import ./plot { Frame }
import ./wording { format_term }

pub view Chart(
  owed: Amount,
  committee: [Position],
  offer: Schedule?,
  currency: Currency,
  today: time.Date,
) {
  live dots = plot.dots(committee, today)
  live frame = frame_for(owed, @dots.keys(), offer, today)

  if @dots.is_empty() and offer is none { return }
  <figure class="chart">
    <div class="plot">
      <Axes frame={@frame} currency={currency}/>
      <div class="owed" style.bottom="{@frame.y(owed).round_to(2)}%">
        <span>"Owed: {format_money(owed, currency)}"</span>
      </div>
      if offer is some(schedule) { <Stairs corners={@frame.stairs(schedule)}/> }
      for term, creditors in @dots {
        is_met = offer is some(schedule) and support.meets(schedule, term)
        label: Text = "{creditors.join(", ")}: {format_term(term, currency)}"
        <span
          class="dot"
          class.met={is_met}
          role="img"
          aria-label={label}
          data-tip={label}
          style.left="{@frame.x(term.deadline).round_to(2)}%"
          style.bottom="{@frame.y(term.sum).round_to(2)}%"
        >
          if creditors.size > 1 { "{creditors.size}" }
        </span>
      }
    </div>
    <figcaption>
      <span><i class="dot"></i>"A member's sum, at its deadline"</span>
      if offer is not none {
        <span><i class="dot met"></i>"Met by the offer"</span>
        <span><i class="line"></i>"Total offered by each date"</span>
      }
    </figcaption>
  </figure>
}

fn frame_for(owed: Amount, terms: [Term], offer: Schedule?, today: time.Date) -> Frame {
  var dates = terms.map(it => it.deadline)
  var most: Money = max(owed, terms.map(it => it.sum).max() else owed)
  if offer is some(schedule) {
    dates.append(schedule.map(it => it.due))
    most = max(most, support.total(schedule))
  }

  Frame.around(today, dates, most)
}

view Axes(frame: Frame, currency: Currency) {
  for i, level in frame.levels() key i {
    <div class="level" style.bottom="{frame.y(level).round_to(2)}%" aria-hidden="true">
      <span>{format_round_sum(level, currency)}</span>
    </div>
  }
  for i, month in frame.months() key i {
    <span class="month" style.left="{frame.x(month).round_to(2)}%" aria-hidden="true">
      "{locale.date(month, :short_month)} {month.year}"
    </span>
  }
}

// The drawing is stretched to fit, so the text and the dots are laid over it and not put in it.
view Stairs(corners: [(F64, F64)]) {
  live points = corners.map(((x, y)) => "{x.to_fixed(2)},{(100 - y).to_fixed(2)}").join(" ")

  <svg viewBox="0 0 100 100" preserveAspectRatio="none" aria-hidden="true">
    <polygon points="{@points} 100,100"/>
    <polyline points={@points}/>
  </svg>
}
