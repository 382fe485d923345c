// The answer to the question that the app is for: does this offer have a majority?
import ../../share/support { OfferStatus, Position, Schedule }

// `children` are the buttons that act on it.
pub view Verdict(status: OfferStatus, schedule: Schedule, committee: [Position], children: view()) {
  <div class="verdict" class.carried={status is :carried} class.short={status is :short}>
    <div role="status">
      <h2>{headline(status)}</h2>
      match status {
        :carried | :short => <Tally schedule={schedule} committee={committee}/>
        :lapsed => <p>"An installment's date has passed, so it can't be accepted."</p>
        :withdrawn => <p>"It can no longer be accepted."</p>
      }
    </div>
    <div class="row">children()</div>
  </div>
}

pub table headline(status: OfferStatus) -> Str {
  :carried   => "Has a majority"
  :short     => "No majority"
  :lapsed    => "Lapsed"
  :withdrawn => "Withdrawn"
}

pub view Tally(schedule: Schedule, committee: [Position]) {
  live satisfied = support.count_satisfied(schedule, committee)

  <div class="tally">
    <Pips filled={@satisfied} seats={committee.size}/>
    <p>
      "{@satisfied} of {committee.size} satisfied. A majority is {support.majority_of(committee.size)}."
    </p>
  </div>
}

// A dot for each seat, with a line after those that a majority needs.
pub view Pips(filled: Int, seats: Size) {
  <span class="pips" aria-hidden="true">
    for seat in 1..=seats {
      <i class.filled={seat <= filled} class.last-needed={seat == support.majority_of(seats)}></i>
    }
  </span>
}
