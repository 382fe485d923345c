// The answer to the question that the app is for: does this offer have a majority?
import ../../share/support { OfferStatus, Position, Schedule }

// `children` are the buttons that act on it.
pub view Verdict(status: OfferStatus, schedule: Schedule, committee: [Position], children: view()) {
  <div class="verdict" class.carried={status is :carried} class.short={status is :short}>
    <div role="status">
      <h2>{headline(status)}</h2>
      match status {
        :carried | :short => <Tally schedule={schedule} committee={committee}/>
        :lapsed => <p>"An installment's date has passed, so it can't be accepted."</p>
        :withdrawn => <p>"It can no longer be accepted."</p>
      }
    </div>
    <div class="row">children()</div>
  </div>
}

pub table headline(status: OfferStatus) -> Str {
  :carried   => "Has a majority"
  :short     => "No majority"
  :lapsed    => "Lapsed"
  :withdrawn => "Withdrawn"
}

// A dot for each seat, with a line after those that a majority needs.
pub view Tally(schedule: Schedule, committee: [Position]) {
  live satisfied = support.count_satisfied(schedule, committee)
  live needed = support.majority_of(committee.size)

  <div class="tally">
    <span class="pips" aria-hidden="true">
      for seat in 1..=committee.size {
        <i class.filled={seat <= @satisfied} class.last-needed={seat == @needed}></i>
      }
    </span>
    <p>"{@satisfied} of {committee.size} satisfied. A majority is {@needed}."</p>
  </div>
}
