// Whether the committee agrees to one of the accountant's proposals.
import ./support
import ./support { Tenure }

pub type Answer = agrees | objects

// Where one seat on the committee stands on a proposal.
pub data Vote { key seat_id: Text, creditor: Text, tenure: Tenure, answer: Answer? }

// Unlike a settlement, a proposal doesn't count a seat that hasn't been taken.
pub fn count_seated(votes: [Vote]) -> Size { votes.count(vote => vote.tenure is not :invited) }

pub fn count_agreeing(votes: [Vote]) -> Size {
  votes.count(vote => vote.tenure is :active and vote.answer is some(:agrees))
}

pub fn is_agreed(votes: [Vote]) -> Bool {
  // Those who agree outnumber all who are disabled, object or have said nothing.
  spec seated = votes.filter(it => it.tenure is not :invited)
  claim result
    == (seated.count(it => it.tenure is not :disabled and it.answer is some(:agrees))
      > seated.count(it => it.tenure is :disabled or it.answer is not some(:agrees)))

  count_agreeing(votes) >= support.majority_of(count_seated(votes))
}
