// Whether the committee agrees to one of the accountant's proposals.
import ./support
import ./support { Tenure }

pub type Answer = agrees | objects

// Where one seat on the committee stands on a proposal.
pub data Vote { key seat_id: Text, creditor: Text, tenure: Tenure, answer: Answer? }

// Unlike a settlement, a proposal doesn't count a seat that hasn't been taken.
pub fn count_seated(votes: [Vote]) -> Size { votes.count(vote => vote.tenure is not :invited) }

pub fn count_agreeing(votes: [Vote]) -> Size {
  votes.count(vote => vote.tenure is :active and vote.answer is some(:agrees))
}

pub fn is_agreed(votes: [Vote]) -> Bool {
  claim result == agreeing_outnumber_the_rest(votes)

  count_agreeing(votes) >= support.majority_of(count_seated(votes))
}

// The rest are the seated members who are disabled, object or have said nothing. This is opaque,
// or its counts would swamp the proofs about `carry_out`.
spec fn agreeing_outnumber_the_rest(votes: [Vote]) -> Bool {
  opaque
  seated = votes.filter(it => it.tenure is not :invited)
  seated.count(it => it.tenure is not :disabled and it.answer is some(:agrees))
    > seated.count(it => it.tenure is :disabled or it.answer is not some(:agrees))
}
