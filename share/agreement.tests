fn votes_of(count: Size, tenure: Tenure, answer: Answer?) -> List<Vote> {
  List.filled(count, Vote { seat_id: "", creditor: "", tenure, answer })
}

test "a tie, or a committee on which nobody sits, doesn't agree" {
  (against, invited) = (each(none, some(Answer.objects)), votes_of(each(0, 9), :invited, none))
  for (agreeing, others) in [(1, 0), (2, 1), (3, 2)] {
    expect is_agreed(
      votes_of(agreeing, :active, :agrees) + votes_of(others, :active, against) + invited
    )
  }

  for (agreeing, others) in [(0, 0), (0, 1), (1, 1), (2, 2)] {
    expect not is_agreed(
      votes_of(agreeing, :active, :agrees) + votes_of(others, :active, against) + invited
    )
  }
}

test "a disabled member counts in the whole, and not in favor" {
  expect not is_agreed(votes_of(1, :active, :agrees) + votes_of(1, :disabled, :agrees))
  expect is_agreed(votes_of(2, :active, :agrees) + votes_of(1, :disabled, :agrees))
}
