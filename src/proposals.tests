import server/scenarios { TestClient }
import ./debts { Cast }

pub fn open_proposals(cast: Cast) -> List<OpenProposal> {
  cast.ann.send(Server.proposals.list(cast.case_id, none))
}

// The call that `member` would send from a page that's up to date.
pub fn answering(
  member: TestClient,
  case_id: Str,
  number: Int,
  given: Answer,
) -> calls.ExportCall<()> {
  listed = member.send(Server.proposals.list(case_id, none))
  seen = listed.first_where(it => it.number == number)?.yours?.answer
  Server.proposals.answer(case_id, number, Seen.of(seen), given)
}

// Makes a proposal by `call`, has `members` agree to it, and returns the call that carries it out.
// They're all three unless they're given.
pub fn agreed(
  cast: Cast,
  call: calls.ExportCall<()>,
  members: List<TestClient>? = none,
) -> calls.ExportCall<()> {
  cast.ann.send(call)
  number = open_proposals(cast).last()?.number else panic("nothing was proposed")
  for member in members else [copy cast.bo, copy cast.cy, copy cast.di] {
    member.send(answering(member, cast.case_id, number, :agrees))
  }

  Server.proposals.carry_out(cast.case_id, number)
}

pub fn put_through(cast: Cast, call: calls.ExportCall<()>, members: List<TestClient>? = none) {
  cast.ann.send(agreed(cast, call, members))
}

pub fn removing(
  cast: Cast,
  creditor: Str,
  reason: rows.Reason = "Sold its claim",
) -> calls.ExportCall<()> {
  Server.committee.remove(cast.case_id, committee.seat_of(cast.ann, cast.case_id, creditor), reason)
}
