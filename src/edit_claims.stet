// Ways to claim that a function changed nothing else. Nothing here is built.
import server/backend { Tx }
import ./state { State }

// The history and the allowances go with every change, so each of these three leaves them free.
pub spec fn edits_only_history(before: State, after: State) -> Bool {
  identical(after, State { ..before, history: after.history, allowances: after.allowances })
}

pub spec fn edits_only_debts(before: State, after: State) -> Bool {
  edits_only_history(State { ..before, debts: after.debts }, after)
}

pub spec fn edits_only_seats(before: State, after: State) -> Bool {
  edits_only_history(State { ..before, seats: after.seats }, after)
}

// The caller, the time and the accounts are as they were. Mail may have been queued.
pub spec fn is_same_call(before: Tx, after: Tx) -> Bool {
  after.user_id == before.user_id
    and after.now == before.now
    and identical(after.members, before.members)
}
