// Proves that a case's queries tell an outsider nothing. Nothing calls this code.
import calls { CallError }
import error
import server/backend { Now, Request, User }
import ../share/pasting { Rows }
import ./access
import ./cases
import ./committee
import ./files
import ./general
import ./history
import ./ledger
import ./pastes
import ./proposals
import ./state { State }

// Every query that takes a case's id, with its other arguments. Add a case for each new one.
pub type Question =
  | info
  | members
  | lines
  | candidates
  | ledger
  | file(debt_id: Text)
  | history(before: Text?)
  | proposals(debt_id: Text?)
  | preview(pasted: Rows)

fn ask(db: State, user: User, request: Request, now: Now, case_id: Str, question: Question) {
  match question {
    :info => { _ = cases.info(user, db, case_id) }
    :members => { _ = committee.members(user, request, case_id) }
    :lines => { _ = general.list(user, request, case_id) }
    :candidates => { _ = general.candidates(user, db, now, case_id) }
    :ledger => { _ = ledger.of_case(user, request, now, case_id) }
    :file(debt_id) => { _ = files.one(user, request, now, case_id, debt_id) }
    :history(before) => { _ = history.page(user, db, case_id, before) }
    :proposals(debt_id) => { _ = proposals.list(user, request, case_id, debt_id) }
    :preview(pasted) => { _ = pastes.preview(user, db, now, case_id, pasted) }
  }
}

pub type Told = no_such_case | internal(error.Error) | something_else

// The refusal is always the same, so it can't show what's in the case, or whether there is one.
pub fn outsiders_are_told_nothing(
  db: State,
  user: User,
  request: Request,
  now: Now,
  case_id: Str,
  question: Question,
) -> ProofOnly<Told> fails nothing {
  // Some of the queries read the State for themselves, so this goes by the one that they read.
  claim result is :no_such_case
    or (result is :internal(failure) and is_the_stores_refusal(failure))
    or (any access.viewer_for(saved) returned _ { access.is_on_case(saved, user.id, case_id) })

  ask(db, user, request, now, case_id, question) catch e {
    return proof_only(
      match e {
        CallError(refusal) if identical(refusal, access.no_such_case()) => Told.no_such_case
        CallError(_) => :something_else
        error.Error(failure) => :internal(failure)
      }
    )
  }

  proof_only(Told.something_else)
}

// As when it's too busy to read. The code that a query gives it to run can't fail in this way.
spec fn is_the_stores_refusal(failure: error.Error) -> Bool {
  any state.read_with_accounts failed error.Error(refusal) { identical(refusal, failure) }
}
