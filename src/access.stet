// Who may see and do what. Queries and mutations get their rows from here, and don't test the user
// themselves.
import server/backend { User }
import ./state { State }

// The ids of the cases that a user is on.
pub fn case_ids(db: State, user: User) -> List<Text> {
  db.cases.all_with_key(it => it.accountant, user.id).keys()
}
