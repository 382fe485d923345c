// Opening a case, and finding the ones that a user is on.
import calls
import text_search
import tzdata
import server/backend { Now, Request, Tx, User }
import ../share/money { Currency }
import ./access { Viewer }
import ./account
import ./history
import ./ledger { Totals }
import ./proposals
import ./rows { Case, Name, Reference }
import ./state { State }

pub data NewCase { company: Name, reference: Reference, currency: Currency, time_zone: Text }

// Returns the new case's id.
export mutation open(user: User, edit db: State, edit tx: Tx, details: NewCase) -> Text {
  NewCase { company, reference, currency, time_zone } = details
  if tzdata.load(time_zone) is none {
    fail calls.invalid("Choose a time zone from the list.", field: "time_zone")
  }

  id = tx.new_id()
  db.cases.insert(id, Case { company, reference, currency, time_zone, accountant_id: user.id })
  history.record(edit db, edit tx, id, :opened)
  id
}

export query time_zones(_user: User, search: Text) -> List<Text> {
  var found = tzdata.names().filter(name => text_search.contains(name.replace("_", " "), search))
  found.truncate(20)
  found
}

// `creditor` is the one that the user sits for, or none if they're the accountant. `unanswered`
// counts the open proposals that await them.
pub data CaseInfo {
  key id: Text,
  company: Text,
  reference: Text,
  currency: Currency,
  time_zone: Text,
  accountant: Text,
  is_accountant: Bool,
  creditor: Text?,
  unanswered: Int,
}

fn info_for(db: State, viewer: Viewer) -> CaseInfo {
  case = viewer.case
  CaseInfo {
    id: viewer.case_id,
    company: case.company,
    reference: case.reference,
    currency: case.currency,
    time_zone: case.time_zone,
    accountant: account.name_of(db, case.accountant_id),
    is_accountant: viewer.is_accountant,
    creditor: access.seat_if_member(db, viewer)?.creditor,
    unanswered: proposals.count_unanswered(db, viewer),
  }
}

export query info(user: User, db: State, case_id: Text) -> CaseInfo {
  info_for(db, access.viewer_for(db, user, case_id))
}

pub data ListedCase { info: CaseInfo, totals: Totals }

export query list(user: User, request: Request, now: Now) -> List<ListedCase> {
  state.read_with_accounts(request, (db, accounts) => {
    access.viewers_for(db, user).map(viewer => ListedCase {
      info: info_for(db, viewer),
      totals: ledger.ledger_for(db, accounts, viewer, now).totals,
    })
  })
}
