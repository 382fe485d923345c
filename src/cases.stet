// Opening a case, and finding the ones that a user is on.
import calls
import text_search
import tzdata
import server/backend { Tx, User }
import ../share/money { Currency }
import ./access
import ./rows { Case, Name, Reference }
import ./state { State }

pub data NewCase { company: Name, reference: Reference, currency: Currency, time_zone: Text }

// Returns the new case's id.
export mutation open(user: User, edit db: State, edit tx: Tx, details: NewCase) -> Text {
  NewCase { company, reference, currency, time_zone } = details
  if tzdata.load(time_zone) is none {
    fail calls.invalid("Choose a time zone from the list.", field: "time_zone")
  }

  id = tx.new_id()
  db.cases.insert(id, Case { company, reference, currency, time_zone, accountant_id: user.id })
  id
}

export query time_zones(_user: User, search: Text) -> List<Text> {
  var found = tzdata.names().filter(name => text_search.contains(name.replace("_", " "), search))
  found.truncate(20)
  found
}

pub data ListedCase { key id: Text, company: Text, reference: Text }

// Gives the newest first.
export query list(user: User, db: State) -> List<ListedCase> {
  access.case_ids(db, user).sorted().reversed().map(id => {
    case = db.cases.get(id) else panic("a case is never removed")
    ListedCase { id, company: case.company, reference: case.reference }
  })
}
