// A line for each of a case's debts, and their totals.
import fields
import server/backend { Now, User }
import ../share/money { Money }
import ./access { Viewer }
import ./files { DebtFile }
import ./state { State }

// In the order that they need attention.
pub type Stage = no_offer | closed

pub data LedgerLine { key id: Text, debtor: Text, owed: Money, stage: Stage }

pub LedgerLine is fields.Fields

pub data Ledger { lines: List<LedgerLine> }

export query of_case(user: User, db: State, now: Now, case_id: Text) -> Ledger {
  viewer = access.viewer_for(db, user, case_id)
  today = viewer.case.today(now)
  Ledger {
    lines: access.debt_ids(db, viewer).map(id => line_for(files.file_for(db, viewer, id, today))),
  }
}

fn line_for(file: DebtFile) -> LedgerLine {
  stage: Stage = if file.outcome is :open { :no_offer } else { :closed }
  LedgerLine { id: file.id, debtor: file.particulars.debtor, owed: file.particulars.amount, stage }
}
