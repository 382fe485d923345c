// A line for each of a case's debts, and their totals.
import fields
import server/backend { Now, Request, User }
import server/members { Members }
import ../share/money { Money, add_up }
import ./access { Viewer }
import ./files { DebtFile, MemberStance, ShownOffer }
import ./state { State }
import ../share/support

// In the order that they need attention.
pub type Stage = carried | short | no_offer | settled | closed

pub fn Stage.is_open(self) -> Bool { self is not :settled | :closed }

// `offered` is the total of the offer that was accepted, or else of the leading one. `instructed`
// counts the members who have a sum that still counts, and `needs_you` is for one who hasn't,
// unless they've excluded the debt or withdrawn their sums.
pub data LedgerLine {
  key id: Text,
  debtor: Text,
  owed: Money,
  stage: Stage,
  offered: Money? = none,
  leading_offer: Int? = none,
  instructed: Int? = none,
  needs_you: Bool = false,
}

pub LedgerLine is fields.Fields

// A sum is none if it's too large to hold.
pub data Totals {
  open_debts: Int,
  outstanding: Money?,
  settled_debts: Int,
  settled_for: Money?,
  settled_out_of: Money?,
  carried: Int,
  needing_you: Int,
}

pub data Ledger { lines: List<LedgerLine>, totals: Totals, seats: Int }

export query of_case(user: User, request: Request, now: Now, case_id: Text) -> Ledger {
  state.read_with_accounts(request, (db, accounts) => {
    ledger_for(db, accounts, access.viewer_for(db, user, case_id), now)
  })
}

pub fn ledger_for(db: State, accounts: Members, viewer: Viewer, now: Moment) -> Ledger {
  today = viewer.case.today(now)
  lines = access.debt_ids(db, viewer).map(id => {
    debt = access.debt(db, viewer, id)
    line = LedgerLine {
      id,
      debtor: debt.particulars.debtor,
      owed: debt.particulars.amount,
      stage: :closed,
    }

    match debt.outcome {
      :open => open_line(files.file_for(db, accounts, viewer, id, today))
      :settled(settlement) => LedgerLine {
        ..line,
        stage: :settled,
        offered: support.total(settlement.schedule),
      }
      :closed(_) => line
    }
  })

  Ledger { totals: totals_of(lines), lines, seats: access.seats(db, viewer).size }
}

fn open_line(file: DebtFile) -> LedgerLine {
  leader = leading_offer(file.offers)
  silent = file.members.filter(it => {
    it.tenure is :disabled or it.sums.terms.all(term => term.deadline < file.today)
  })

  LedgerLine {
    id: file.id,
    debtor: file.particulars.debtor,
    owed: file.particulars.amount,
    stage: match leader?.status {
      none => :no_offer
      some(:carried) => :carried
      some(_) => :short
    },
    offered: leader.map(offer => support.total(offer.schedule)),
    leading_offer: leader?.number,
    instructed: file.members.size - silent.size,
    needs_you: silent.any(member => member.is_you and not has_opted_out(member)),
  }
}

fn has_opted_out(member: MemberStance) -> Bool {
  member.instructions is some(own) and own.terms.is_empty()
}

// The newest that has a majority, or else the newest that could still get one.
fn leading_offer(offers: [ShownOffer]) -> ShownOffer? {
  offers.last_where(it => it.status is :carried) else offers.last_where(it => it.status is :short)
}

fn totals_of(lines: [LedgerLine]) -> Totals {
  // Everyone's first screen has the totals of all their cases, so one case mustn't break it.
  claim never panics

  open = lines.filter(line => line.stage.is_open())
  settled = lines.filter(line => line.stage is :settled)
  Totals {
    open_debts: open.size,
    outstanding: add_up(open.map(line => line.owed)),
    settled_debts: settled.size,
    settled_for: add_up(settled.filter_map(line => line.offered)),
    settled_out_of: add_up(settled.map(line => line.owed)),
    carried: open.count(line => line.stage is :carried),
    needing_you: open.count(line => line.needs_you),
  }
}
