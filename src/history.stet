// Each case's history, by which the committee can see all that has been done in its name.
import server/backend { Tx, User }
import server/private_rows { Private }
import ./access { Viewer }
import ./account
import ./allowances
import ./edit_claims { edits_only_history, is_same_call }
import ./notices
import ./rows { Entry, Event }
import ./state { State }

// Adds to the history, and mails those who should hear of it.
pub fn record(edit db: State, edit tx: Tx, case_id: Str, event: Event, debt_id: Str? = none) {
  // These are all that a mutation's proof needs, so it doesn't have to look at the mail.
  claim edits_only_history(old db, db) and is_same_call(old tx, tx)
  claim if succeeds { has_one_more(old db, db, tx, case_id, event, debt_id) }

  // Every change to a case comes through here, so this bounds what one account can save in a day.
  claim if succeeds {
    made = allowances.used(db, ("changes", tx.user_id), tx.now)
    made == allowances.used(old db, ("changes", tx.user_id), tx.now) + 1 and made <= 2_000
  }

  allowances.charge_for_change(edit db, tx.user_id, tx.now)
  entry = Entry { at: tx.now, author_id: tx.user_id, event, debt_id }
  db.history.insert((case_id, tx.new_id()), Private(case_id, entry))
  notices.announce(edit db, edit tx, case_id, event)
}

// Whether the history has gained just this entry.
pub spec fn has_one_more(
  before: State,
  after: State,
  tx: Tx,
  case_id: Str,
  event: Event,
  debt_id: Str?,
) -> Bool {
  any id: Text {
    before.history.row((case_id, id)) is none
      and after.history.differs_only_at(before.history, (case_id, id))
      and identical(
        after.history.row((case_id, id)),
        some(Private(case_id, Entry { at: tx.now, author_id: tx.user_id, event, debt_id })),
      )
  }
}

// How many copies of this entry the history has gained.
pub spec fn times_told(
  before: State,
  after: State,
  tx: Tx,
  case_id: Str,
  event: Event,
  debt_id: Str?,
) -> Int? {
  told = Private(case_id, Entry { at: tx.now, author_id: tx.user_id, event, debt_id })
  after.history.sum_change(before.history, row => if row == told { 1 } else { 0 })
}

pub data DebtLink { id: Text, debtor: Text }

pub data Line { key id: Text, at: Moment, author: Text, event: Event, debt: DebtLink? }

// `older` is what to pass as `before` for the following page, if there is one.
pub data HistoryPage { lines: List<Line>, older: Text? }

const page_size = 50

// Gives the newest first.
export query page(user: User, db: State, case_id: Text, before: Text?) -> HistoryPage {
  viewer = access.viewer_for(db, user, case_id)
  newest_first = db.history.all().under(case_id).reversed()
  found = newest_first.page(before else "", page_size, (key, stored) => {
    line_for(db, viewer, key.1, try viewer.read(stored))
  })

  HistoryPage { lines: found.items, older: found.next }
}

fn line_for(db: State, viewer: Viewer, id: Str, entry: Entry) -> Line {
  debt = entry.debt_id.map(debt_id => DebtLink {
    id: debt_id,
    debtor: access.debt(db, viewer, debt_id).particulars.debtor,
  })

  Line { id, at: entry.at, author: account.name_of(db, entry.author_id), event: entry.event, debt }
}
