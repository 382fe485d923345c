// What the server saves, and the rules that it follows. Rows are held in memory, and each change is
// synced to a log on disk before the reply is sent.
import server/members
import server/private_rows { Private, Reader }
import server/saved_state
import server/store
import ../share/support { Position }
import ./roles { Role }
import ./rows { Case, Debt, Entry, Offer, Seat, Settlement, Standing }
import ./rules { Author }

// A form shows the message that follows the `where`.
pub type UserName = Text
  where not it.is_blank() and it.char_count() <= 100, "Enter a name of up to 100 characters."

pub data CaseIndexes { accountant: store.Index<Text> }

pub CaseIndexes is store.Indexes<Text, Case> {
  fn add_keys(edit self, _id: Text, case: Case) { @accountant.add(case.accountant_id) }
}

pub data SeatIndexes {
  holder: store.Index<Text>,
  invited: store.Index<Text>,
  one_each: store.Index<(Text, Text)>,
}

pub SeatIndexes is store.Indexes<(Text, Text), Seat> {
  fn add_keys(edit self, key: (Text, Text), seat: Seat) {
    if seat.holder_id is some(holder_id) {
      @holder.add(holder_id)
    } else {
      @invited.add(seat.email)
    }

    // An account has one address, so this keeps anyone from having two seats on a committee.
    @one_each.add_unique((key.0, seat.email))
  }
}

// Whatever belongs to a case has a key that begins with the case's id, and a private row's owner
// is its case.
pub type State {
  // By user id. Show these to others, and not email addresses.
  pub names: store.Table<Text, UserName> = store.Table(),
  pub cases: store.Table<Text, Case, store.InMemory, CaseIndexes> = store.Table(),
  pub seats: store.Table<(Text, Text), Seat, store.InMemory, SeatIndexes> = store.Table(),
  pub debts: store.Table<(Text, Text), Private<Debt>> = store.Table(),

  // By case, debt and seat. A row outlives its seat, and is then ignored.
  pub instructions: store.Table<(Text, Text, Text), Private<Standing>> = store.Table(),

  // By case, debt and number.
  pub offers: store.Table<(Text, Text, Int), Private<Offer>> = store.Table(),
  pub withdrawals: store.Table<(Text, Text, Int), Moment> = store.Table(),
  pub history: store.Table<(Text, Text), Private<Entry>> = store.Table(),
}

pub State is store.Tables

pub const database = saved_state.Database<State>.new()

// Users sign in with an email address that they've shown is theirs. Their session is in a cookie.
pub const store_options: saved_state.Options = saved_state.Options {
  members: members.Options {
    token_transport: :cookie,
    names: :confirmed_emails,
    // So that an admin who leaves can be removed by another. Any admin can then demote or disable
    // the rest, so say that in your README.
    top_role: Role.admin.rank(),
  },
}

pub State is saved_state.Stored {
  keeps_members = true
  keeps_jobs = true
  staff_role = Role.staff.rank()  // The lowest rank for an export that takes `Staff`.

  // This runs after every change, whichever mutation, job or sign-up made it. If a rule is broken,
  // nothing is saved. Each `proved require` also shows that no mutation can break that rule.
  fn rules(before: State, after: State, edit tx: saved_state.Tx) {
    State { names, cases, seats, debts, instructions, offers, withdrawals, history } = after

    only_own_name = names.all_changes(before.names, (member_id, _, _) => member_id == tx.user_id)
    tx.guard_rule(
      "only staff can set someone else's name",
      only_own_name or tx.role >= Role.staff.rank(),
    )

    cases_are_kept = cases.all_changes(before.cases, (_, old_case, new_case) => {
      rules.allows_case(tx.user_id, old_case, new_case)
    })

    kept_cases = tx.keeps_rule("a case stays with the accountant who opened it", cases_are_kept)
    proved require kept_cases

    address = address_of(tx.members, tx.user_id)
    seats_are_kept = seats.all_changes(before.seats, (key, old_seat, new_seat) => {
      rules.allows_seat(before.author(tx.user_id, key.0), address, old_seat, new_seat)
    })

    kept_seats =
      tx.keeps_rule("the accountant makes a seat, and only its invitee takes it", seats_are_kept)
    proved require kept_seats

    debts_are_kept = debts.all_changes(before.debts, (key, old_row, new_row) => {
      reader = private_rows.read_as(key.0)
      rules.allows_debt(
        before.author(tx.user_id, key.0),
        opened(old_row, reader),
        opened(new_row, reader),
      )
    })

    kept_debts =
      tx.keeps_rule("only the accountant changes a debt, and only while it's open", debts_are_kept)
    proved require kept_debts

    debts_are_fixed = debts.all_changes(before.debts, (key, old_row, new_row) => {
      reader = private_rows.read_as(key.0)
      old_row is none
        or not before.has_instructions(key.0, key.1)
        or rules.stays_same_debt(opened(old_row, reader), opened(new_row, reader))
    })

    kept_fixed =
      tx.keeps_rule("a debtor and an amount are fixed by the first instructions", debts_are_fixed)
    proved require kept_fixed

    are_own = instructions.all_changes(before.instructions, ((case_id, debt_id, seat_id), _, _) => {
      debt = opened(before.debts.get((case_id, debt_id)), private_rows.read_as(case_id))
      rules.allows_instructions(tx.user_id, before.seats.get((case_id, seat_id)), debt)
    })

    kept_own = tx.keeps_rule("only a member changes their own instructions", are_own)
    proved require kept_own

    are_by_accountant = offers.all_changes(before.offers, ((case_id, debt_id, _), _, _) => {
      before.may_handle_offers(tx.user_id, private_rows.read_as(case_id), debt_id)
    })
      and withdrawals.all_changes(before.withdrawals, ((case_id, debt_id, _), _, _) => {
        before.may_handle_offers(tx.user_id, private_rows.read_as(case_id), debt_id)
      })

    kept_offers =
      tx.keeps_rule("only the accountant enters or withdraws an offer", are_by_accountant)
    proved require kept_offers

    are_final = offers.all_old_rows(before.offers, _ => false)
      and withdrawals.all_old_rows(before.withdrawals, _ => false)
    kept_final =
      tx.keeps_rule("an offer never changes, and a withdrawal is never undone", are_final)
    proved require kept_final

    have_authority = debts.all_changes(before.debts, ((case_id, debt_id), _, new_row) => {
      reader = private_rows.read_as(case_id)
      opened(new_row, reader)?.outcome is not some(:settled(settlement))
        or before.authorizes(settlement, reader, debt_id, tx.now)
    })

    kept_authority =
      tx.keeps_rule("a settlement needs a majority of the whole committee", have_authority)
    proved require kept_authority

    kept_history =
      tx.keeps_rule("the history is never edited", history.all_old_rows(before.history, _ => false))
    proved require kept_history

    is_recorded = seats.all_changes(before.seats, (key, _, _) => after.has_news(before, key.0))
      and debts.all_changes(before.debts, (key, _, _) => after.has_news(before, key.0))
      and instructions.all_changes(
        before.instructions,
        (key, _, _) => after.has_news(before, key.0),
      )
      and offers.all_changes(before.offers, (key, _, _) => after.has_news(before, key.0))
      and withdrawals.all_changes(before.withdrawals, (key, _, _) => after.has_news(before, key.0))
    kept_recorded = tx.keeps_rule("every change to a case is in its history", is_recorded)
    proved require kept_recorded
  }
}

pub fn State.is_accountant(self, user_id: Str, case_id: Str) -> Bool {
  @cases.get(case_id)?.accountant_id == user_id
}

pub fn State.has_instructions(self, case_id: Str, debt_id: Str) -> Bool {
  @instructions.count_under((case_id, debt_id)) > 0
}

// Where every seat on a case's committee stands on a debt right now. `reader` is the case's.
pub fn State.committee_on(self, reader: Reader, debt_id: Str) -> List<Position> {
  // The rules and the code both count by this, so only these claims would notice a mistake in it.
  spec seats = @seats.all().under(reader.owner).to_list()
  claim result.size == @seats.count_under(reader.owner)
  claim every i in 0..result.size {
    result[i].terms
      == (opened(
        @instructions.row((reader.owner, debt_id, seats[i].0.1)),
        reader,
      )?.instructions.terms else [])
  }

  @seats.all().under(reader.owner).to_list().map(((key, seat)) => {
    standing = opened(@instructions.get((key.0, debt_id, key.1)), reader)
    Position { creditor: seat.creditor, terms: standing?.instructions.terms else [] }
  })
}

fn opened<T: Copy + Owned>(stored: Private<T>?, reader: Reader) -> T? {
  claim (result is not none) == (stored?.owner == reader.owner)

  (try stored).read(reader)
}

// Whether `settlement` is of an offer that's live, and that the committee supports as it stands
// now.
fn State.authorizes(
  self,
  settlement: Settlement,
  reader: Reader,
  debt_id: Str,
  now: Moment,
) -> Bool {
  case = @cases.get(reader.owner) else return false
  offer_key = (reader.owner, debt_id, settlement.offer_number)
  opened(@offers.get(offer_key), reader)?.schedule == settlement.schedule
    and not @withdrawals.has(offer_key)
    and not support.has_lapsed(settlement.schedule, case.today(now))
    and settlement.accepted_at == now
    and settlement.committee == @committee_on(reader, debt_id)
    and support.has_majority(settlement.schedule, settlement.committee)
}

fn State.may_handle_offers(self, user_id: Str, reader: Reader, debt_id: Str) -> Bool {
  debt = opened(@debts.get((reader.owner, debt_id)), reader)
  @is_accountant(user_id, reader.owner) and debt?.outcome is some(:open)
}

fn State.has_news(self, before: State, case_id: Str) -> Bool {
  @history.count_under(case_id) > before.history.count_under(case_id)
}

fn State.author(self, user_id: Str, case_id: Str) -> Author {
  Author { id: user_id, is_accountant: @is_accountant(user_id, case_id) }
}

// A user's email address, spelled as a seat has it. Nobody has an account until they've shown that
// its address is theirs.
pub fn address_of(accounts: members.Members, user_id: Str) -> Text? {
  accounts.get(user_id).map(account => account.name.lower_ascii())
}
