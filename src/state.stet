// What the server saves, and the rules that it follows. Rows are held in memory, and each change is
// synced to a log on disk before the reply is sent.
import calls
import server/backend { Request }
import server/members { Members }
import server/private_rows { Private, Reader }
import server/saved_state
import server/store
import ../share/agreement { Answer }
import ./history_rules
import ./holders
import ./roles { Role }
import ./rows {
  Allowance, Case, Debt, Ending, Entry, GeneralInstructions, Offer, Proposal, Seat, Standing,
}
import ./rules

// A form shows the message that follows the `where`.
pub type UserName = Text
  where not it.is_blank() and it.char_count() <= 100, "Enter a name of up to 100 characters."

pub data CaseIndexes { accountant: store.Index<Text> }

pub CaseIndexes is store.Indexes<Text, Case> {
  fn add_keys(edit self, _id: Text, case: Case) { @accountant.add(case.accountant_id) }
}

pub data SeatIndexes {
  holder: store.Index<Text>,
  invited: store.Index<Text>,
  one_each: store.Index<(Text, Text)>,
}

pub SeatIndexes is store.Indexes<(Text, Text), Seat> {
  fn add_keys(edit self, key: (Text, Text), seat: Seat) {
    if seat.holder_id is some(holder_id) {
      @holder.add(holder_id)
    } else {
      @invited.add(seat.email)
    }

    // No address is invited to two seats on a committee.
    @one_each.add_unique((key.0, seat.email))
  }
}

// Whatever belongs to a case has a key that begins with the case's id, and a private row's owner
// is its case.
pub type State {
  // By user id. Show these to others, and not email addresses.
  pub names: store.Table<Text, UserName> = store.Table(),
  pub cases: store.Table<Text, Case, store.InMemory, CaseIndexes> = store.Table(),
  pub seats: store.Table<(Text, Text), Seat, store.InMemory, SeatIndexes> = store.Table(),
  pub debts: store.Table<(Text, Text), Private<Debt>> = store.Table(),

  // By case, debt and seat. A row outlives its seat, and is then ignored.
  pub instructions: store.Table<(Text, Text, Text), Private<Standing>> = store.Table(),

  // Each member's general instructions, by case and seat. These outlive their seat too.
  pub lines: store.Table<(Text, Text), Private<GeneralInstructions>> = store.Table(),

  // By case, debt and number.
  pub offers: store.Table<(Text, Text, Int), Private<Offer>> = store.Table(),
  pub withdrawals: store.Table<(Text, Text, Int), Moment> = store.Table(),
  pub history: store.Table<(Text, Text), Private<Entry>> = store.Table(),

  // By case and number. One that ends by itself has no row in `endings`.
  pub proposals: store.Table<(Text, Int), Private<Proposal>> = store.Table(),
  pub endings: store.Table<(Text, Int), Ending> = store.Table(),

  // By case, proposal and seat. A row outlives its seat, and is then ignored.
  pub answers: store.Table<(Text, Int, Text), Private<Answer>> = store.Table(),

  // By what's limited, and the user or the case that it's limited for.
  pub allowances: store.Table<(Text, Text), Allowance> = store.Table(),
}

pub State is store.Tables

pub const database = saved_state.Database<State>.new()

// Users sign in with an email address that they've shown is theirs. Their session is in a cookie.
pub const store_options: saved_state.Options = saved_state.Options {
  members: members.Options {
    token_transport: :cookie,
    names: :confirmed_emails,
    // So that an admin who leaves can be removed by another.
    top_role: Role.admin.rank(),
  },
  // Each call's reply is kept for a day, even if it changed nothing. This leaves room for the
  // changes that src/allowances.stet allows.
  max_idempotency_keys_per_caller: 5_000,
}

pub State is saved_state.Stored {
  keeps_members = true
  keeps_jobs = true
  staff_role = Role.staff.rank()  // The lowest rank for an export that takes `Staff`.

  // This runs after every change, whichever mutation, job or sign-up made it. If a rule is broken,
  // nothing is saved. Each `proved require` also shows that no mutation can break that rule.
  // src/rules.stet has the rules in the same order. The first that's broken is the one named.
  fn rules(before: State, after: State, edit tx: saved_state.Tx) {
    // A new table won't compile until it's listed here, as a reminder to give it a rule.
    State {
      names,
      cases: _,
      seats: _,
      debts: _,
      instructions: _,
      lines: _,
      offers: _,
      withdrawals: _,
      history: _,
      proposals: _,
      endings: _,
      answers: _,
      allowances: _,
    } = after

    user_id = copy tx.user_id
    address = holders.address_of(tx.members, user_id)

    // ## Names and cases

    only_own_name = names.all_changes(before.names, (member_id, _, _) => member_id == user_id)
    tx.guard_rule(
      "only staff can set someone else's name",
      only_own_name or tx.role >= Role.staff.rank(),
    )

    kept_cases = tx.keeps_rule(
      "a case stays as its accountant opened it",
      rules.cases_are_fixed(before, after, user_id),
    )
    proved require kept_cases

    // ## Seats

    kept_seats = tx.keeps_rule(
      "the accountant makes a seat, and only its invitee takes it",
      rules.seats_are_rightful(before, after, user_id, address),
    )
    proved require kept_seats

    kept_size = tx.keeps_rule(
      "a committee has at most 25 seats",
      rules.committees_are_within_limit(before, after),
    )
    proved require kept_size

    kept_names = tx.keeps_rule(
      "a new creditor's name has no control character",
      rules.new_names_are_one_line(before, after),
    )
    proved require kept_names

    // This can't be proved, since it rests on `tx.new_id` never giving the same id twice.
    tx.guard_rule(
      "a new seat starts with no instructions, lines or answers",
      rules.new_seats_are_blank(before, after),
    )

    // ## Debts

    kept_debts = tx.keeps_rule(
      "only the accountant changes a debt, and only while it's open",
      rules.debts_are_the_accountants(before, after, user_id, private_rows.read_as),
    )
    proved require kept_debts

    kept_particulars = tx.keeps_rule(
      "a debtor and an amount are fixed by the first instructions, or while a line covers them",
      rules.fixed_debts_are_not_restated(before, after, tx.now, private_rows.read_as),
    )
    proved require kept_particulars

    kept_debtors = tx.keeps_rule(
      "a debtor doesn't change until their offers are withdrawn",
      rules.offers_keep_their_debtor(before, after, private_rows.read_as),
    )
    proved require kept_debtors

    kept_waits = tx.keeps_rule(
      "a new debtor or amount starts a debt's wait, and nothing else moves it",
      rules.waits_start_afresh(before, after, tx.now, private_rows.read_as),
    )
    proved require kept_waits

    // This isn't proved, since it rests on proposals being numbered with no gaps.
    tx.guard_rule(
      "a new debtor or amount ends the proposals to close that debt",
      rules.restated_debts_lose_their_proposals(before, after, private_rows.read_as),
    )

    // ## Instructions and lines

    kept_instructions = tx.keeps_rule(
      "only a member changes their own instructions",
      rules.instructions_are_own(before, after, user_id, private_rows.read_as),
    )
    proved require kept_instructions

    kept_lines = tx.keeps_rule(
      "only a member changes their own lines",
      rules.lines_are_own(before, after, user_id),
    )
    proved require kept_lines

    // ## Offers and settlements

    kept_offers = tx.keeps_rule(
      "only the accountant enters or withdraws an offer",
      rules.offers_are_the_accountants(before, after, user_id, private_rows.read_as),
    )
    proved require kept_offers

    kept_majority = tx.keeps_rule(
      "a settlement needs a majority of the whole committee",
      rules.settlements_have_authority(before, after, tx.members, tx.now, private_rows.read_as),
    )
    proved require kept_majority

    kept_disabled_out = tx.keeps_rule(
      "a settlement doesn't count a disabled member's sums",
      rules.settlements_leave_out_the_disabled(before, after, tx.members, private_rows.read_as),
    )
    proved require kept_disabled_out

    // ## Proposals

    kept_proposals = tx.keeps_rule(
      "only the accountant makes or ends a proposal",
      rules.proposals_are_the_accountants(before, after, user_id, private_rows.read_as),
    )
    proved require kept_proposals

    kept_answers = tx.keeps_rule(
      "only a member gives or changes their own answer",
      rules.answers_are_own(before, after, user_id, private_rows.read_as),
    )
    proved require kept_answers

    // ## The record

    kept_records = tx.keeps_rule(
      "offers, proposals, withdrawals and the history are never edited",
      rules.records_are_final(before, after),
    )
    proved require kept_records

    kept_dates = tx.keeps_rule(
      "instructions and offers aren't backdated",
      rules.dates_are_current(before, after, tx.now, private_rows.read_as),
    )
    proved require kept_dates

    by = history_rules.Signature { user_id, address, at: tx.now }
    kept_signatures = tx.keeps_rule(
      "an entry in the history has its real author and time",
      history_rules.entries_are_signed(before, after, by, private_rows.read_as),
    )
    proved require kept_signatures

    kept_history = tx.keeps_rule(
      "every change to a case is in its history",
      history_rules.changes_are_recorded(before, after, by, private_rows.read_as),
    )
    proved require kept_history

    kept_minutes = tx.keeps_rule(
      "every proposal, answer and ending is in the history",
      history_rules.proposals_are_recorded(before, after, by, private_rows.read_as),
    )
    proved require kept_minutes

    kept_line_history = tx.keeps_rule(
      "every change to a member's lines is in the history",
      history_rules.lines_are_recorded(before, after, by, private_rows.read_as),
    )
    proved require kept_line_history

    kept_truth = tx.keeps_rule(
      "the history only tells of changes that were made",
      history_rules.entries_are_true(before, after, by, private_rows.read_as),
    )
    proved require kept_truth

    // ## What needs the committee's agreement

    kept_agreement = tx.keeps_rule(
      "a proposal needs more than half of the seated members",
      rules.carried_proposals_are_agreed(before, after, tx.members, private_rows.read_as),
    )
    proved require kept_agreement

    kept_oversight = tx.keeps_rule(
      "once anyone is seated, appointing, removing and writing off take a proposal",
      rules.appointments_and_removals_are_proposed(
        before, after, user_id, address, private_rows.read_as,
      ) and rules.closings_are_proposed(before, after, tx.now, private_rows.read_as),
    )
    proved require kept_oversight
  }

  // A new release also tests these on all the saved rows, and doesn't start if one is broken.
  fn invariants(before: State, after: State, edit checks: saved_state.Checks) {
    kept_owners = checks.keeps_rule(
      "a private row belongs to the case that it's saved under",
      rules.rows_belong_to_their_case(before, after),
    )
    proved require kept_owners

    kept_one_each = checks.keeps_rule(
      "no person, address or creditor has two seats on a committee",
      rules.seats_are_one_each(before, after),
    )
    proved require kept_one_each
  }
}

pub fn State.is_accountant(self, user_id: Str, case_id: Str) -> Bool {
  // The rules and the code share this function and the next three, so each has a claim of its own.
  claim result == (@cases.row(case_id) is some(case) and case.accountant_id == user_id)

  @cases.get(case_id)?.accountant_id == user_id
}

pub fn State.has_seated_member(self, case_id: Str) -> Bool {
  claim result == (any seat_id: Text { @seats.row((case_id, seat_id))?.holder_id is not none })

  @seats.all().under(case_id).keys().any(key => @seats.get(key)?.holder_id is not none)
}

pub fn State.has_instructions(self, case_id: Str, debt_id: Str) -> Bool {
  claim result == (any seat_id: Text { @instructions.row((case_id, debt_id, seat_id)) is not none })

  @instructions.count_under((case_id, debt_id)) > 0
}

// Whether a debt has an offer that hasn't been withdrawn, even one whose dates have passed.
pub fn State.has_standing_offer(self, case_id: Str, debt_id: Str) -> Bool {
  claim result == (any number: Int {
    @offers.row((case_id, debt_id, number)) is not none
      and @withdrawals.row((case_id, debt_id, number)) is none
  })

  @offers.all().under((case_id, debt_id)).keys().any(key => not @withdrawals.has(key))
}

pub fn opened<T: Copy + Owned>(stored: Private<T>?, reader: Reader) -> T? {
  claim (result is not none) == (stored?.owner == reader.owner)
  claim if stored is some(row) { identical(result, row.read(reader)) }

  (try stored).read(reader)
}

// For a query that needs to know who is disabled, since one that takes `db` can't read the
// accounts. Don't let `answer` fail with an `error.Error`, since src/privacy.stet takes any that
// comes from here for the store's own.
pub fn read_with_accounts<T: Copy + Owned>(
  request: Request,
  answer: pure fn(State, Members) -> T fails calls.CallError,
) -> T {
  accounts = database.members()
  database.read(request, db => answer(db, accounts))
}
