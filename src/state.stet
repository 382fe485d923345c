// What the server saves, and the rules that it follows. Rows are held in memory, and each change is
// synced to a log on disk before the reply is sent.
import calls
import time
import server/backend { Request }
import server/members { Members }
import server/private_rows { Private, Reader }
import server/saved_state
import server/store
import ../share/agreement { Answer, Vote }
import ../share/coverage { GeneralLine, Lines }
import ../share/support { Occupant, Position, Tenure, Terms }
import ./history_rules
import ./roles { Role }
import ./rows {
  Allowance, Case, Debt, Ending, Entry, GeneralInstructions, Offer, Proposal, Seat, Standing,
}
import ./rules

// A form shows the message that follows the `where`.
pub type UserName = Text
  where not it.is_blank() and it.char_count() <= 100, "Enter a name of up to 100 characters."

pub data CaseIndexes { accountant: store.Index<Text> }

pub CaseIndexes is store.Indexes<Text, Case> {
  fn add_keys(edit self, _id: Text, case: Case) { @accountant.add(case.accountant_id) }
}

pub data SeatIndexes {
  holder: store.Index<Text>,
  invited: store.Index<Text>,
  one_each: store.Index<(Text, Text)>,
}

pub SeatIndexes is store.Indexes<(Text, Text), Seat> {
  fn add_keys(edit self, key: (Text, Text), seat: Seat) {
    if seat.holder_id is some(holder_id) {
      @holder.add(holder_id)
    } else {
      @invited.add(seat.email)
    }

    // No address is invited to two seats on a committee.
    @one_each.add_unique((key.0, seat.email))
  }
}

// Whatever belongs to a case has a key that begins with the case's id, and a private row's owner
// is its case.
pub type State {
  // By user id. Show these to others, and not email addresses.
  pub names: store.Table<Text, UserName> = store.Table(),
  pub cases: store.Table<Text, Case, store.InMemory, CaseIndexes> = store.Table(),
  pub seats: store.Table<(Text, Text), Seat, store.InMemory, SeatIndexes> = store.Table(),
  pub debts: store.Table<(Text, Text), Private<Debt>> = store.Table(),

  // By case, debt and seat. A row outlives its seat, and is then ignored.
  pub instructions: store.Table<(Text, Text, Text), Private<Standing>> = store.Table(),

  // Each member's general instructions, by case and seat. These outlive their seat too.
  pub lines: store.Table<(Text, Text), Private<GeneralInstructions>> = store.Table(),

  // By case, debt and number.
  pub offers: store.Table<(Text, Text, Int), Private<Offer>> = store.Table(),
  pub withdrawals: store.Table<(Text, Text, Int), Moment> = store.Table(),
  pub history: store.Table<(Text, Text), Private<Entry>> = store.Table(),

  // By case and number. One that ends by itself has no row in `endings`.
  pub proposals: store.Table<(Text, Int), Private<Proposal>> = store.Table(),
  pub endings: store.Table<(Text, Int), Ending> = store.Table(),

  // By case, proposal and seat. A row outlives its seat, and is then ignored.
  pub answers: store.Table<(Text, Int, Text), Private<Answer>> = store.Table(),

  // By what's limited, and the user or the case that it's limited for.
  pub allowances: store.Table<(Text, Text), Allowance> = store.Table(),
}

pub State is store.Tables

pub const database = saved_state.Database<State>.new()

// Users sign in with an email address that they've shown is theirs. Their session is in a cookie.
pub const store_options: saved_state.Options = saved_state.Options {
  members: members.Options {
    token_transport: :cookie,
    names: :confirmed_emails,
    // So that an admin who leaves can be removed by another.
    top_role: Role.admin.rank(),
  },
  // Each call's reply is kept for a day, even if it changed nothing. This leaves room for the
  // changes that src/allowances.stet allows.
  max_idempotency_keys_per_caller: 5_000,
}

pub State is saved_state.Stored {
  keeps_members = true
  keeps_jobs = true
  staff_role = Role.staff.rank()  // The lowest rank for an export that takes `Staff`.

  // This runs after every change, whichever mutation, job or sign-up made it. If a rule is broken,
  // nothing is saved. Each `proved require` also shows that no mutation can break that rule.
  fn rules(before: State, after: State, edit tx: saved_state.Tx) {
    // A new table won't compile until it's listed here, as a reminder to give it a rule.
    State {
      names,
      cases: _,
      seats: _,
      debts: _,
      instructions: _,
      lines: _,
      offers: _,
      withdrawals: _,
      history: _,
      proposals: _,
      endings: _,
      answers: _,
      allowances: _,
    } = after

    user_id = copy tx.user_id
    address = address_of(tx.members, user_id)

    only_own_name = names.all_changes(before.names, (member_id, _, _) => member_id == user_id)
    tx.guard_rule(
      "only staff can set someone else's name",
      only_own_name or tx.role >= Role.staff.rank(),
    )

    kept_cases = tx.keeps_rule(
      "a case stays as its accountant opened it",
      rules.cases_are_fixed(before, after, user_id),
    )
    proved require kept_cases

    kept_seats = tx.keeps_rule(
      "the accountant makes a seat, and only its invitee takes it",
      rules.seats_are_rightful(before, after, user_id, address),
    )
    proved require kept_seats

    kept_size = tx.keeps_rule(
      "a committee has at most 25 seats",
      rules.committees_are_within_limit(before, after),
    )
    proved require kept_size

    kept_names = tx.keeps_rule(
      "a new creditor's name has no control character",
      rules.new_names_are_one_line(before, after),
    )
    proved require kept_names

    // This can't be proved, since it rests on `tx.new_id` never giving the same id twice.
    tx.guard_rule(
      "a new seat starts with no instructions, lines or answers",
      rules.new_seats_are_blank(before, after),
    )

    kept_debts = tx.keeps_rule(
      "only the accountant changes a debt, and only while it's open",
      rules.debts_are_the_accountants(before, after, user_id, private_rows.read_as),
    )
    proved require kept_debts

    kept_particulars = tx.keeps_rule(
      "a debtor and an amount are fixed by the first instructions, or while a line covers them",
      rules.instructed_debts_are_fixed(before, after, tx.now, private_rows.read_as),
    )
    proved require kept_particulars

    kept_instructions = tx.keeps_rule(
      "only a member changes their own instructions",
      rules.instructions_are_own(before, after, user_id, private_rows.read_as),
    )
    proved require kept_instructions

    kept_lines = tx.keeps_rule(
      "only a member changes their own lines",
      rules.lines_are_own(before, after, user_id),
    )
    proved require kept_lines

    kept_offers = tx.keeps_rule(
      "only the accountant enters or withdraws an offer",
      rules.offers_are_the_accountants(before, after, user_id, private_rows.read_as),
    )
    proved require kept_offers

    kept_debtors = tx.keeps_rule(
      "a debtor doesn't change until their offers are withdrawn",
      rules.offers_keep_their_debtor(before, after, private_rows.read_as),
    )
    proved require kept_debtors

    kept_majority = tx.keeps_rule(
      "a settlement needs a majority of the whole committee",
      rules.settlements_have_authority(before, after, tx.members, tx.now, private_rows.read_as),
    )
    proved require kept_majority

    kept_disabled_out = tx.keeps_rule(
      "a settlement doesn't count a disabled member's sums",
      rules.settlements_leave_out_the_disabled(before, after, tx.members, private_rows.read_as),
    )
    proved require kept_disabled_out

    kept_proposals = tx.keeps_rule(
      "only the accountant makes or ends a proposal",
      rules.proposals_are_the_accountants(before, after, user_id, private_rows.read_as),
    )
    proved require kept_proposals

    kept_answers = tx.keeps_rule(
      "only a member gives or changes their own answer",
      rules.answers_are_own(before, after, user_id, private_rows.read_as),
    )
    proved require kept_answers

    kept_records = tx.keeps_rule(
      "offers, proposals, withdrawals and the history are never edited",
      rules.records_are_final(before, after),
    )
    proved require kept_records

    kept_dates = tx.keeps_rule(
      "instructions and offers aren't backdated",
      rules.dates_are_current(before, after, tx.now, private_rows.read_as),
    )
    proved require kept_dates

    kept_waits = tx.keeps_rule(
      "a new debtor or amount starts a debt's wait, and nothing else moves it",
      rules.waits_start_afresh(before, after, tx.now, private_rows.read_as),
    )
    proved require kept_waits

    // This isn't proved, since it rests on proposals being numbered with no gaps.
    tx.guard_rule(
      "a new debtor or amount ends the proposals to close that debt",
      rules.restated_debts_lose_their_proposals(before, after, private_rows.read_as),
    )

    by = history_rules.Signature { user_id, address, at: tx.now }
    kept_signatures = tx.keeps_rule(
      "an entry in the history has its real author and time",
      history_rules.entries_are_signed(before, after, by, private_rows.read_as),
    )
    proved require kept_signatures

    kept_history = tx.keeps_rule(
      "every change to a case is in its history",
      history_rules.changes_are_recorded(before, after, by, private_rows.read_as),
    )
    proved require kept_history

    kept_minutes = tx.keeps_rule(
      "every proposal, answer and ending is in the history",
      history_rules.proposals_are_recorded(before, after, by, private_rows.read_as),
    )
    proved require kept_minutes

    kept_line_history = tx.keeps_rule(
      "every change to a member's lines is in the history",
      history_rules.lines_are_recorded(before, after, by, private_rows.read_as),
    )
    proved require kept_line_history

    kept_truth = tx.keeps_rule(
      "the history only tells of changes that were made",
      history_rules.entries_are_true(before, after, by, private_rows.read_as),
    )
    proved require kept_truth

    kept_agreement = tx.keeps_rule(
      "a proposal needs more than half of the seated members",
      rules.carried_proposals_are_agreed(before, after, tx.members, private_rows.read_as),
    )
    proved require kept_agreement

    kept_oversight = tx.keeps_rule(
      "once anyone is seated, appointing, removing and writing off take a proposal",
      rules.appointments_and_removals_are_proposed(
        before, after, user_id, address, private_rows.read_as,
      ) and rules.closings_are_proposed(before, after, tx.now, private_rows.read_as),
    )
    proved require kept_oversight
  }

  // A new release also tests these on all the saved rows, and doesn't start if one is broken.
  fn invariants(before: State, after: State, edit checks: saved_state.Checks) {
    kept_owners = checks.keeps_rule(
      "a private row belongs to the case that it's saved under",
      rules.rows_belong_to_their_case(before, after),
    )
    proved require kept_owners

    kept_one_each = checks.keeps_rule(
      "no person, address or creditor has two seats on a committee",
      rules.seats_are_one_each(before, after),
    )
    proved require kept_one_each
  }
}

pub fn State.is_accountant(self, user_id: Str, case_id: Str) -> Bool {
  // The rules and the code share this function and the next three, so each has a claim of its own.
  claim result == (@cases.row(case_id) is some(case) and case.accountant_id == user_id)

  @cases.get(case_id)?.accountant_id == user_id
}

pub fn State.has_seated_member(self, case_id: Str) -> Bool {
  claim result == (any seat_id: Text { @seats.row((case_id, seat_id))?.holder_id is not none })

  @seats.all().under(case_id).keys().any(key => @seats.get(key)?.holder_id is not none)
}

pub fn State.has_instructions(self, case_id: Str, debt_id: Str) -> Bool {
  claim result == (any seat_id: Text { @instructions.row((case_id, debt_id, seat_id)) is not none })

  @instructions.count_under((case_id, debt_id)) > 0
}

// Whether a debt has an offer that hasn't been withdrawn, even one whose dates have passed.
pub fn State.has_standing_offer(self, case_id: Str, debt_id: Str) -> Bool {
  claim result == (any number: Int {
    @offers.row((case_id, debt_id, number)) is not none
      and @withdrawals.row((case_id, debt_id, number)) is none
  })

  @offers.all().under((case_id, debt_id)).keys().any(key => not @withdrawals.has(key))
}

// What one seat would accept for a debt. `lines` has the line that each term came from, or is empty
// if they're the member's own.
pub data Sums { terms: Terms = [], lines: Lines = [] }

// This takes no account of whether the member is disabled.
pub fn State.sums_of(self, reader: Reader, debt_id: Str, seat_id: Str, today: time.Date) -> Sums {
  spec own_row = opened(@instructions.row((reader.owner, debt_id, seat_id)), reader)
  spec given = opened(@lines.row((reader.owner, seat_id)), reader)
  spec subject = opened(@debts.row((reader.owner, debt_id)), reader)

  // A member's own instructions replace all their lines, whatever they say.
  claim if own_row is some(row) and not row.is_dropped {
    result.terms == row.instructions.terms and result.lines.is_empty()
  } else {
    result.terms.size == result.lines.size
  }

  // Otherwise their lines count on an open debt that has waited, and is within the line's limit.
  claim every line: GeneralLine {
    result.lines.has(line)
      == (own_row?.is_dropped != false
        and given is some(general)
        and general.lines.has(line)
        and subject is some(debt)
        and debt.outcome is :open
        and debt.particulars.amount <= line.limit
        and (if debt.stated_on is some(day) { today.day_number() - day.day_number() >= 7 }))
  }

  // And each one's sum is what the line asks of this debt today.
  claim every i, line in result.lines {
    subject is some(debt) and result.terms[i] == line.term_for(debt.particulars.amount, today)
  }

  standing = opened(@instructions.get((reader.owner, debt_id, seat_id)), reader)
  if rows.in_force(standing) is some(own) { return Sums { terms: own.terms } }
  general = opened(@lines.get((reader.owner, seat_id)), reader) else return Sums {}
  debt = opened(@debts.get((reader.owner, debt_id)), reader) else return Sums {}
  if debt.outcome is not :open or not debt.has_waited(today) { return Sums {} }
  owed = debt.particulars.amount
  lines = general.lines.filter(line => owed <= line.limit)
  Sums { terms: lines.map(line => line.term_for(owed, today)), lines }
}

// A member with no instructions on a debt is never taken to support an offer that pays less, or
// later, than one of their lines says, or that's for a larger debt, or one that they've had under
// a week to exclude.
pub proof fn lines_are_never_stretched(
  db: State,
  reader: Reader,
  debt_id: Str,
  seat_id: Str,
  today: time.Date,
  schedule: support.Schedule,
) {
  spec sums = db.sums_of(reader, debt_id, seat_id, today)

  require opened(db.instructions.row((reader.owner, debt_id, seat_id)), reader)?.is_dropped != false
  require support.satisfies(schedule, sums.terms)

  claim opened(db.debts.row((reader.owner, debt_id)), reader) is some(debt)
    and opened(db.lines.row((reader.owner, seat_id)), reader) is some(general)
    and (if debt.stated_on is some(day) { time.days_between(day, today) >= 7 })
    and (any line in general.lines, deadline: time.Date {
      debt.particulars.amount <= line.limit
        and coverage.is_months_after(deadline, line.months, today)
        and support.paid_by(schedule, deadline).units * 100
          >= debt.particulars.amount.units * line.percent
    })
}

// Whether any member's line covers a debt, even a disabled member's.
pub fn State.is_covered(self, reader: Reader, debt_id: Str, today: time.Date) -> Bool {
  claim result == (any seat_id: Text {
    @seats.row((reader.owner, seat_id)) is not none
      and not @sums_of(reader, debt_id, seat_id, today).lines.is_empty()
  })

  claim result == @is_under_a_line(reader, debt_id, today)

  seat_ids = @seats.all().under(reader.owner).keys().map(key => key.1)
  prove every seat_id in seat_ids {
    if @sums_of(reader, debt_id, seat_id, today) returns sums and not sums.lines.is_empty() {
      sums.lines.has(sums.lines[0]) and @is_under_a_line(reader, debt_id, today)
    }
  }

  seat_ids.any(seat_id => not @sums_of(reader, debt_id, seat_id, today).lines.is_empty())
}

// The same in terms of the rows alone, for claims that can't assume that `sums_of` returns.
pub spec fn State.is_under_a_line(self, reader: Reader, debt_id: Str, today: time.Date) -> Bool {
  opened(@debts.row((reader.owner, debt_id)), reader) is some(debt)
    and debt.outcome is :open
    and (if debt.stated_on is some(day) { today.day_number() - day.day_number() >= 7 })
    and (any seat_id: Text, line: GeneralLine {
      @seats.row((reader.owner, seat_id)) is not none
        and opened(@instructions.row((reader.owner, debt_id, seat_id)), reader)?.is_dropped != false
        and opened(@lines.row((reader.owner, seat_id)), reader) is some(general)
        and general.lines.has(line)
        and debt.particulars.amount <= line.limit
    })
}

// Where every seat on a case's committee stands on a debt right now. `reader` is the case's.
pub fn State.committee_on(
  self,
  accounts: Members,
  reader: Reader,
  debt_id: Str,
  today: time.Date,
) -> List<Position> {
  // The rules and the code both count by this, so only these claims would notice a mistake in it.
  spec seats = @seats.all().under(reader.owner).to_list()
  claim result.size == @seats.count_under(reader.owner)
  claim every i in 0..result.size {
    ((_, seat_id), seat) = seats[i]
    result[i].creditor == seat.creditor
      and result[i].occupant == Occupant { email: seat.email, tenure: tenure_of(accounts, seat) }
      and (if tenure_of(accounts, seat) is :disabled {
        result[i].terms.is_empty() and result[i].lines.is_empty()
      } else {
        result[i].terms == @sums_of(reader, debt_id, seat_id, today).terms
          and result[i].lines == @sums_of(reader, debt_id, seat_id, today).lines
      })
  }

  claim rules.omits_disabled(self, accounts, reader.owner, result)

  @seats.all().under(reader.owner).to_list().map(((key, seat)) => {
    tenure = tenure_of(accounts, seat)
    sums = if tenure is :disabled { Sums {} } else { @sums_of(reader, debt_id, key.1, today) }
    Position {
      creditor: seat.creditor,
      terms: sums.terms,
      occupant: Occupant { email: seat.email, tenure },
      lines: sums.lines,
    }
  })
}

// A proposal, unless it has been carried out or withdrawn, its seat or its debt has gone, or that
// debt has another debtor or amount.
pub fn State.open_proposal(self, reader: Reader, number: Int) -> Proposal? {
  spec key = (reader.owner, number)
  claim if result is not none { identical(result, opened(@proposals.row(key), reader)) }
  claim (result is not none) == @is_pending(reader, number)

  case_id = reader.owner
  if @endings.has((case_id, number)) { return none }
  proposal = try opened(@proposals.get((case_id, number)), reader)
  is_open = match proposal {
    :appoint(_, _) => true
    :remove(seat_id, creditor, _) => @seats.get((case_id, seat_id))?.creditor == creditor
    :close(debt_id, _) => opened(@debts.get((case_id, debt_id)), reader) is some(debt)
      and debt.outcome is :open
      and number > debt.earlier_proposals
  }

  if is_open { proposal } else { none }
}

// This and `has_majority_for` are opaque, or they would swamp the proofs about `carry_out`.
spec fn State.is_pending(self, reader: Reader, number: Int) -> Bool {
  opaque
  key = (reader.owner, number)
  @endings.row(key) is none
    and (match opened(@proposals.row(key), reader) {
      none => false
      some(:appoint(_, _)) => true
      some(:remove(id, creditor, _)) => @seats.row((reader.owner, id))?.creditor == creditor
      some(:close(id, _)) => opened(@debts.row((reader.owner, id)), reader) is some(debt)
        and debt.outcome is :open
        and number > debt.earlier_proposals
    })
}

// Where every seat on a case's committee stands on a proposal right now.
pub fn State.votes_on(self, accounts: Members, reader: Reader, number: Int) -> List<Vote> {
  spec seats = @seats.all().under(reader.owner).to_list()
  claim result.size == @seats.count_under(reader.owner)
  claim every i in 0..result.size {
    ((_, seat_id), seat) = seats[i]
    result[i].creditor == seat.creditor
      and result[i].tenure == tenure_of(accounts, seat)
      and result[i].answer == opened(@answers.row((reader.owner, number, seat_id)), reader)
  }

  @seats.all().under(reader.owner).to_list().map(((key, seat)) => Vote {
    seat_id: key.1,
    creditor: seat.creditor,
    tenure: tenure_of(accounts, seat),
    answer: opened(@answers.get((key.0, number, key.1)), reader),
  })
}

pub fn State.has_agreed(self, accounts: Members, reader: Reader, number: Int) -> Bool {
  claim result == @has_majority_for(accounts, reader, number)

  agreement.is_agreed(@votes_on(accounts, reader, number))
}

spec fn State.has_majority_for(self, accounts: Members, reader: Reader, number: Int) -> Bool {
  opaque
  agreement.is_agreed(@votes_on(accounts, reader, number))
}

pub fn opened<T: Copy + Owned>(stored: Private<T>?, reader: Reader) -> T? {
  claim (result is not none) == (stored?.owner == reader.owner)
  claim if stored is some(row) { identical(result, row.read(reader)) }

  (try stored).read(reader)
}

// A user's email address, spelled as a seat has it. Nobody can sign in until they've shown that the
// address is theirs, apart from the admin that ADMIN_EMAIL adds.
pub fn address_of(accounts: Members, user_id: Str) -> Text? {
  // The rules and the code both go by this. If it dropped a tag or a dot, they would both let
  // someone take a seat that was meant for another mailbox.
  claim if result is some(address) {
    accounts.get(user_id) is some(account) and address.equals_no_case_ascii(account.name)
  }

  accounts.get(user_id).map(account => account.name.lower_ascii())
}

pub fn tenure_of(accounts: Members, seat: Seat) -> Tenure {
  claim (result is :invited) == (seat.holder_id is none)
  claim (result is :disabled)
    == (seat.holder_id is some(id) and accounts.get(id) is some(account) and account.disabled)

  holder_id = seat.holder_id else return :invited
  if accounts.get(holder_id)?.disabled == true { :disabled } else { :active }
}

// For a query that needs to know who is disabled, since one that takes `db` can't read the
// accounts. Don't let `answer` fail with an `error.Error`, since src/privacy.stet takes any that
// comes from here for the store's own.
pub fn read_with_accounts<T: Copy + Owned>(
  request: Request,
  answer: pure fn(State, Members) -> T fails calls.CallError,
) -> T {
  accounts = database.members()
  database.read(request, db => answer(db, accounts))
}
