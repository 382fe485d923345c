// Email about what happens in a case. It names no debtor and no sum, since mail isn't private.
import calls
import error
import json { Json }
import smtp
import server/backend { Tx }
import server/jobs
import server/mail
import ./allowances { spend }
import ./edit_claims { is_same_call }
import ./holders
import ./mail_settings { Mailer }
import ./rows { Event, Proposal, Seat }
import ./state { database, State }

// `case_id` is none for someone who can't open the case.
data Notice { to: Text, subject: Text, news: Text, case_id: Text? }

Notice is Json { is_saved = true }

data Notices {}

Notices is jobs.Queue {
  name = "notices"
  Value = Notice
}

fn queue(edit tx: Tx, case_id: Str, notice: Notice) { Notices {}.add(edit tx, case_id, notice) }

// Tells everyone on the case about an event that they need to know of, apart from whoever did it.
pub fn announce(edit db: State, edit tx: Tx, case_id: Str, event: Event) {
  news = news_of(event) else return
  if event is :entered_debt(_) and not spend(edit db, ("new debts", case_id), 1, tx.now) { return }
  tell_everyone_else(db, edit tx, case_id, news)
}

fn tell_everyone_else(db: State, edit tx: Tx, case_id: Str, news: Str) {
  claim is_same_call(old tx, tx)

  case = db.cases.get(case_id) else panic("a case is never removed")
  holder_ids = db.seats.all().under(case_id).values().filter_map(seat => seat.holder_id)
  for user_id in holder_ids + [case.accountant_id] {
    if user_id == tx.user_id { continue }
    to = holders.address_of(tx.members, user_id) else continue
    queue(edit tx, case_id, Notice { to, subject: subject_for(case.company), news, case_id })
  }
}

fn news_of(event: Event) -> Text? {
  match event {
    :appointed(creditor, email) => "{creditor} ({email}) has been appointed to the committee."
    :declined(creditor) => "{creditor} has declined its seat on the committee."
    :resigned(creditor) => "{creditor} has resigned from the committee."
    :removed(creditor, _) => "The accountant has removed {creditor} from the committee."
    :entered_debt(_) => "There are new debts that need your instructions."
    :entered_offer(_, _) =>
      "A debtor has made an offer. It's counted against your standing instructions."
    :accepted(_, satisfied, seats) =>
      "The accountant has accepted an offer that satisfied {satisfied} of {seats}."
    :closed_debt(_) => "The accountant has closed a debt without a settlement."
    :proposed(_, proposal) =>
      "The accountant proposes to {gist_of(proposal)}. Please agree or object."
    :opened
      | :answered(_, _, _)
      | :withdrew_proposal(_)
      | :took_seat(_)
      | :corrected_debt(_)
      | :gave_instructions(_, _)
      | :instructed(_, _)
      | :excluded_debt(_)
      | :returned_to_lines(_)
      | :gave_lines(_, _)
      | :withdrew_offer(_) => none
  }
}

fn gist_of(proposal: Proposal) -> Text {
  match proposal {
    :appoint(creditor, email) => "appoint {creditor} ({email}) to the committee"
    :remove(_, creditor, _) => "remove {creditor} from the committee"
    :close(_, _) => "close a debt without a settlement"
  }
}

// No debtor, sum or reason in an event makes any difference to its news.
pub proof fn news_gives_nothing_away(event: Event, other: Event) {
  claim if differ_only_in_secrets(event, other) { news_of(event) == news_of(other) }
}

// A new kind of event won't compile until this says which of its parts may be mailed.
spec fn differ_only_in_secrets(event: Event, other: Event) -> Bool {
  match event {
    :opened | :appointed(_, _) | :took_seat(_) | :declined(_) | :resigned(_) => other == event
    :removed(creditor, _) => other is :removed(same, _) and same == creditor
    :entered_debt(_) => other is :entered_debt(_)
    :corrected_debt(_) => other is :corrected_debt(_)
    :closed_debt(_) => other is :closed_debt(_)
    :gave_instructions(creditor, _) => other is :gave_instructions(same, _) and same == creditor
    :instructed(creditor, _) => other is :instructed(same, _) and same == creditor
    :excluded_debt(_) | :returned_to_lines(_) => other == event
    :gave_lines(creditor, _) => other is :gave_lines(same, _) and same == creditor
    :entered_offer(_, _) => other is :entered_offer(_, _)
    :withdrew_offer(_) | :accepted(_, _, _) => other == event
    :proposed(_, :appoint(_, _)) | :answered(_, _, _) | :withdrew_proposal(_) => other == event
    :proposed(_, :remove(_, creditor, _)) =>
      other is :proposed(_, :remove(_, same, _)) and same == creditor
    :proposed(_, :close(_, _)) => other is :proposed(_, :close(_, _))
  }
}

// Anyone can open a case, so without a limit they could use it to mail any number of strangers.
const daily_invitations = 100

pub fn check_may_invite(db: State, tx: Tx) {
  if allowances.spent_today(db, ("invitations", tx.user_id), tx.now) >= daily_invitations {
    fail too_many_invitations()
  }
}

fn too_many_invitations() -> calls.CallError {
  calls.invalid("You can appoint {daily_invitations} members a day. Try again tomorrow.")
}

pub fn invite(edit db: State, edit tx: Tx, case_id: Str, company: Str, seat: Seat) {
  if not spend(edit db, ("invitations", tx.user_id), daily_invitations, tx.now) {
    fail too_many_invitations()
  }

  sender = holders.address_of(tx.members, tx.user_id) else "The accountant"
  news: Text = "{sender} has appointed you to the creditors' committee, for {seat.creditor}. To take your seat, sign in or create an account with this email address."
  queue(edit tx, case_id, Notice {
    to: seat.email,
    subject: subject_for(company),
    news,
    case_id: none,
  })
}

// They're no longer on the case, so `announce` leaves them out. The reason isn't mailed, since it's
// written for the committee to read, and may name a debtor or a sum.
pub fn tell_removed(edit tx: Tx, case_id: Str, company: Str, seat: Seat) {
  claim if succeeds { queue.calls.size == 1 }
  claim before queue(_, _, notice) { notice.to == seat.email }

  news: Text = "The accountant has removed you from the creditors' committee. You can ask them why."
  queue(edit tx, case_id, Notice {
    to: seat.email,
    subject: subject_for(company),
    news,
    case_id: none,
  })
}

fn subject_for(company: Str) -> Text { "Creditors' committee: {on_one_line(company)}" }

// A line break in a subject would stop the mail from being sent. One in the news, from the name on
// an older seat, would let whoever typed it write a paragraph of their own.
fn on_one_line(text: Str) -> Text {
  var line = ""
  for char in text.chars {
    line.push_char(if char.is_unsafe_to_print() { ' ' } else { char })
  }

  line
}

// Sends the notices until the server stops. `send_links` logs what's wrong with the settings.
pub fn send_queued() {
  (mailer, site_url) = (mail_settings.mailer(), mail_settings.site_url()) catch _ { return }
  Notices {}.run_calls(database, :one_peer, job => send(mailer, site_url, job))
}

// If this fails, it's called again later.
fn send(mailer: Mailer, site_url: Href, job: jobs.Job<Notice>) {
  Notice { to, subject, news, case_id } = job.value
  address = smtp.Address.parse_international(to) else fail jobs.give_up(error.other("bad address"))
  link: Href = if case_id is some(id) { "{site_url}/cases/{id}" } else { "{site_url}/" }
  message = smtp.Mail {
    sender: smtp.Mailbox { name: "Authority to Settle", address: mailer.sender },
    to: [smtp.Mailbox { name: "", address }],
    subject,
    text: "{on_one_line(news)}\n\n{link}\n",
  }

  jobs.require_sent(mail.try_send_smtp(mailer.relay, job.idempotency_key, message))
}
