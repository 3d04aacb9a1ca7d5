// Mails the deliveries that are due, and lets a supervisor retry those that were refused.
// delivery.stet explains why none goes twice.
import error
import json { Json }
import smtp
import sql { Row }
import server/db { Tx }
import server/http
import server/jobs
import server/jobs_sql
import server/mail
import server/row
import server/verbs { Verbs }
import ./access { Supervisor }
import ./alert_tables
import ./delivery { Outcome }
import ./history { State }
import ./outbox { Entry }
import ./refusals
import ./wording { Wording }

// One try at one delivery. The mail's Message-ID is made from `key`.
data Try { delivery_id: Int, number: Int, address: smtp.Address, wording: Wording, key: Text }

data Approved is Row { wording: Wording, written_at: Moment }

data Report { try_number: Int, outcome: Outcome }

// This gives the relay 65 seconds for each reply. The limit is on all that are awaited at once,
// which with PIPELINING is three: those to MAIL, RCPT and DATA.
const patience = mail.Options { command_timeout: 65s * 3 }

pub fn add_routes(edit router: http.Router<Text>) {
  router.change("POST /alerts/:id/retry", retry_refused)
}

data Retried is Json { retried: Int }

// A relay that's over its sending limit may refuse a mail as if for good.
fn retry_refused(_: Supervisor, edit tx: Tx, id: Int) -> Retried {
  state =
    error.found(tx.one<State>("select state from {history.summaries()} summary where id = {id}"))
  if state is :superseded { fail refusals.error_for(:retry_of_superseded) }
  if state is :expired { fail refusals.error_for(:retry_of_expired) }

  var retried = 0
  for delivery_id in tx.all<Int>(
    "select id from {outbox.deliveries()} where alert_id = {id} and status = 'refused' order by id"
  ) {
    if outbox.apply(edit tx, delivery_id, :retry) is :requeued { retried += 1 }
  }

  Retried { retried }
}

// First tries and retries each have their own connections, so that retries which hang can't hold up
// a new alert. These two run until the server stops.
pub fn run_first_tries(relay: mail.Relay, sender: smtp.Address) {
  run("deliveries", () => outbox.unsettled().where("not is_retry"), relay, sender)
}

pub fn run_retries(relay: mail.Relay, sender: smtp.Address) {
  run("delivery retries", () => outbox.unsettled().where("is_retry"), relay, sender)
}

fn run(
  name: Literal,
  rows: concurrent fn() -> sql.Writable<outbox.Deliveries, sql.Everyone>,
  relay: mail.Relay,
  sender: smtp.Address,
) {
  jobs_sql.run_due(
    name,
    rows,
    "due_at",
    once_per: "id",
    begin,
    job => send(relay, sender, job.value),
    save,
    // Relays limit how many connections one client may have.
    jobs.Options { max_concurrent: 8, try_timeout: mail.try_timeout },
  )
}

// Runs until the server stops. A turn can be 10 seconds late, and mail has to expire within 60.
pub fn expire_mail() {
  jobs_sql.every("expire deliveries", 15s, outbox.expire_waiting)
}

// A try that was cut short needs no special care, since the status says how far it got.
fn begin(edit tx: Tx, entry: Entry, _was_cut_short: Bool) -> Try? {
  // The try carries the number that this begin gave it, which no other try has.
  claim if succeeds and result is some(this) {
    this.delivery_id == entry.id
      and this.number == entry.delivery.tries + 1
      and outbox.apply(id: entry.id, event: :begin_try) returned :try_begun
  }

  // It goes to the delivery's own address, and is only canceled if its list has been removed.
  claim if succeeds and result is some(this) { smtp.Address.parse(entry.address) == this.address }
  claim before outbox.apply(_, _, event) { event is not :cancel or entry.list_id is none }

  if entry.list_id is none and outbox.apply(edit tx, entry.id, :cancel) is :canceled { return none }
  if outbox.apply(edit tx, entry.id, :begin_try) is not :try_begun { return none }

  approved = row.required(tx.one<Approved>("""
    select headline, area, text, written_at from {alert_tables.revisions()}
    where alert_id = {entry.alert_id} and number = {entry.revision}
    """))
  Try {
    delivery_id: entry.id,
    number: entry.delivery.tries + 1,
    address: smtp.Address.parse(entry.address)
      else panic("a list's address is checked as it's added"),
    wording: approved.wording,

    // Lists drop a mail whose id they've seen. Row ids, and so the job's own key, are given out
    // again after a restore, so the revision's time is what tells two alerts apart.
    key: "{entry.alert_id} {approved.written_at.micros()} {entry.address.lower_ascii()}",
  }
}

fn send(relay: mail.Relay, sender: smtp.Address, this: Try) -> Report {
  // The mail says what the revision says and nothing else, and goes to this list alone.
  claim before mail.try_send_smtp_if(_, _, sent, _, _, _) {
    sent.subject == this.wording.headline
      and sent.text == this.wording.text
      and sent.html is none
      and sent.attachments.is_empty()
      and sent.to.size == 1
      and sent.to[0].address == this.address
      and sent.cc.is_empty()
      and sent.bcc.is_empty()
  }

  // A try sends one mail at most, and is only repeated if the library says that mail didn't arrive.
  claim mail.try_send_smtp_if.calls.size <= 1
  claim never uses network except [mail.try_send_smtp_if, db.Db]
  claim result.try_number == this.number
  claim if result.outcome is :deferred(_) | :rejected {
    mail.try_send_smtp_if returned :retry(_) | :busy(_) | :give_up(_, _)
  }

  // It's only called sent if the relay accepted it.
  claim if result.outcome is :accepted { mail.try_send_smtp_if returned :done(_) }

  // It's never given up when the library says to try again.
  claim if mail.try_send_smtp_if returned :retry(_) | :busy(_) { result.outcome is :deferred(_) }

  message = smtp.Mail {
    sender: smtp.Mailbox { name: "", address: sender },
    to: [smtp.Mailbox { name: "", address: this.address }],
    subject: this.wording.headline,
    text: this.wording.text,
  }

  // The relay discards the mail unless `confirm` has committed and returned true.
  verdict = mail.try_send_smtp_if(relay, this.key, message, patience, confirm: () => {
    // A try that has been replaced, or whose delivery was canceled, is told no and stops here.
    claim if succeeds and result {
      last outbox.apply(_, id, event) returned :handed_over
        and id == this.delivery_id
        and event == :hand_over(this.number)
    }

    effect = db.transaction(tx => outbox.apply(edit tx, this.delivery_id, :hand_over(this.number)))
    effect is :handed_over
  })

  if verdict is :retry(e) | :busy(e) | :give_up(e, _) | :outcome_unknown(e) {
    Log.line("try {this.number} at delivery {this.delivery_id} wasn't confirmed: {e}")
  }

  Report { try_number: this.number, outcome: outcome_of(verdict) }
}

// With one recipient, the relay has kept nothing if the verdict is to retry or to give up.
fn outcome_of(verdict: error.Verdict<Text>) -> Outcome {
  match verdict {
    :done(_) => :accepted
    :retry(e) | :busy(e) => :deferred(e.wait())
    :give_up(_, _) => :rejected
    :outcome_unknown(_) => :unknown
  }
}

fn save(edit tx: Tx, found: Entry?, report: Report) {
  // A late report goes under its own try's number, so it can't undo what a later try did.
  claim before outbox.apply(_, id, event) {
    found is some(entry) and id == entry.id and event == :end_try(report.try_number, report.outcome)
  }

  entry = found else panic("a delivery is never deleted")
  _ = outbox.apply(edit tx, entry.id, :end_try(report.try_number, report.outcome))
}
