// A county warning desk, where authors draft alerts, supervisors approve them, and approved alerts
// are mailed to subscriber lists. Any number of servers can share the database.

import backoff
import cores
import settings
import smtp
import system
import server/account
import server/config
import server/db { Db }
import server/http
import server/mail
import server/members
import server/members_sql
import server/session
import server/session_sql
import ./access { Role, accounts }
import ./alert_store
import ./database
import ./drafts
import ./health
import ./history
import ./lists
import ./mail_settings
import ./mailer
import ./outbox
import ./passwords
import ./people
import ./policy { Policy }
import ./refusals
import ./role_losses
import ./sessions

// Only these functions write to the desk's tables, so no route can go around their rules.
claim never uses Db.write except [
  alert_store.add,
  alert_store.update,
  lists.add_list,
  lists.remove_list,
  outbox.apply,
  outbox.expire_waiting,
  role_losses.withdraw_approvals,
]

// Only the last two of these send mail, so no alert can go out around its delivery's rules.
claim never uses network except [
  http.serve,
  db.open_from_settings,
  db.Database.migrate,
  Db,
  passwords.mail_codes,
  mailer.send,
]

// No other route takes a role away, so none can leave its sessions open. An invitation only sets
// the role of someone who has never signed in.
claim never uses members.set_role except [people.invite, people.set_role]
claim never uses members.disable except [people.disable]

// One admin can only disable or enable another, so none can change or take over another's account.
claim never uses members.allowed_by_app except [people.disable, people.enable]

// A person's name is the address that their codes go to, so changing it would hand over their
// account. This one caller sets the name that they already have.
claim never uses members.set_name except [people.end_unmailed_codes]

fn add_routes(edit router: http.Router<Text>, relay: mail.Relay, sender: smtp.Address) {
  from relay

  sessions.add_routes(edit router)
  passwords.add_routes(edit router)
  people.add_routes(edit router)
  lists.add_routes(edit router)
  drafts.add_routes(edit router)
  history.add_routes(edit router)
  mailer.add_routes(edit router)
  router.background(() => passwords.mail_codes(sender))
  router.background(() => mailer.run_first_tries(relay, sender))
  router.background(() => mailer.run_retries(relay, sender))
  router.background(() => mailer.expire_mail())
  health.add_routes(edit router)
}

// This runs at every start, and is safe to repeat. A database that's briefly out of reach mustn't
// stop the server.
fn add_admin() {
  backoff.retry(
    () => members.add_admin_from_env(
      "ADMIN_EMAIL",
      "ADMIN_PASSWORD",
      accounts,
      role: Int(Role.admin),
    ),
    should_retry: e => e.status is 503 | 504,
    max_attempts: 100,
  )
}

pub fn main() {
  system.private_file_modes()
  host = settings.host("HOST") else "127.0.0.1"
  port = settings.port("PORT") else 8080
  required_approvals = settings.int("REQUIRED_APPROVALS", min: 1) else 2

  // The longest alert fits, even if JSON spends 12 bytes on each of its characters.
  http_config = http.Config { max_body: 131_072, staff_role: Int(Role.admin) }

  // Check the settings first, since a migration can't be undone. Each core makes its own relays.
  http_config.validate(host)
  sender = mail_settings.sender()
  _ = mail_settings.relay()
  account.reserve_hash_memory()
  session.bearer_only()

  // Transactions behave as if they ran one at a time, across all of the servers. So what a
  // handler has checked is still true when it commits.
  var opened = db.open_from_settings(db.all_serializable())
  opened.migrate<database.Migrations>()

  with Db = opened, session.Sessions = session_sql.in_db() {
    add_admin()
    cores.each(config.core_count(port), _ => {
      relay = mail_settings.relay()
      given = settings.give(Policy { required_approvals })
      with mail.Transport = mail_settings.relay(), settings.Given = given {
        http.serve(
          host,
          port,
          http_config,
          request => members_sql.identify_caller(request, accounts),
          (request, e) => http.json_errors(request, refusals.with_code_of_rule(e)),
          router => add_routes(edit router, relay, sender),
        )
      }
    })
  }
}
