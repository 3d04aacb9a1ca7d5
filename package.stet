stet 55 sha384:26ddffcae810c9e652173bd82c143449b901fbec22662ef3d37be99e9c436ea6b13803723d2f2c6d0cbd96cded67af8a

// All that this program may access. If its code needs more, stet check says what to add.
limits src/main.stet
  may listen on ($HOST or 127.0.0.1):($PORT or 8080)
  may connect to $DATABASE_URL, $SMTP

  // A statement can only reach a table through the module that keeps its rules.
  only src/alert_tables, src/lists, src/outbox, src/role_losses may use server/tables
  only src/alert_store may use src/alert_tables.writable_alerts
  only src/alert_store may use db.unchecked
  only src/history, src/people may use members_sql.member_names
  only src/people may use members.allowed_by_app
  nobody may use other opt-outs

  // Roles and lists are read without locks, which is only safe in a serializable transaction.
  nobody may use db.all_read_committed

  // An alert is only queued by its last approval, and only mailed from the queue.
  only src/alert_store may use src/outbox.add
  only src/alert_store may use src/outbox.supersede_waiting, src/outbox.hold_behind_chain
  only src/mailer may use src/outbox.apply, src/outbox.expire_waiting, src/outbox.unsettled
  only src/main, src/mail_settings, src/mailer may use server/mail
