// The tables. To change one, add a step at the end, and never edit a step that has run.
import server/db
import server/idempotency_sql
import server/jobs_sql
import server/members_sql
import server/session_sql

pub type Migrations {}

pub Migrations is db.Schema {
  steps = [
    db.app_id("8ba867a097e814d6"),
    idempotency_sql.create_table,
    members_sql.create_table,
    session_sql.create_table,
    jobs_sql.create_calls_table,
    members_sql.create_reset_table,
    db.step(
      "create_subscriber_list",
      """
        create table subscriber_list (
          id bigserial primary key,
          area text not null,
          address text not null);
        create unique index listed_once on subscriber_list (area, lower(address))
        """,
    ),
  ]
}
