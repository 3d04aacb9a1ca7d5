// The tables. To change one, add a step at the end, and never edit a step that has run.
import server/db
import server/db_group
import server/db_rules
import server/idempotency_sql
import server/jobs_sql
import server/members_sql
import server/session_sql

// refusals.stet recognizes the rule `queued_before_expiry` by these words. They're part of a step
// that has run, so never change them.
pub const expired_message: Literal = "The alert has expired."

pub type Migrations {}

pub Migrations is db.Schema {
  steps = [
    db.app_id("8ba867a097e814d6"),
    idempotency_sql.create_table,
    members_sql.create_table,
    session_sql.create_table,
    jobs_sql.create_calls_table,
    members_sql.create_reset_table,
    db_group.create_table,
    db.step(
      "create_subscriber_list",
      """
        create table subscriber_list (
          id bigserial primary key,
          area text not null,
          address text not null);
        create unique index listed_once on subscriber_list (area, lower(address))
        """,
    ),
    db.step(
      "create_alert",
      """
        create table alert (
          id bigserial primary key,
          required_approvals bigint not null check (required_approvals >= 1),
          revision bigint not null,
          is_queued boolean not null);
        create index alert_by_status on alert (is_queued, id);
        create table revision (
          alert_id bigint not null references alert,
          number bigint not null,
          author_id text not null references st_member,
          headline text not null,
          area text not null,
          text text not null,
          written_at timestamptz not null default now(),
          primary key (alert_id, number));
        create table approval (
          id bigserial primary key,
          alert_id bigint not null,
          revision bigint not null,
          approver_id text not null references st_member,
          approved_at timestamptz not null default now(),
          foreign key (alert_id, revision) references revision);
        create index approval_by_alert on approval (alert_id, id)
        """,
    ),
    db.step(
      "add_approval_is_withdrawn",
      "alter table approval add column is_withdrawn boolean not null default false",
    ),
    db.step(
      "create_delivery",
      """
        create table delivery (
          id bigserial primary key,
          alert_id bigint not null,
          revision bigint not null,
          address text not null,
          status text not null default 'waiting',
          tries bigint not null default 0,
          due_at timestamptz default now(),
          foreign key (alert_id, revision) references revision);
        create unique index delivered_once on delivery (alert_id, lower(address));
        create index delivery_by_due_at on delivery (due_at, id) where due_at is not null
        """,
    ),
    db_rules.on_insert(
      "only_approved_is_delivered",
      "delivery",
      """
        exists (
          select 1 from alert
          where alert.id = new.alert_id and alert.is_queued and alert.revision = new.revision)
        """,
    ),
    db.step(
      "add_delivery_list_id",
      """
        alter table delivery add column list_id bigint references subscriber_list on delete set null;
        create index delivery_by_list on delivery (list_id)
        """,
    ),

    // A proof can't see who holds a role now. 1 is the position of Role.supervisor. This reads a
    // library's table, so see `stet doc MIGRATIONS.library` before you upgrade Stet.
    db_rules.on_update(
      "queued_by_current_supervisors",
      "alert",
      """
        not new.is_queued or new.required_approvals <= (
          select count(distinct approval.approver_id) from approval
          join st_member on st_member.id = approval.approver_id
          where approval.alert_id = new.id and approval.revision = new.revision
            and not approval.is_withdrawn and st_member.role = 1 and not st_member.disabled)
        """,
    ).ignorable(),
    db_rules.on_update(
      "queued_with_a_delivery",
      "alert",
      "not new.is_queued or exists (select 1 from delivery where delivery.alert_id = new.id)",
    ).ignorable(),

    // The proofs leave out the times, and any statement that doesn't go through an Alert.
    db_rules.on_update("revision_is_final", "revision", "false").ignorable(),
    db_rules.on_delete("revision_is_kept", "revision", "false").ignorable(),
    db_rules.on_update(
      "approval_is_only_withdrawn",
      "approval",
      """
        new.is_withdrawn and new.id = old.id and new.alert_id = old.alert_id
          and new.revision = old.revision and new.approver_id = old.approver_id
          and new.approved_at = old.approved_at
        """,
    ).ignorable(),
    db_rules.on_delete("approval_is_kept", "approval", "false").ignorable(),

    // A delivery that was deleted could be added again, and so mailed twice.
    db_rules.on_delete("delivery_is_kept", "delivery", "false").ignorable(),

    // Each row says that a person lost the role of supervisor after giving that approval.
    db.step(
      "create_role_loss",
      """
        create table role_loss (
          approver_id text not null references st_member,
          last_approval_id bigint not null,
          primary key (approver_id, last_approval_id))
        """,
    ).block_rollback(),
    db.step(
      "index_approval_by_approver",
      "create index concurrently if not exists approval_by_approver on approval (approver_id, id)",
    ),
    db_rules.on_update("role_loss_is_final", "role_loss", "false").ignorable(),
    db_rules.on_delete("role_loss_is_kept", "role_loss", "false").ignorable(),
    db_rules.on_update(
      "queued_without_lapsed_approvals",
      "alert",
      """
        not new.is_queued or not exists (
          select 1 from approval join role_loss on role_loss.approver_id = approval.approver_id
          where approval.alert_id = new.id and approval.revision = new.revision
            and not approval.is_withdrawn and approval.id <= role_loss.last_approval_id)
        """,
    ).ignorable(),

    // 2 is the position of Role.admin.
    db_rules.on_update(
      "an_admin_stays_enabled",
      "st_member",
      """
        old.role <> 2 or old.disabled
          or exists (select 1 from st_member where role = 2 and not disabled)
        """,
    ).ignorable(),

    // An older build would approve and mail an alert that has expired.
    db.step("add_revision_expires_at", "alter table revision add column expires_at timestamptz")
      .block_rollback(),

    // A transaction can be held up after it has read the time, so this reads it at the commit.
    db_rules.on_update(
      "queued_before_expiry",
      "alert",
      """
        not new.is_queued or not exists (
          select 1 from revision
          where revision.alert_id = new.id and revision.number = new.revision
            and revision.expires_at <= clock_timestamp())
        """,
      message: expired_message,
    ).ignorable(),

    // An alert is superseded once a follow-up of it is queued, so its own row never has to change.
    db.step("add_alert_follows", "alter table alert add column follows bigint references alert")
      .block_rollback(),
    db.step(
      "index_queued_follow_up",
      """
        create unique index concurrently if not exists followed_once on alert (follows)
        where is_queued and follows is not null
        """,
    ),

    // This is the mail of an earlier alert in the chain that was sending to the same address when
    // this one was queued.
    db.step(
      "add_delivery_waits_for",
      "alter table delivery add column waits_for bigint references delivery",
    ).block_rollback(),

    // This is checked at the commit too. One of db_rules would have all changes to an alert's
    // deliveries take turns, which makes mail four times slower.
    db.step(
      "sending_is_allowed",
      """
        create function check_sending() returns trigger language plpgsql as $$ begin
          if exists (select 1 from alert where follows = new.alert_id and is_queued)
            or exists (
              select 1 from revision
              where alert_id = new.alert_id and number = new.revision
                and expires_at <= clock_timestamp())
            or new.waits_for is not null
              and exists (select 1 from delivery where id = new.waits_for and status = 'sending')
          then
            raise 'the mail is superseded, expired or held';
          end if;
          return null;
        end $$;
        create constraint trigger sending_is_allowed after update on delivery initially deferred
        for each row when (new.status = 'sending' and old.status <> 'sending')
        execute function check_sending()
        """,
    ).ignorable(),

    // An older build would let the original's writers approve a copy.
    db.step(
      "add_alert_copied_from",
      """
        alter table alert add column copied_from bigint, add column copied_revision bigint,
          add foreign key (copied_from, copied_revision) references revision match full
        """,
    ).block_rollback(),

    // An older build would try a mail again while this one is still retrying it.
    db.step(
      "add_delivery_is_retry",
      "alter table delivery add column is_retry boolean not null default false",
    ).block_rollback(),

    // A backup can't tell which of these have gone since, or been called off.
    db.clear_in_copies("""
      update delivery set status = 'unknown', due_at = null where status in ('waiting', 'sending')
      """),

    // Nor can it tell which invitations have been ended. The library ends those that were mailed,
    // and these are the rest. This is a library's table too.
    db.clear_in_copies("delete from st_call where queue = 'st_password_reset/'"),
  ]
}
