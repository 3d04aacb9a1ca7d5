// The only way to change an alert. The claims on `keep_rules` are proved for every change that any
// route passes in, so a new route that could break one can't be released.
import maps
import server/db { Tx }
import server/db_group
import server/row
import ./access { Actor }
import ./alert { Alert, Context, Refusal, RequiredApprovals }
import ./alert_tables
import ./lineage
import ./outbox
import ./policy
import ./refusals
import ./role_losses

// Where a new alert comes from. It's never both a follow-up and a copy.
pub type Origin = fresh | follow_up_of(id: Int) | copy_of(id: Int, revision: Int)

// Returns the id of a new alert, which the same transaction has to give its first revision.
pub fn add(edit tx: Tx, origin: Origin) -> Int {
  (follows, copied_from, copied_revision): (Int?, Int?, Int?) = match origin {
    :fresh => (none, none, none)
    :follow_up_of(id) => (id, none, none)
    :copy_of(id, revision) => (none, id, revision)
  }

  progress = alert.unwritten(policy.required_approvals()).progress
  row.required(tx.execute_one<Int>("""
    insert into {alert_tables.writable_alerts()}
      (required_approvals, revision, is_queued, follows, copied_from, copied_revision)
    values ({progress.required_approvals}, {progress.revision}, {progress.is_queued}, {follows},
      {copied_from}, {copied_revision})
    returning id
    """))
}

// Locks the alert, withdraws its lapsed approvals, raises its number to the current setting,
// applies `change` on behalf of the person `who`, and returns the alert as it's now stored. If that
// queues it, this adds its deliveries, and supersedes the waiting ones of any alert that it
// follows. Fails with 404 if there's no such alert.
pub fn update(
  edit tx: Tx,
  id: Int,
  who: Actor,
  change: pure fn(edit Alert, Actor, Context) fails Refusal,
) -> Alert {
  // What goes out is the approved revision, to its own area.
  claim if succeeds {
    every outbox.add(_, alert_id, number, area) returned _ {
      result.progress.is_queued
        and alert_id == id
        and number == result.progress.revision
        and result.revisions.get(number) is some(approved)
        and area == approved.wording.area
    }
  }

  // The earlier alert's waiting mail is stopped exactly when its follow-up's is added.
  claim before outbox.supersede_waiting(_, earlier_id) {
    last lineage.predecessor_of(_, _) returned some(earlier) and earlier.id == earlier_id
  }

  claim if succeeds {
    (outbox.supersede_waiting called)
      == (outbox.add called and lineage.predecessor_of returned some(_))
  }

  claim if succeeds {
    after outbox.supersede_waiting(_, _) returned _ {
      outbox.hold_behind_chain(alert_id: id) returned _
    }
  }

  (lapsed, setting) = (role_losses.lapsed_approvals(edit tx, id), policy.required_approvals())
  context = Context {
    earlier: lineage.predecessor_of(edit tx, id),
    original_writers: lineage.original_writers(edit tx, id),
    now: Clock.now(),
  }

  (was_queued, saved) = db_group.update(
    edit tx,
    db_group.key(["{id}"]),
    alert.unwritten(1),  // Only a placeholder, which the stored rows replace.
    connect_tables,
    Alert.is_valid,
    stored => {
      before = stored.progress
      keep_rules(edit stored, lapsed, setting, who, context, change) catch refusal {
        fail refusals.error_for(refusal)
      }

      before.is_queued
    },
  )

  if saved.progress.is_queued and not was_queued {
    number = saved.progress.revision
    approved = saved.revisions.get(number) else panic("only a stored revision can be approved")

    // This can conflict with the mail that's going out, so it comes before the slow part.
    if context.earlier is some(earlier) { outbox.supersede_waiting(edit tx, earlier.id) }
    outbox.add(edit tx, id, number, approved.wording.area)
    if context.earlier is not none { outbox.hold_behind_chain(edit tx, id) }
  }

  saved
}

fn connect_tables(edit stored: Alert, edit group: db_group.Tables) {
  group.required_row("alert (id)", edit stored.progress)
  group.rows("revision (alert_id, number)", edit stored.revisions)
  group.rows("approval (alert_id, id)", edit stored.approvals)
}

fn keep_rules(
  edit stored: Alert,
  lapsed: [Int],
  setting: RequiredApprovals,
  who: Actor,
  context: Context,
  change: pure fn(edit Alert, Actor, Context) fails Refusal,
) {
  spec is_saved = succeeds and (old stored).is_valid()
  claim if is_saved { stored.is_valid() }

  // No alert goes out on too few approvals, on one person's twice, or on its own writer's. These
  // don't use alert.stet's helpers, so that a slip in one of those can't hide here too.
  claim if is_saved and stored.progress.is_queued {
    maps.count(
      stored.approvals,
      given => given.revision == stored.progress.revision and not given.is_withdrawn,
    ) >= stored.progress.required_approvals
  }

  claim every id, given in stored.approvals {
    if is_saved and given.revision == stored.progress.revision and not given.is_withdrawn {
      (every _, written in stored.revisions { written.author_id != given.approver_id })
        and every other_id, other in stored.approvals {
          other_id == id
            or other.approver_id != given.approver_id
            or other.revision != stored.progress.revision
            or other.is_withdrawn
        }
    }
  }

  // Nobody gets to approve their own words by having them copied.
  claim every id, given in stored.approvals {
    (old stored).approvals.has(id) or not context.original_writers.has(given.approver_id)
  }

  // No draft is queued on fewer approvals than the setting asks for now, or than it needed before.
  spec was = (old stored).progress
  claim every needed in [setting, was.required_approvals] {
    if is_saved and stored.progress.is_queued and not was.is_queued {
      maps.count(
        stored.approvals,
        given => given.revision == stored.progress.revision and not given.is_withdrawn,
      ) >= needed
    }
  }

  // No alert is queued once its expiry has come.
  claim if is_saved and stored.progress.is_queued and not was.is_queued {
    stored.revisions.get(stored.progress.revision) is some(approved)
      and if approved.expires_at is some(ends) { context.now < ends }
  }

  // A follow-up's words are for the area of an alert that was queued.
  claim every number, revision in stored.revisions {
    if is_saved and not (old stored).revisions.has(number) and context.earlier is some(earlier) {
      earlier.is_queued and revision.wording.area == earlier.area
    }
  }

  // Once one follow-up of an alert is queued, no other is edited, approved or queued.
  claim if context.earlier is some(earlier) and earlier.is_superseded and not was.is_queued {
    fails
  }

  // Only the setting moves the bar, and only upward. Nothing changes once the alert is on its way.
  claim was.is_queued or stored.progress.required_approvals == max(was.required_approvals, setting)
  claim if (old stored).progress.is_queued { identical(stored, old stored) }

  // The text that someone approved is never rewritten, and nor is the name of its author.
  claim every number: Int {
    if is_saved and (old stored).revisions.get(number) is some(revision) {
      stored.revisions.get(number) == some(revision)
    }
  }

  // An approval stays on the record, for the person and the revision that it was given for.
  claim every id: Int {
    if (old stored).approvals.get(id) is some(given) {
      stored.approvals.get(id) is some(kept)
        and kept.approver_id == given.approver_id
        and kept.revision == given.revision
    }
  }

  // It's withdrawn exactly when it has lapsed in a draft, and then it stays so.
  claim every id, given in (old stored).approvals {
    stored.approvals.get(id) is some(kept)
      and kept.is_withdrawn
        == (given.is_withdrawn or (lapsed.has(id) and not (old stored).progress.is_queued))
  }

  // New words always come as the next revision, and no approval is waiting for them.
  spec latest = (old stored).progress.revision
  claim every number, _ in stored.revisions {
    if is_saved and not (old stored).revisions.has(number) {
      number == latest + 1
        and stored.progress.revision == number
        and not stored.progress.is_queued
        and every _, given in stored.approvals { given.revision < number }
    }
  }

  claim if is_saved and stored.progress.revision != latest {
    stored.progress.revision == latest + 1 and stored.revisions.has(latest + 1)
  }

  // An approval is never backdated, or given to words that aren't stored yet.
  claim every id, given in stored.approvals {
    (old stored).approvals.has(id)
      or (given.revision == latest and (old stored).revisions.has(latest))
  }

  // Only a supervisor approves, an admin never writes, and nobody does either in another's name.
  claim every id, approval in stored.approvals {
    (old stored).approvals.has(id) or (who.role is :supervisor and approval.approver_id == who.id)
  }

  claim every number, revision in stored.revisions {
    (old stored).revisions.has(number) or (who.role is not :admin and revision.author_id == who.id)
  }

  // A new table won't compile until it's listed here. Decide what its rules are then.
  Alert { progress: _, revisions: _, approvals: _ } = stored
  stored.withdraw(lapsed)
  stored.require_at_least(setting)
  change(edit stored, who, context)
}
