// The record of who has lost the role of supervisor, and so of which approvals have lapsed.
import server/db { Tx }
import server/http { Staff }
import server/tables
import ./alert_tables { alerts, approvals }

type RoleLosses {}
RoleLosses is tables.Shared { name = "role_loss" }

// Makes a person's approvals so far lapse, in all the alerts that are still drafts.
//
// This adds one row and touches no draft, so that it can't hold up or fail the person's sign-out.
// Each draft's own rows catch up at its next change.
pub fn withdraw_approvals(edit tx: Tx, _: Staff<Text>, approver_id: Str) {
  tx.execute("""
    insert into {RoleLosses.rows()} (approver_id, last_approval_id)
    select approver_id, id from {approvals()} where approver_id = {approver_id}
    order by id desc limit 1 on conflict do nothing
    """)
}

// Returns the ids of a draft's approvals that would count, had their givers not lost the role
// since. Treat them as withdrawn, whether or not their rows say so yet.
pub fn lapsed_approvals(edit tx: Tx, alert_id: Int) -> List<Int> {
  tx.all<Int>("""
    select distinct approval.id from {alerts()}
    join {approvals()} on approval.alert_id = alert.id and approval.revision = alert.revision
    join {RoleLosses.rows()} on role_loss.approver_id = approval.approver_id
    where alert.id = {alert_id} and not is_queued and approval.id <= last_approval_id
    """)
}
