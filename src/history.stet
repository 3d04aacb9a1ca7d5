// The routes that show alerts, and who wrote and approved each revision.
import error
import format { Flat }
import json { Json }
import sql { Row }
import server/db { Page, Tx }
import server/http { SignedIn }
import server/members_sql
import server/owned
import server/verbs { Verbs }
import ./alert_tables
import ./delivery { Status }
import ./lineage
import ./outbox
import ./policy
import ./role_losses

pub fn add_routes(edit router: http.Router<Text>) {
  router.read("GET /alerts", list_alerts)
  router.query("GET /alerts/:id", show_alert)
}

pub type State = superseded | expired | current | draft
pub State is Json
pub State is Row

// Where an alert stands, as both the list and its own page show it. `required_approvals` is the
// number that it needs now.
pub data Standing is Row {
  required_approvals: Int,
  is_queued: Bool,
  state: State,
  follows: Int?,
  copied_from: Int?,
  superseded_by: Int?,
  expires_at: Moment?,
  undelivered: Int,
}

Standing is Json { writes_null = true }

// A row of the list, with the latest revision's headline and area.
pub data Summary is Json, Row {
  id: Int,
  revision: Int,
  headline: Text,
  area: Text,
  standing: Flat<Standing>,
}

pub fn summaries() -> sql.Rows<Summary> {
  """
    select alert.id, alert.revision, latest.headline, latest.area, alert.is_queued,
      alert.follows, alert.copied_from, supersession.superseded_by, latest.expires_at,
      case when alert.is_queued then alert.required_approvals
        else greatest(alert.required_approvals, {policy.required_approvals()})
      end as required_approvals,
      case when supersession.superseded_by is not null then 'superseded'
        when latest.expires_at <= {Clock.now()} then 'expired'
        when alert.is_queued then 'current'
        else 'draft'
      end as state,
      (select count(*) from {outbox.undelivered()} where alert_id = alert.id) as undelivered
    from {alert_tables.alerts()}
    join {alert_tables.revisions()} latest
      on latest.alert_id = alert.id and latest.number = alert.revision
    join {lineage.supersessions()} supersession on supersession.alert_id = alert.id
    """
}

// A Bool would take other spellings too, such as 0.
type TrueOrFalse = Text where it is "true" | "false", "must be true or false"

// An empty `is_queued` is read as `some(none)`, and filters nothing. The others can't be empty.
data Filter { is_queued: Bool?? = none, state: State? = none, has_undelivered: TrueOrFalse? = none }
Filter is http.Query { null_is_none = false }

fn list_alerts(_: SignedIn<Text>, filter: Filter, paging: owned.Wanted<100>) -> Page<Summary> {
  var rows = summaries()
  if filter.is_queued is some(some(is_queued)) { rows = rows.where("is_queued = {is_queued}") }
  if filter.state is some(state) { rows = rows.where("state = {state}") }
  if filter.has_undelivered is some(has_any) {
    rows = if has_any == "true" {
      rows.where("id in (select alert_id from {outbox.undelivered()})")
    } else {
      rows.where("undelivered < 1")
    }
  }

  db.page<Summary>(rows, "id desc", paging.page())
}

data RevisionView is Row {
  number: Int,
  headline: Text,
  area: Text,
  text: Text,
  expires_at: Moment?,
  author: Text,
  written_at: Moment,
}

RevisionView is Json { writes_null = true }

data ApprovalView is Json, Row {
  revision: Int,
  approver: Text,
  approved_at: Moment,
  is_withdrawn: Bool,
  counts: Bool,
}

data DeliveryView is Json, Row { address: Text, status: Status, tries: Int }

data AlertView is Json {
  id: Int,
  revision: Int,
  standing: Flat<Standing>,
  revisions: List<RevisionView>,
  approvals: List<ApprovalView>,
  deliveries: List<DeliveryView>,
}

fn show_alert(_: SignedIn<Text>, edit tx: Tx, id: Int) -> AlertView {
  summary = error.found(tx.one<Summary>("select * from {summaries()} summary where id = {id}"))
  lapsed = role_losses.lapsed_approvals(edit tx, id)
  AlertView {
    id,
    revision: summary.revision,
    standing: summary.standing,
    revisions: tx.all<RevisionView>("""
      select number, headline, area, text, expires_at, person.name as author, written_at
      from {alert_tables.revisions()}
      join {members_sql.member_names()} person on person.id = revision.author_id
      where alert_id = {id} order by number
      """),
    approvals: tx.all<ApprovalView>("""
      select approval.revision, person.name as approver, approved_at,
        is_withdrawn or approval.id = any({lapsed}) as is_withdrawn,
        approval.revision = {summary.revision} and not is_withdrawn and approval.id <> all({lapsed})
          as counts
      from {alert_tables.approvals()}
      join {members_sql.member_names()} person on person.id = approval.approver_id
      where alert_id = {id} order by approval.id
      """),
    deliveries: tx.all<DeliveryView>(
      "select address, status, tries from {outbox.deliveries()} where alert_id = {id} order by id"
    ),
  }
}
