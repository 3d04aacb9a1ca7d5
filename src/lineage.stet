// Looks up how alerts descend from one another, as follow-ups and as copies.
import error
import sql { Row }
import server/db { Tx }
import ./alert { Earlier, Original }
import ./alert_tables { alerts, revisions }

pub data Supersession is Row { alert_id: Int, superseded_by: Int? }

// Gives each alert the follow-up that superseded it, if any. For a queued alert, that's its queued
// follow-up. For a draft, it's the one that was queued in the draft's place.
pub fn supersessions() -> sql.Rows<Supersession> {
  """
    select alert.id as alert_id, successor.id as superseded_by from {alerts()}
    left join {alerts()} successor on successor.is_queued
      and successor.follows = case when alert.is_queued then alert.id else alert.follows end
    """
}

data Latest is Row { original: Original, is_queued: Bool }

// The alert with its latest revision, which is what a follow-up or a copy starts from.
fn latest(id: Int) -> sql.Rows<Latest> {
  """
    select alert.id, alert.revision, headline, area, text, expires_at, is_queued,
      superseded_by is not null as is_superseded
    from {alerts()}
    join {revisions()} on revision.alert_id = alert.id and revision.number = alert.revision
    join {supersessions()} supersession on supersession.alert_id = alert.id
    where alert.id = {id}
    """
}

// Returns an alert as its follow-ups see it. Fails with 404 if there's no such alert.
pub fn as_earlier(edit tx: Tx, id: Int) -> Earlier {
  error.found(tx.one<Earlier>("select id, area, is_queued, is_superseded from {latest(id)} latest"))
}

// Returns what a copy of an alert starts from. It's all from one revision, and those never change,
// so this needs no lock. Fails with 404 if there's no such alert.
pub fn as_original(edit tx: Tx, id: Int) -> Original {
  error.found(tx.one<Latest>("select * from {latest(id)} latest")).original
}

// Returns the alert that this one follows, if it's a follow-up.
pub fn predecessor_of(edit tx: Tx, id: Int) -> Earlier? {
  follows =
    try tx.one<Int>("select follows from {alerts()} where id = {id} and follows is not null")
  as_earlier(edit tx, follows)
}

// Returns the ids of the alert that this one follows, of the one that that follows, and so on.
pub fn chain_before(edit tx: Tx, id: Int) -> List<Int> {
  tx.all<Int>("""
    with recursive chain (id) as (
      select follows from {alerts()} where id = {id}
      union all
      select (select follows from {alerts()} where alert.id = chain.id) from chain
      where chain.id is not null)
    select id from chain where id is not null
    """)
}

// Returns who had written or edited a copy's original by the time that it was copied, and the same
// for the original's original, and so on.
pub fn original_writers(edit tx: Tx, id: Int) -> List<Text> {
  // With joins, Postgres may scan whole tables, and then changes to unrelated alerts conflict.
  tx.all<Text>("""
    with recursive original (id, revision) as (
      select copied_from, copied_revision from {alerts()} where id = {id}
      union all
      select (select copied_from from {alerts()} where alert.id = original.id),
        (select copied_revision from {alerts()} where alert.id = original.id)
      from original where original.id is not null)
    select distinct unnest(array(
      select author_id from {revisions()}
      where alert_id = original.id and number <= original.revision))
    from original where original.id is not null
    """)
}
