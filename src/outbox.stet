// The stored deliveries: one for each list that an approved alert goes to.
import sql { Row }
import server/db { Tx }
import server/row
import server/tables
import ./alert_tables
import ./delivery { Delivery, Effect, Event, Obstacles }
import ./lineage
import ./lists

pub type Deliveries {}

Deliveries is tables.Shared {
  name = "delivery"
  fixed = ["alert_id", "revision", "address"]
}

// `list_id` is none once the list has been removed. `waits_for` is the id of another delivery,
// which holds this one for as long as it's sending.
pub data Entry {
  id: Int,
  alert_id: Int,
  revision: Int,
  list_id: Int?,
  address: Text,
  waits_for: Int?,
  delivery: Delivery,
}

pub Entry is Row

pub fn deliveries() -> sql.Rows<Deliveries> { Deliveries.rows().read_only() }

// Don't give these a partial index. Postgres would search it for each change of a status, in place
// of the primary key, which makes mail three times slower.
pub fn undelivered() -> sql.Rows<Deliveries> {
  deliveries().where("status in ('waiting', 'sending', 'refused', 'unknown', 'expired')")
}

// For the job runner, which has to lock them.
pub fn unsettled() -> sql.Writable<Deliveries, sql.Everyone> {
  Deliveries.rows().where("due_at is not null")
}

// Call this in the transaction that queues the alert. The database refuses any other revision.
pub fn add(edit tx: Tx, alert_id: Int, revision: Int, area: Str) {
  // No alert may seem to be on its way when it's going to nobody.
  lists.check_has_lists(edit tx, area)
  tx.execute("""
    insert into {Deliveries.rows()} (alert_id, revision, list_id, address)
    select {alert_id}, {revision}, id, address from {lists.of_area(area)} order by id
    """)
}

// Call this in the transaction that queues the alert's follow-up. Mail that's sending is left to
// its try.
pub fn supersede_waiting(edit tx: Tx, alert_id: Int) {
  tx.execute("""
    update {Deliveries.rows()} set status = 'superseded', due_at = null
    where alert_id = {alert_id} and status = 'waiting'
    """)
}

// Call this once a follow-up's deliveries are added. No more of its chain's earlier mail can begin
// to send, so what's sending now is all that they'll ever wait for. That may belong to any earlier
// alert, since those in between may have been held themselves, or had other lists.
pub fn hold_behind_chain(edit tx: Tx, alert_id: Int) {
  chain = lineage.chain_before(edit tx, alert_id)
  for earlier in tx.all<Entry>(
    "select * from {deliveries()} where alert_id = any({chain}) and status = 'sending'"
  ) {
    tx.execute("""
      update {Deliveries.rows()} set waits_for = {earlier.id}
      where alert_id = {alert_id} and lower(address) = lower({earlier.address})
      """)
  }
}

// A try finds out for itself that its mail has expired. This is for the mail that won't be tried
// soon, because the relay asked for a long wait or every connection is busy.
pub fn expire_waiting(edit tx: Tx) {
  tx.execute("""
    update {unsettled()} set status = 'expired', due_at = null
    where status = 'waiting' and exists (
      select 1 from {alert_tables.revisions()}
      where revision.alert_id = delivery.alert_id and revision.number = delivery.revision
        and revision.expires_at <= {Clock.now()})
    """)
}

fn obstacles_to(edit tx: Tx, entry: Entry) -> Obstacles {
  row.required(tx.one<Obstacles>("""
    select superseded_by is not null as is_superseded, expires_at,
      exists (select 1 from {deliveries()} where id = {entry.waits_for} and status = 'sending')
        as is_held
    from {alert_tables.revisions()}
    join {lineage.supersessions()} supersession using (alert_id)
    where alert_id = {entry.alert_id} and number = {entry.revision}
    """))
}

// The only way to change a delivery, apart from ending its wait for good.
pub fn apply(edit tx: Tx, id: Int, event: Event) -> Effect {
  claim if succeeds {
    any Delivery.apply(_, given, _, _) returned answer { given == event and answer == result }
  }

  entry = tx.find_for_update<Entry>(Deliveries.rows(), id) else panic("a delivery is never deleted")
  obstacles = obstacles_to(edit tx, entry)
  var changed = copy entry
  effect = changed.delivery.apply(event, obstacles, Clock.now())
  tx.save(Deliveries.rows(), entry, changed)
  effect
}
