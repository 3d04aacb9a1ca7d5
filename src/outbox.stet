// The stored deliveries: one for each list that an approved alert goes to.
import sql { Row }
import server/db { Tx }
import server/tables
import ./delivery { Delivery, Event }
import ./lists

pub type Deliveries {}

Deliveries is tables.Shared {
  name = "delivery"
  fixed = ["alert_id", "revision", "address"]
}

// `list_id` is none once the list has been removed.
pub data Entry {
  id: Int,
  alert_id: Int,
  revision: Int,
  list_id: Int?,
  address: Text,
  delivery: Delivery,
}

pub Entry is Row

pub fn deliveries() -> sql.Rows<Deliveries> { Deliveries.rows().read_only() }

// For the job runner, which has to lock them.
pub fn unsettled() -> sql.Writable<Deliveries, sql.Everyone> {
  Deliveries.rows().where("due_at is not null")
}

// Call this in the transaction that queues the alert. The database refuses any other revision.
pub fn add(edit tx: Tx, alert_id: Int, revision: Int, area: Str) {
  // No alert may seem to be on its way when it's going to nobody.
  lists.check_has_lists(edit tx, area)
  tx.execute("""
    insert into {Deliveries.rows()} (alert_id, revision, list_id, address)
    select {alert_id}, {revision}, id, address from {lists.of_area(area)} order by id
    """)
}

// The only way to change a delivery. Returns whether the event applied.
pub fn apply(edit tx: Tx, id: Int, event: Event) -> Bool {
  claim if succeeds {
    any Delivery.apply(_, given, _) returned answer { given == event and answer == result }
  }

  entry = tx.find_for_update<Entry>(Deliveries.rows(), id) else panic("a delivery is never deleted")
  var changed = copy entry
  applied = changed.delivery.apply(event, Clock.now())
  tx.save(Deliveries.rows(), entry, changed)
  applied
}
