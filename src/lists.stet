// Each area's subscriber lists. A list is one address, whose own server knows the subscribers.
import error
import json { Json }
import smtp
import sql { Row }
import server/db { Page, Tx }
import server/http { Created, SignedIn, Staff }
import server/owned
import server/row_ids { Id }
import server/tables
import server/verbs { Verbs }
import ./wording { Area }

pub type Lists {}

Lists is tables.Shared {
  name = "subscriber_list"
  fixed = ["area", "address"]
}

Lists is row_ids.Table {
  Key = Int
  fn column() -> row_ids.Column { Lists.whole().ids_in("id") }
}

data SubscriberList is Json, Row { id: Id<Lists>, area: Text, address: Text }

pub fn of_area(area: Str) -> sql.Rows<Lists> { Lists.rows().where("area = {area}").read_only() }

pub fn check_has_lists(edit tx: Tx, area: Str) {
  if tx.one<Int>("select id from {of_area(area)} limit 1") is none {
    fail error.conflict("The alert's area has no subscriber lists.", code: "no_lists")
  }
}

pub fn add_routes(edit router: http.Router<Text>) {
  router.read("GET /lists", show_lists)
  router.change("POST /lists", add_list)
  router.change("DELETE /lists/:id", remove_list)
}

fn show_lists(_: SignedIn<Text>, paging: owned.Wanted<100>) -> Page<SubscriberList> {
  db.page<SubscriberList>(Lists.rows(), "id", paging.page())
}

type ListAddress = Text where smtp.Address.parse(it) is not none, "must be an email address"

data NewList is Json { area: Area, address: ListAddress }

fn add_list(_: Staff<Text>, edit tx: Tx, new: NewList) -> Created<SubscriberList> {
  added = tx.execute_one<SubscriberList>("""
    insert into {Lists.rows()} (area, address) values ({new.area}, {new.address})
    on conflict do nothing returning *
    """)
  Created(added else fail error.conflict("The area already has that list.", code: "list_exists"))
}

fn remove_list(_: Staff<Text>, edit tx: Tx, id: Int) {
  tx.must_change("delete from {Lists.rows()} where id = {id}")
}
