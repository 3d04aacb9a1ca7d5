// No route should be able to make these writes, so the tests send them themselves.
import error
import sql
import server/db { Db }
import server/scenarios { kill, move_clock, set_peer, wait }
import server/test_db
import ./desk {
  appoint_admin, from_now, id_of, post_approval, post_draft, post_edit, post_follow_up, with_team,
}

with scenarios

fn can_commit(statements: [sql.Statement]) -> Bool {
  with db.Pool = db.new_pool(), Db = test_db.of_scene() {
    db.transaction(tx => {
      for statement in statements { tx.execute(statement) }
    }) catch error.Error { status: 409 | 500, .. } {
      return false
    }
  }

  true
}

fn can_deliver(alert_id: Int, revision: Int, address: Str) -> Bool {
  can_commit([
    "insert into delivery (alert_id, revision, address) values ({alert_id}, {revision}, {address})",
  ])
}

test "the database refuses to deliver a draft or an old revision, or to deliver twice" {
  with_team(team => {
    id = post_draft(team.ann, "Leave now.").int_at("id")
    _ = post_edit(team.ann, id, 1, "Stay home.")
    expect not can_deliver(id, 2, "new@lists.example")

    for supervisor in [team.sam, team.sue] { _ = post_approval(supervisor, id, 2) }
    expect not can_deliver(id, 1, "new@lists.example")
    expect can_deliver(id, 2, "new@lists.example")
    expect not can_deliver(id, 2, "NEW@lists.example")
  })
}

type Flaw =
  | no_delivery
  | same_person
  | author
  | disabled
  | withdrawn
  | lapsed
  | old_revision
  | nothing

test "the database only queues an alert that has a delivery, and enough current supervisors" {
  with_team(team => {
    id = post_draft(team.ann, "Leave now.").int_at("id")
    _ = post_edit(team.ann, id, 1, "Stay home.")
    _ = post_approval(team.sam, id, 2)

    for flaw in Flaw.all {
      second = id_of(if flaw is :same_person { team.sam } else { team.sue })
      is_saved = can_commit([
        """
          insert into approval (alert_id, revision, approver_id, is_withdrawn)
          values ({id}, {if flaw is :old_revision { 1 } else { 2 }}, {second}, {flaw is :withdrawn})
          """,
        "update st_member set role = 0 where id = {second} and {flaw is :author}",
        "update st_member set disabled = true where id = {second} and {flaw is :disabled}",
        """
          insert into role_loss (approver_id, last_approval_id)
          select approver_id, id from approval where approver_id = {second} and {flaw is :lapsed}
          """,
        "update alert set is_queued = true where id = {id}",
        """
          insert into delivery (alert_id, revision, address)
          select {id}, 2, 'new@lists.example' where {flaw is not :no_delivery}
          """,
      ])
      expect is_saved == (flaw is :nothing)
    }
  })
}

test "the database lets an approval be withdrawn, and nothing else on the record change" {
  with_team(team => {
    id = post_draft(team.ann, "Leave now.").int_at("id")
    for replaced in [1, 2] { _ = post_edit(team.ann, id, replaced, "Stay home.") }
    for supervisor in [team.sam, team.sue] { _ = post_approval(supervisor, id, 3) }
    (ann_id, sam_id) = (id_of(team.ann), id_of(team.sam))

    expect not can_commit(["update revision set text = 'All clear.'"])
    expect not can_commit(["update revision set author_id = {sam_id}"])
    expect not can_commit(["delete from revision where number = 1"])
    expect not can_commit(["delete from approval"])
    expect not can_commit(["delete from delivery"])
    expect not can_commit(["delete from st_member where id = {each(ann_id, sam_id)}"])

    expect team.admin.post("/people/{sam_id}/disable", "").status() == 204
    expect not can_commit(["delete from role_loss"])
    expect not can_commit(["update role_loss set last_approval_id = 0"])

    expect can_commit(["update approval set is_withdrawn = true"])
    expect not can_commit(["update approval set is_withdrawn = false"])
    expect not can_commit(["update approval set approver_id = {ann_id}"])
    expect not can_commit(["update approval set revision = 2"])
    expect not can_commit(["update approval set approved_at = approved_at - interval '1 day'"])
  })
}

test "the database refuses to leave the desk without an enabled admin" {
  with_team(team => {
    (first, deputy) = (id_of(team.admin), id_of(appoint_admin("deputy")))
    expect not can_commit(["update st_member set disabled = true where role = 2"])
    expect can_commit(["update st_member set disabled = true where id = {first}"])
    expect not can_commit(["update st_member set disabled = true where id = {deputy}"])
    expect not can_commit(["update st_member set role = 1 where id = {deputy}"])
  })
}

fn can_send(alert_id: Int) -> Bool {
  is_saved = can_commit(["update delivery set status = 'sending' where alert_id = {alert_id}"])
  expect can_commit(["update delivery set status = 'waiting' where alert_id = {alert_id}"])
  is_saved
}

test "the database refuses to begin sending an alert that has expired" {
  with_team(team => {
    id = team.queue(post_draft(team.ann, expires_at: from_now(1h)))
    kill()
    expect can_send(id)
    move_clock(1h)
    expect not can_send(id)
  })
}

test "the database refuses to queue two follow-ups of one alert" {
  with_team(team => {
    earlier = team.queue(post_draft(team.ann, "Leave now."))
    for index, id in [1, 2].map(_ => post_follow_up(team.ann, earlier, "All clear.").int_at("id")) {
      is_saved = can_commit([
        """
          insert into approval (alert_id, revision, approver_id)
          select {id}, 1, id from st_member where role = 1
          """,
        "update alert set is_queued = true where id = {id}",
        "insert into delivery (alert_id, revision, address) values ({id}, 1, 'new@lists.example')",
      ])
      expect is_saved == (index == 0)
    }
  })
}

test "the database refuses to begin sending a superseded mail, or a held one" {
  with_team(team => {
    set_peer("smtp", :stall)
    earlier = team.queue(post_draft(team.ann, "Leave now."))
    wait(1s)
    later = team.queue(post_follow_up(team.ann, earlier, "All clear."))
    kill()
    expect not can_send(later)

    expect can_commit(["update delivery set status = 'waiting' where alert_id = {earlier}"])
    expect can_send(later) and not can_send(earlier)
  })
}
