// No route should be able to make these writes, so the test sends them itself.
import error
import server/db { Db }
import server/scenarios
import server/test_db
import ./desk { post_approval, post_draft, post_edit, with_team }

with scenarios

fn can_deliver(alert_id: Int, revision: Int, address: Str) -> Bool {
  with db.Pool = db.new_pool(), Db = test_db.of_scene() {
    db.transaction(tx => tx.execute("""
      insert into delivery (alert_id, revision, address) values ({alert_id}, {revision}, {address})
      """)) catch error.Error { status: 409 | 500, .. } {
      return false
    }
  }

  true
}

test "the database refuses to deliver a draft or an old revision, or to deliver twice" {
  with_team(team => {
    id = post_draft(team.ann, "Leave now.").int_at("id")
    _ = post_edit(team.ann, id, 1, "Stay home.")
    expect not can_deliver(id, 2, "new@lists.example")

    for supervisor in [team.sam, team.sue] { _ = post_approval(supervisor, id, 2) }
    expect not can_deliver(id, 1, "new@lists.example")
    expect can_deliver(id, 2, "new@lists.example")
    expect not can_deliver(id, 2, "NEW@lists.example")
  })
}
