// Earlier builds stored words that can't be seen, and no revision can ever be changed.
import server/db { Db }
import server/scenarios { becomes_true }
import server/test_db
import ./desk { Team, id_of, post_approval, post_edit, with_team }

with scenarios

// Returns the id of a draft whose headline and text are only a zero-width space.
fn store_invisible_draft(team: Team) -> Int {
  (ann_id, words) = (id_of(team.ann), "\u{200b}")
  with db.Pool = db.new_pool(), Db = test_db.of_scene() {
    db.transaction(tx => {
      tx.execute("insert into alert (required_approvals, revision, is_queued) values (2, 1, false)")
      tx.execute("""
        insert into revision (alert_id, number, author_id, headline, area, text)
        select id, 1, {ann_id}, {words}, 'Riverside', {words} from alert
        """)
    })
  }

  team.ann.get("/alerts").int_at("items.0.id")
}

test "a stored draft that nobody can see still opens, and can be edited" {
  with_team(team => {
    id = store_invisible_draft(team)
    expect team.ann.get("/alerts").text_at("items.0.headline") == "\u{200b}"
    expect team.ann.get("/alerts/{id}").text_at("revisions.0.text") == "\u{200b}"
    expect post_edit(team.ann, id, 1, "Leave now.").int_at("revision") == 2

    // Each later change loads the old revision too.
    for supervisor in [team.sam, team.sue] {
      expect post_approval(supervisor, id, 2).status() == 201
    }
  })
}

test "a stored alert that nobody can see is still mailed if it's approved" {
  with_team(team => {
    id = store_invisible_draft(team)
    for supervisor in [team.sam, team.sue] {
      expect post_approval(supervisor, id, 1).status() == 201
    }

    expect becomes_true(
      10s,
      () => team.ann.get("/alerts/{id}").text_at("deliveries.0.status") == "sent",
    )
  })
}
