// What earlier builds stored. That includes words that can't be seen, and no revision can ever be
// changed.
import sql
import server/db { Db, Schema }
import server/scenarios { becomes_true, checkpoint, set_peer, wait }
import server/test_db
import ./database
import ./desk {
  Team, hire, hire_team, id_of, mailed, post_approval, post_copy, post_edit, post_follow_up,
  sign_in, subscribe, with_server_on, with_team,
}

with scenarios

// Returns the id of a draft whose text, and by default its headline, is only a zero-width space.
fn store_invisible_draft(team: Team, headline: Str = "\u{200b}") -> Int {
  (ann_id, words) = (id_of(team.ann), "\u{200b}")
  with db.Pool = db.new_pool(), Db = test_db.of_scene() {
    db.transaction(tx => {
      tx.execute("insert into alert (required_approvals, revision, is_queued) values (2, 1, false)")
      tx.execute("""
        insert into revision (alert_id, number, author_id, headline, area, text)
        select id, 1, {ann_id}, {headline}, 'Riverside', {words} from alert
        """)
    })
  }

  team.ann.get("/alerts").int_at("items.0.id")
}

test "a stored draft that nobody can see still opens, and can be edited" {
  with_team(team => {
    id = store_invisible_draft(team)
    expect team.ann.get("/alerts").text_at("items.0.headline") == "\u{200b}"
    expect team.ann.get("/alerts/{id}").text_at("revisions.0.text") == "\u{200b}"
    expect post_edit(team.ann, id, 1, "Leave now.").int_at("revision") == 2

    // Each later change loads the old revision too.
    for supervisor in [team.sam, team.sue] {
      expect post_approval(supervisor, id, 2).status() == 201
    }
  })
}

test "a stored alert that nobody can see is still mailed if it's approved" {
  with_team(team => {
    id = store_invisible_draft(team)
    for supervisor in [team.sam, team.sue] {
      expect post_approval(supervisor, id, 1).status() == 201
    }

    expect becomes_true(10s, () => team.statuses(id) == ["sent"])
  })
}

test "a stored draft that nobody can see can't be copied until it's edited" {
  with_team(team => {
    _ = subscribe(team.admin, "Hilltop", "h1@lists.example")
    (headline, field) = each(("\u{200b}", "headline"), ("Flood", "text"))
    id = store_invisible_draft(team, headline)
    reply = post_copy(team.ann, id, "Hilltop")
    expect reply.status() == 400 and reply.text_at("field") == field
    expect reply.body == post_edit(team.ann, id, 1, "\u{200b}", new_headline: headline).body
    expect team.ann.get("/alerts").int_at("items.size") == 1

    _ = post_edit(team.ann, id, 1, "Leave now.")
    expect post_copy(team.ann, id, "Hilltop").status() == 201
  })
}

// The last build without follow-ups had this many migrations.
const before_follow_ups = 26

// That build left this alert waiting for r1 and r2, which the relay had put off.
const queued_by_old_build: Sql = """
  insert into st_member (id, name, stamp) values ('old', 'old', '0');
  insert into subscriber_list (area, address)
  values ('Riverside', 'r1@lists.example'), ('Riverside', 'r2@lists.example');
  insert into alert (required_approvals, revision, is_queued) values (2, 1, true);
  insert into revision (alert_id, number, author_id, headline, area, text)
  values (1, 1, 'old', 'Flood', 'Riverside', 'P');
  insert into delivery (alert_id, revision, list_id, address, tries, due_at)
  select 1, 1, id, address, 3, now() + interval '61 minutes' from subscriber_list
  """

test "an alert from before follow-ups can be followed, which supersedes its waiting mail" {
  with_server_on(database.Migrations.steps[..before_follow_ups], [queued_by_old_build], () => {
    admin = sign_in("admin")
    team = hire_team(admin)
    since = checkpoint()
    set_peer("smtp", :down)
    shown = team.ann.get("/alerts/1")
    expect shown.text_at("state") == "current" and shown.int_at("undelivered") == 2
    for field in ["follows", "copied_from", "superseded_by", "expires_at"] {
      expect shown.json_at(field) == "null"
    }

    expect admin.delete("/lists/2").status() == 204
    _ = subscribe(admin, "Riverside", "r3@lists.example")
    _ = team.queue(post_follow_up(team.ann, 1, "Q"))
    expect team.statuses(1) == ["superseded", "superseded"]

    wait(1s)
    set_peer("smtp", :ok)
    wait(90s)
    expect [1, 2, 3].map(list => mailed(since, "r{list}@lists.example").join(" ")) == ["Q", "", "Q"]
  })
}

test "an alert from before copies can be copied" {
  with_server_on(database.Migrations.steps[..before_follow_ups], [queued_by_old_build], () => {
    admin = sign_in("admin")
    ann = hire(admin, "ann", :author)
    _ = subscribe(admin, "Hilltop", "h1@lists.example")
    shown = ann.get("/alerts/{post_copy(ann, 1, "Hilltop").int_at("id")}")
    expect shown.int_at("copied_from") == 1 and shown.text_at("revisions.0.text") == "P"
    expect ann.get("/alerts").json_at("items.1.copied_from") == "null"
  })
}
