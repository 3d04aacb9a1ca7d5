import tasks
import server/scenarios { anonymous }
import server/test_db
import ./desk { hire, post_draft, post_edit, with_desk }

with scenarios

test "each edit is a new revision, and has to name the one that it replaces" {
  with_desk(admin => {
    ann = hire(admin, "ann", :author)
    id = post_draft(ann, "Leave now.").int_at("id")
    expect post_edit(ann, id, 1, "Stay home.").int_at("revision") == 2
    expect post_edit(ann, id, each(0, 1, 3), "Run.").text_at("code") == "stale_revision"
    expect post_edit(ann, id + 1, each(0, 1), "Run.").status() == 404
    expect test_db.rows("select text from revision order by number")
      == [["Leave now."], ["Stay home."]]
  })
}

test "of two edits at once, one is refused and neither is lost unnoticed" {
  with_desk(admin => {
    writers = [hire(admin, "ann", :author), hire(admin, "sam", :supervisor)]
    id = post_draft(writers[0], "Leave now.").int_at("id")
    statuses = simulate(
      only: [],
      () => tasks.map_index(2, i => post_edit(writers[i], id, 1, "Edit {i}").status()),
    )
    expect statuses.sorted() == [201, 409]
  })
}

test "a draft needs a writer, and an area that has a list" {
  with_desk(admin => {
    ann = hire(admin, "ann", :author)
    expect post_draft(anonymous(), "Leave now.").status() == 401
    expect post_draft(admin, "Leave now.").status() == 403
    expect post_draft(ann, " ").status() == 400
    expect post_draft(ann, "Leave now.", area: "Rivreside").text_at("code") == "no_lists"
    expect test_db.rows("select id from alert").is_empty()
  })
}

test "a draft that's sent again under its key is saved once" {
  with_desk(admin => {
    ann = hire(admin, "ann", :author).with_header("idempotency-key", "first")
    expect post_draft(ann, "Leave now.").int_at("id") == post_draft(ann, "Leave now.").int_at("id")
  })
}
