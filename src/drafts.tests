import random
import tasks
import unicode
import server/scenarios { Reply, TestClient, anonymous, checkpoint, wait }
import server/test_db
import ./desk {
  hire, post_approval, post_draft, post_edit, refusal_of, restart_requiring, sign_in,
  wait_for_mailer, with_desk, with_team,
}

with scenarios

test "each edit is a new revision, and has to name the one that it replaces" {
  with_desk(admin => {
    ann = hire(admin, "ann", :author)
    id = post_draft(ann, "Leave now.").int_at("id")
    expect post_edit(ann, id, 1, "Stay home.").int_at("revision") == 2
    expect post_edit(ann, id, each(0, 1, 3), "Run.").text_at("code") == "stale_revision"
    expect post_edit(ann, id + 1, each(0, 1), "Run.").status() == 404
    expect test_db.rows("select text from revision order by number")
      == [["Leave now."], ["Stay home."]]
  })
}

test "of two edits at once, one is refused and neither is lost unnoticed" {
  with_desk(admin => {
    writers = [hire(admin, "ann", :author), hire(admin, "sam", :supervisor)]
    id = post_draft(writers[0], "Leave now.").int_at("id")
    statuses = simulate(
      only: [],
      () => tasks.map_index(2, i => post_edit(writers[i], id, 1, "Edit {i}").status()),
    )
    expect statuses.sorted() == [201, 409]
  })
}

test "a draft needs a writer, and an area that has a list" {
  with_desk(admin => {
    ann = hire(admin, "ann", :author)
    expect post_draft(anonymous(), "Leave now.").status() == 401
    expect post_draft(admin, "Leave now.").status() == 403
    expect post_draft(ann, " ").status() == 400
    expect post_draft(ann, "Leave now.", area: "Rivreside").text_at("code") == "no_lists"
    expect test_db.rows("select id from alert").is_empty()
  })
}

test "a new draft can't name a revision to replace" {
  with_desk(admin => {
    body = `{"headline":"Flood","area":"Riverside","text":"Leave now.","replaces_revision":0}`
    reply = hire(admin, "ann", :author).post("/alerts", body)
    expect refusal_of(reply) == "400 unknown_name" and reply.text_at("field") == "replaces_revision"
  })
}

test "of several bad fields, the first that was sent is the one that's named" {
  with_team(team => {
    id = post_draft(team.ann).int_at("id")
    for path in ["/alerts", "/alerts/{id}/revisions", "/alerts/{id}/follow-ups"] {
      expect team.ann.post(path, `{"text":" ","expires_at":"soon"}`).text_at("field") == "text"
      expect team.ann.post(path, `{"expires_at":"soon","text":" "}`).text_at("field")
        == "expires_at"
    }
  })
}

test "an edit is refused if its area has no lists, and then voids no approval" {
  with_team(team => {
    id = post_draft(team.ann, "Leave now.").int_at("id")
    _ = post_approval(team.sam, id, 1)
    for area in ["Rivreside", "riverside", "River%"] {
      expect post_edit(team.ann, id, 1, "Stay home.", area).text_at("code") == "no_lists"
    }

    // The area that it already has is checked again too.
    expect team.admin.delete("/lists/1").status() == 204
    expect post_edit(team.ann, id, 1, "Stay home.").text_at("code") == "no_lists"

    shown = team.ann.get("/alerts/{id}")
    expect shown.int_at("revisions.size") == 1 and shown.json_at("approvals.0.counts") == "true"
  })
}

test "a draft that's sent again under its key is saved once" {
  with_desk(admin => {
    ann = hire(admin, "ann", :author).with_header("idempotency-key", "first")
    expect post_draft(ann, "Leave now.").int_at("id") == post_draft(ann, "Leave now.").int_at("id")
  })
}

test "it takes two different supervisors to queue an alert" {
  with_team(team => {
    id = post_draft(team.ann, "Leave now.").int_at("id")
    expect post_approval(team.sam, id, 1).json_at("is_queued") == "false"

    at_home = sign_in("sam")
    expect post_approval(at_home, id, 1).text_at("code") == "already_approved"
    expect post_approval(hire(team.admin, "abe", :author), id, 1).status() == 403
    expect post_approval(team.admin, id, 1).status() == 403
    expect post_approval(anonymous(), id, 1).status() == 401
    expect post_approval(team.sue, id, 2).status() == 404

    expect post_approval(team.sue, id, 1).json_at("is_queued") == "true"
    expect post_edit(team.ann, id, 1, "Stay home.").text_at("code") == "already_queued"
  })
}

test "a supervisor's edit voids the approvals, and bars them from approving" {
  with_team(team => {
    id = post_draft(team.ann, "Leave now.").int_at("id")
    expect post_approval(team.sam, id, 1).int_at("approvals") == 1
    expect post_edit(team.sue, id, 1, "Stay home.").int_at("approvals") == 0

    expect post_approval(team.sam, id, 1).text_at("code") == "stale_revision"
    expect post_approval(team.sue, id, 2).text_at("code") == "own_text"
    expect post_approval(team.sam, id, 2).int_at("approvals") == 1
  })
}

test "an approval from the desk and from home at once counts once" {
  with_team(team => {
    (id, sessions) = (post_draft(team.ann, "Leave now.").int_at("id"), [team.sam, sign_in("sam")])
    statuses =
      simulate(only: [], () => tasks.map_index(2, i => post_approval(sessions[i], id, 1).status()))
    expect statuses.sorted() == [201, 409]
    expect test_db.rows("select is_queued::text from alert") == [["false"]]
  })
}

test "when a list's removal races with the last approval, no alert is queued for nobody" {
  with_team(team => {
    id = post_draft(team.ann, "Leave now.").int_at("id")
    _ = post_approval(team.sam, id, 1)
    (approval, removal) = simulate(only: [], () => {
      tasks.all(() => post_approval(team.sue, id, 1), () => team.admin.delete("/lists/1"))
    })

    shown = team.ann.get("/alerts/{id}")
    outcome = (approval.status(), shown.json_at("is_queued"), shown.int_at("deliveries.size"))
    expect removal.status() == 204
    expect outcome == (201, "true", 1) or outcome == (409, "false", 0)
  })
}

test "lowering the setting doesn't lower the number that a draft needs" {
  with_team(team => {
    earlier = post_draft(team.ann, "Leave now.").int_at("id")
    restart_requiring(1)
    later = post_draft(team.ann, "Stay home.").int_at("id")
    expect post_approval(team.sam, earlier, 1).json_at("is_queued") == "false"
    expect post_approval(team.sam, later, 1).json_at("is_queued") == "true"
  })
}

// Returns the number of approvals that an alert's page asks for, which the list has to agree with.
fn shown_number(reader: TestClient, id: Int) -> Int {
  (number, listed) =
    (reader.get("/alerts/{id}").int_at("required_approvals"), reader.get("/alerts"))
  at = listed.int_at("items.size") - id
  expect listed.int_at("items.{at}.id") == id
  expect listed.int_at("items.{at}.required_approvals") == number
  number
}

test "raising the setting protects old drafts, which keep the number once they've taken it" {
  with_team(team => {
    sid = hire(team.admin, "sid", :supervisor)
    restart_requiring(1)
    edited = post_draft(team.ann, "A").int_at("id")
    untouched = post_draft(team.ann, "B").int_at("id")
    queued = post_draft(team.ann, "C").int_at("id")
    expect post_approval(team.sam, queued, 1).json_at("is_queued") == "true"
    wait_for_mailer()

    restart_requiring(3)
    since = checkpoint()
    expect [edited, untouched, queued].map(id => shown_number(team.ann, id)) == [3, 3, 1]
    expect post_edit(team.ann, edited, 1, "Stay home.").int_at("required_approvals") == 3
    for supervisor in [team.sam, team.sue] {
      expect post_approval(supervisor, edited, 2).json_at("is_queued") == "false"
    }

    expect post_approval(sid, edited, 2).json_at("is_queued") == "true"
    wait(10s)
    expect since.outgoing_calls("MAIL").map(mail => copy mail.body.trim()) == ["Stay home."]

    first = post_approval(team.sam, untouched, 1)
    expect first.status() == 201 and first.json_at("is_queued") == "false"
    expect first.int_at("approvals") == 1 and first.int_at("required_approvals") == 3

    restart_requiring(1)
    expect shown_number(team.ann, untouched) == 3
    expect post_approval(team.sue, untouched, 1).json_at("is_queued") == "false"
    expect post_approval(sid, untouched, 1).json_at("is_queued") == "true"
  })
}

test "a draft doesn't take a raised number from a request that's refused" {
  with_team(team => {
    id = post_draft(team.ann, "Leave now.").int_at("id")
    _ = post_approval(team.sam, id, 1)

    restart_requiring(3)
    expect shown_number(team.ann, id) == 3
    again = post_approval(team.sam, id, 1)
    expect again.status() == 409 and again.text_at("code") == "already_approved"
    expect post_edit(team.ann, id, 1, "Stay home.", "Rivreside").text_at("code") == "no_lists"

    restart_requiring(2)
    expect shown_number(team.ann, id) == 2
    expect post_approval(team.sue, id, 1).json_at("is_queued") == "true"
  })
}

test "a headline or a text that nobody can see is refused, and voids no approval" {
  with_team(team => {
    draft = team.ann.post("/alerts", `{"headline":"\u200b","area":"Riverside","text":"Leave now."}`)
    expect draft.status() == 400 and draft.text_at("field") == "headline"

    id = post_draft(team.ann, "Leave now.").int_at("id")
    _ = post_approval(team.sam, id, 1)
    revision = post_edit(team.ann, id, 1, "\u{2060} \u{feff}")
    expect revision.status() == 400 and revision.text_at("field") == "text"

    shown = team.ann.get("/alerts/{id}")
    expect shown.int_at("revision") == 1 and shown.json_at("approvals.0.counts") == "true"
  })
}

// Returns one character from each of the ranges that Unicode gives this property.
fn draw_chars(property: Str, edit rng: random.Rng) -> List<Char> {
  ranges = unicode.property_ranges(property) else panic("Unicode has that property")
  var chars = List<Char>()
  for range in ranges.chunks(2) {
    code = range[0] + rng.below(range[1] - range[0] + 1)
    chars.push(Char.of(u32(code)) else panic("that's a character"))
  }

  chars
}

// Sends the words as this field of a new draft, and of an edit of the draft `id`.
fn send_as(field: Str, words: Str, writer: TestClient, id: Int) -> List<Reply> {
  (headline, text) = if field == "headline" { (words, "Leave now.") } else { ("Flood", words) }
  body = json.object().put("headline", headline).put("area", "Riverside").put("text", text)
  latest = writer.get("/alerts/{id}").int_at("revision")
  [
    writer.post("/alerts", body.finish()),
    post_edit(writer, id, latest, text, new_headline: headline),
  ]
}

test "any mix of white space and ignorable characters is refused, unless something can be seen" (
  seed: u64,
) {
  with_desk(admin => {
    ann = hire(admin, "ann", :author)
    id = post_draft(ann, "Leave now.").int_at("id")
    var rng = random.new(seed)
    unseen =
      draw_chars("Default_Ignorable_Code_Point", edit rng) + draw_chars("White_Space", edit rng)

    // Controls and direction marks are refused wherever they are.
    allowed = unseen.filter(char => not char.is_unsafe_to_print())
    for field in ["headline", "text"] {
      for char in unseen {
        words = "{char}{allowed[rng.below(allowed.size)]}{char}"
        for reply in send_as(field, words, ann, id) {
          expect reply.status() == 400 and reply.text_at("field") == field
        }
      }

      beside = "\u{200b}!{allowed.map(char => "{char}").join("")}\u{200b}"
      for reply in send_as(field, beside, ann, id) { expect reply.status() == 201 }
    }
  })
}
