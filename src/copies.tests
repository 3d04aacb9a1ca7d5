import tasks
import server/scenarios { TestClient, checkpoint, set_peer, wait }
import ./desk {
  email_of, from_now, headline, hill_list, hire, lake_list, mailed, post_approval, post_copy,
  post_draft, post_edit, post_follow_up, refusal_of, restart_requiring, river_list,
  second_river_list, wait_for_mailer, with_areas,
}

with scenarios

test "a copy is a new draft in the caller's name, and is mailed to its own area once approved" {
  with_areas(team => {
    al = hire(team.admin, "al", :author)
    a = team.queue(post_draft(team.ann, "Leave now."))
    wait_for_mailer()
    (before, since) = (team.ann.get("/alerts/{a}").body, checkpoint())

    reply = post_copy(al, a, "Hilltop")
    b = reply.int_at("id")
    expect reply.status() == 201 and b != a and reply.int_at("revision") == 1
    expect reply.int_at("approvals") == 0 and reply.json_at("is_queued") == "false"
    shown = team.ann.get("/alerts/{b}")
    expect ["headline", "text", "area", "author"].map(field => shown.text_at("revisions.0.{field}"))
      == [headline, "Leave now.", "Hilltop", email_of("al")]
    expect team.standing(b) == "draft copied_from={a}" and team.standing(a) == "current"
    expect team.ann.get("/alerts/{a}").body == before

    expect post_approval(team.sam, b, 1).status() == 201
    wait(10s)
    expect mailed(since, hill_list).is_empty()

    expect post_approval(team.sue, b, 1).status() == 201
    wait(10s)
    expect mailed(since, hill_list) == ["Leave now."]
    expect since.outgoing_calls("MAIL").map(mail => mail.header("subject")) == [headline]
    expect team.ann.get("/alerts/{a}").body == before
  })
}

test "a copy has the latest revision's words and expiry, and none of its approvals or later edits" {
  with_areas(team => {
    al = hire(team.admin, "al", :author)
    c = post_draft(team.ann, "Leave now.").int_at("id")
    _ = post_edit(team.ann, c, 1, "Use Route 9.", expires_at: "2099-01-01T17:00:00Z")
    _ = post_approval(team.sam, c, 2)

    d = post_copy(team.ann, c, "Hilltop").int_at("id")
    shown = team.ann.get("/alerts/{d}")
    expect shown.int_at("revisions.size") == 1 and shown.int_at("approvals.size") == 0
    expect shown.text_at("revisions.0.text") == "Use Route 9."
    expect shown.text_at("revisions.0.expires_at") == "2099-01-01T17:00:00.000Z"
    expect team.ann.get("/alerts/{c}").json_at("approvals.0.counts") == "true"

    expect post_edit(team.ann, c, 2, "Use Route 12.").status() == 201
    expect team.ann.get("/alerts/{d}").body == shown.body

    again = post_copy(al, d, "Lakeside").int_at("id")
    expect team.ann.get("/alerts/{again}").text_at("revisions.0.text") == "Use Route 9."
    expect team.standing(again) == "draft copied_from={d}"
    listed = team.ann.get("/alerts")
    expect [0, 1, 2].map(at => listed.json_at("items.{at}.copied_from")) == ["{d}", "{c}", "null"]
  })
}

test "a copy that's refused adds nothing, and one that's sent again under its key is saved once" {
  with_areas(team => {
    al = hire(team.admin, "al", :author)
    a = team.queue(post_draft(team.ann, "Leave now."))
    expect refusal_of(post_copy(al, a, "Riverside")) == "409 same_area"
    for area in ["Nowhere", "hilltop"] {
      expect refusal_of(post_copy(al, a, area)) == "409 no_lists"
    }

    for reply in [
      al.post("/alerts/{a}/copies", `{}`),
      post_copy(al, a, ""),
      post_copy(al, a, "Hilltop "),
    ] {
      expect reply.status() == 400 and reply.text_at("field") == "area"
    }

    expect al.post("/alerts/{a}/copies", `{"area":"Hilltop","text":"Run."}`).status() == 400
    expect post_copy(team.admin, a, "Hilltop").status() == 403
    expect post_copy(al, 99, "Hilltop").status() == 404
    expect al.get("/alerts").int_at("items.size") == 1

    keyed = al.with_header("idempotency-key", "first")
    expect post_copy(keyed, a, "Lakeside").int_at("id")
      == post_copy(keyed, a, "Lakeside").int_at("id")
    expect al.get("/alerts").int_at("items.size") == 2
  })
}

test "a copy is no part of the original's chain, and a superseded alert can't be copied" {
  with_areas(team => {
    al = hire(team.admin, "al", :author)
    a = team.queue(post_draft(team.ann, "Leave now."))
    b = team.queue(post_copy(al, a, "Hilltop"))
    rival = post_follow_up(team.ann, a, "Stay home.").int_at("id")
    e = team.queue(post_follow_up(team.ann, a, "All clear"))
    for id in [a, rival] {
      for area in ["Lakeside", "Riverside", "Nowhere"] {
        expect refusal_of(post_copy(al, id, area)) == "409 superseded"
      }
    }

    expect team.standing(b) == "current copied_from={a}"

    since = checkpoint()
    f = team.queue(post_copy(al, e, "Lakeside"))
    wait_for_mailer()
    expect mailed(since, lake_list) == ["All clear"]
    expect team.standing(f) == "current copied_from={e}"
      and team.standing(e) == "current follows={a}"

    next = post_follow_up(team.ann, b, "Go home.").int_at("id")
    expect team.ann.get("/alerts/{next}").text_at("revisions.0.area") == "Hilltop"
    expect team.standing(next) == "draft follows={b}"
  })
}

test "an expired draft can be copied once it's edited, and both then wait out an outage" {
  with_areas(team => {
    al = hire(team.admin, "al", :author)
    l = post_draft(team.ann, expires_at: from_now(5s)).int_at("id")
    queued = team.queue(post_draft(team.ann, expires_at: from_now(5s)))
    wait(5s)
    for id in [l, queued] {
      expect refusal_of(post_copy(al, id, "Hilltop")) == "409 expired"
    }

    in_an_hour = from_now(1h)
    _ = post_edit(team.ann, l, 1, expires_at: in_an_hour)
    reply = post_copy(team.ann, l, "Hilltop")
    expect team.ann.get("/alerts/{reply.int_at("id")}").text_at("expires_at") == in_an_hour

    since = checkpoint()
    set_peer("smtp", :down)
    for supervisor in [team.sam, team.sue] { _ = post_approval(supervisor, l, 2) }
    m = team.queue(reply)
    wait(2m)
    expect team.standing(l) == "current" and team.standing(m) == "current copied_from={l}"
    expect team.statuses(l) == ["waiting", "waiting"] and team.statuses(m) == ["waiting"]

    set_peer("smtp", :ok)
    wait(5m)
    for address in [river_list, second_river_list, hill_list] {
      expect mailed(since, address) == ["Leave now."]
    }
  })
}

test "a copy and a retry of an alert that's over get the same code, each in its own words" {
  with_areas(team => {
    expired = team.queue(post_draft(team.ann, expires_at: from_now(2s)))
    superseded = team.queue(post_draft(team.ann, "Leave now."))
    _ = team.queue(post_follow_up(team.ann, superseded, "All clear."))
    wait(2s)

    for (id, code, for_copy, for_retry) in [
      (expired, "expired", "The alert has expired.", "The alert is expired."),
      (
        superseded,
        "superseded",
        "A follow-up has superseded the alert.",
        "The alert is superseded.",
      ),
    ] {
      copied = post_copy(team.ann, id, "Hilltop")
      expect refusal_of(copied) == "409 {code}" and copied.text_at("error") == for_copy
      retried = team.sam.post("/alerts/{id}/retry", "")
      expect refusal_of(retried) == "409 {code}" and retried.text_at("error") == for_retry
    }
  })
}

test "a copy's own number starts at the setting, and the original's isn't raised" {
  with_areas(team => {
    al = hire(team.admin, "al", :author)
    original = post_draft(team.ann, "Leave now.").int_at("id")
    for setting in [3, 1] {
      restart_requiring(setting)
      expect post_copy(al, original, "Hilltop").int_at("required_approvals") == setting
    }

    expect al.get("/alerts/{original}").int_at("required_approvals") == 2
  })
}

test "whoever wrote, edited or copied the words can't approve a copy of them" {
  with_areas(team => {
    al = hire(team.admin, "al", :author)
    [sid, sol, sal] = ["sid", "sol", "sal"].map(name => hire(team.admin, name, :supervisor))
      else panic("three were hired")
    original = post_draft(sid, "Leave now.").int_at("id")
    _ = post_edit(sol, original, 1, "Stay home.")
    first = post_copy(sal, original, "Hilltop").int_at("id")
    second = post_copy(al, first, "Lakeside").int_at("id")
    _ = post_edit(team.ann, second, 1, "Stay upstairs.")

    for (id, revision) in [(first, 1), (second, 2)] {
      for writer in [sid, sol, sal] {
        expect refusal_of(post_approval(writer, id, revision)) == "403 own_text"
      }

      expect post_approval(team.sam, id, revision).int_at("approvals") == 1
    }

    // Copying an alert isn't editing it.
    expect post_approval(sal, original, 2).status() == 201
  })
}

test "someone whose words weren't copied can approve the copy" {
  with_areas(team => {
    al = hire(team.admin, "al", :author)
    original = post_draft(team.ann, "Leave now.").int_at("id")
    first = post_copy(al, original, "Hilltop").int_at("id")
    _ = post_edit(team.sam, original, 1, "Stay home.")
    second = post_copy(al, first, "Lakeside")
    expect post_approval(team.sam, first, 1).status() == 201
    _ = post_edit(team.sue, first, 1, "Stay upstairs.")
    _ = team.queue(second)

    // A follow-up has words of its own, whether it follows a copy or is copied.
    sid = hire(team.admin, "sid", :supervisor)
    copied = team.queue(post_copy(al, post_draft(sid, "Boil water.").int_at("id"), "Hilltop"))
    next = post_follow_up(team.ann, copied, "All clear.").int_at("id")
    for id in [next, post_copy(al, next, "Lakeside").int_at("id")] {
      expect post_approval(sid, id, 1).status() == 201
    }
  })
}

test "a copy that races with an edit has all of one revision, and knows who wrote that" {
  with_areas(team => {
    al = hire(team.admin, "al", :author)
    n = team.ann.post(
      "/alerts",
      `{"headline":"One","area":"Riverside","text":"First.","expires_at":"2099-01-01T00:00:00Z"}`,
    ).int_at("id")
    (revision, reply) = simulate(only: [], () => {
      tasks.all(
        () => post_edit(team.sam, n, 1, "Second.", new_headline: "Two"),
        () => post_copy(al, n, "Hilltop"),
      )
    })

    expect revision.status() == 201 and reply.status() == 201
    shown = al.get("/alerts/{reply.int_at("id")}")
    words = ["headline", "text", "expires_at"].map(field => shown.json_at("revisions.0.{field}"))
    outcome = (words.join(" "), post_approval(team.sam, reply.int_at("id"), 1).status())
    expect outcome == (`"One" "First." "2099-01-01T00:00:00.000Z"`, 201)
      or outcome == (`"Two" "Second." null`, 403)
  })
}

test "an alert that expires during the request is copied with its expiry, or refused as expired" {
  with_areas(team => {
    al = hire(team.admin, "al", :author)

    // A copy takes 9 to 15 round trips, so the time comes at each point along them, and after.
    var statuses = Set<Int>()
    for round_trips in 1..=20 {
      expires_at = from_now(1s + 200ms * round_trips)
      id = post_draft(team.ann, expires_at: expires_at).int_at("id")
      wait(1s)
      set_peer("sql", :slow(200ms))
      reply = post_copy(al, id, "Hilltop")
      set_peer("sql", :ok)
      statuses.add(reply.status())
      if reply.status() == 201 {
        expect al.get("/alerts/{reply.int_at("id")}").text_at("expires_at") == expires_at
      } else {
        expect refusal_of(reply) == "409 expired" and team.standing(id) == "expired"
      }
    }

    expect statuses == Set.of([201, 409])
  })
}
