import tasks
import server/scenarios { becomes_true, checkpoint, kill, set_peer, start, wait }
import ./desk {
  Team, from_now, give_role, hill_list, hire, id_of, mailed, post_approval, post_draft, post_edit,
  post_follow_up, refusal_of, river_list, second_river_list, subscribe, wait_for_mailer, with_areas,
  with_team,
}

with scenarios

test "a follow-up is approved and mailed like any alert, and then supersedes the earlier one" {
  with_areas(team => {
    (sid, since) = (hire(team.admin, "sid", :supervisor), checkpoint())
    draft = post_draft(sid, "Boil water")
    expect refusal_of(post_follow_up(team.ann, draft.int_at("id"), "All clear")) == "409 not_queued"
    a = team.queue(draft)
    wait_for_mailer()

    reply = post_follow_up(team.ann, a, "All clear")
    b = reply.int_at("id")
    expect reply.status() == 201 and b != a
    expect reply.int_at("revision") == 1 and reply.int_at("approvals") == 0
    expect team.ann.get("/alerts/{b}").text_at("revisions.0.area") == "Riverside"
    expect team.standing(b) == "draft follows={a}" and team.standing(a) == "current"
    expect refusal_of(post_edit(team.ann, b, 1, "All clear", "Hilltop")) == "409 wrong_area"

    for supervisor in [sid, team.sam] { expect post_approval(supervisor, b, 1).status() == 201 }
    wait(10s)
    for address in [river_list, second_river_list] {
      expect mailed(since, address) == ["Boil water", "All clear"]
    }

    expect team.standing(a) == "superseded superseded_by={b}"
      and team.standing(b) == "current follows={a}"
    expect team.statuses(a) == ["sent", "sent"]

    expect refusal_of(post_follow_up(team.ann, a, "Again")) == "409 superseded"
    expect post_follow_up(team.admin, b, "Again").status() == 403
    expect post_follow_up(team.ann, 99, "Again").status() == 404
    expect team.ann.get("/alerts").int_at("items.size") == 2
    for id in [a, b] {
      expect refusal_of(post_edit(team.ann, id, 1, "Run")) == "409 already_queued"
      expect refusal_of(post_approval(team.sue, id, 1)) == "409 already_queued"
    }
  })
}

test "of two follow-ups that are approved at once, one is queued and supersedes the other" {
  with_team(team => {
    sid = hire(team.admin, "sid", :supervisor)
    g = team.queue(post_draft(team.ann, "Leave now."))
    texts: List<Text> = ["J", "K"]
    ids = texts.map(text => post_follow_up(team.ann, g, text).int_at("id"))
    for id in ids { expect post_approval(team.sam, id, 1).status() == 201 }
    wait_for_mailer()

    (approvers, since) = ([team.sue, sid], checkpoint())
    replies =
      simulate(only: [], () => tasks.map_index(2, i => post_approval(approvers[i], ids[i], 1)))
    won = replies.find_where(reply => reply.status() == 201) else panic("one is queued")
    (winner, loser) = (ids[won], ids[1 - won])
    expect refusal_of(replies[1 - won]) == "409 superseded"

    wait(2s)
    expect mailed(since, river_list) == [texts[won]]
    expect team.standing(g) == "superseded superseded_by={winner}"
    expect team.standing(loser) == "superseded follows={g} superseded_by={winner}"
    shown = team.ann.get("/alerts/{loser}")
    expect shown.int_at("approvals.size") == 1 and shown.json_at("is_queued") == "false"
    expect refusal_of(post_edit(team.ann, loser, 1, "Run.")) == "409 superseded"
    expect refusal_of(post_follow_up(team.ann, loser, "Run.")) == "409 superseded"
  })
}

test "an alert can be followed once it has expired, unless it was never queued" {
  with_team(team => {
    queued = team.queue(post_draft(team.ann, expires_at: from_now(5s)))
    draft = post_draft(team.ann, expires_at: from_now(5s)).int_at("id")
    wait(5s)
    expect refusal_of(post_follow_up(team.ann, draft, "All clear.")) == "409 not_queued"

    // A follow-up's expiry is its own.
    past = post_follow_up(team.ann, queued, "B", expires_at: "2020-01-01T00:00:00Z")
    expect past.status() == 400 and past.text_at("field") == "expires_at"
    next = team.queue(post_follow_up(team.ann, queued, "B", expires_at: "2099-01-01T00:00:00Z"))
    expect team.ann.get("/alerts/{next}").text_at("expires_at") == "2099-01-01T00:00:00.000Z"
    expect team.standing(queued) == "superseded superseded_by={next}"
  })
}

test "an approval that's wrong in several ways gets the first refusal that applies" {
  with_team(team => {
    a = post_draft(team.ann, "Leave now.").int_at("id")
    _ = post_edit(team.ann, a, 1, "Stay home.")
    for supervisor in [team.sam, team.sue] { _ = post_approval(supervisor, a, 2) }
    loser = post_follow_up(team.ann, a, "Go home.").int_at("id")
    _ = post_edit(team.ann, loser, 1, "Go home now.")
    _ = team.queue(post_follow_up(team.ann, a, "All clear."))

    expect refusal_of(post_approval(team.sam, a, 1)) == "409 stale_revision"
    expect refusal_of(post_approval(team.sam, a, 2)) == "409 already_queued"
    for revision in [1, 2] {
      expect refusal_of(post_approval(team.sam, loser, revision)) == "409 superseded"
    }

    for id in [a, loser] { expect post_approval(team.sam, id, 3).status() == 404 }
  })
}

test "an edit that's wrong in several ways gets the first refusal that applies" {
  with_team(team => {
    b = team.queue(post_draft(team.ann, "Leave now."))
    f = post_follow_up(team.ann, b, "Go home.").int_at("id")
    _ = post_edit(team.ann, f, 1, "Go home now.")

    for (id, replaced, code) in [
      (f, 1, "stale_revision"),
      (f, 2, "wrong_area"),
      (b, 1, "already_queued"),
      (b, 2, "already_queued"),
    ] {
      expect refusal_of(post_edit(team.ann, id, replaced, "Run.", "Nowhere")) == "409 {code}"
      past =
        post_edit(team.ann, id, replaced, "Run.", "Nowhere", expires_at: "2020-01-01T00:00:00Z")
      expect past.status() == 400 and past.text_at("field") == "expires_at"
    }
  })
}

test "a follow-up can't give an area, and its alert is looked for before its expiry is judged" {
  with_team(team => {
    id = team.queue(post_draft(team.ann, "Leave now."))
    reply =
      team.ann.post("/alerts/{id}/follow-ups", `{"headline":"A","area":"Riverside","text":"B"}`)
    expect refusal_of(reply) == "400 unknown_name" and reply.text_at("field") == "area"

    expect post_follow_up(team.ann, 999, "B", expires_at: "2020-01-01T00:00:00Z").status() == 404
  })
}

test "an alert can be superseded after one of its approvers has lost the role" {
  with_team(team => {
    earlier = team.queue(post_draft(team.ann, "Leave now."))
    expect give_role(team.admin, id_of(team.sue), :author).status() == 204
    id = post_follow_up(team.ann, earlier, "All clear.").int_at("id")
    for supervisor in [team.sam, hire(team.admin, "sid", :supervisor)] {
      expect post_approval(supervisor, id, 1).status() == 201
    }

    expect team.standing(earlier) == "superseded superseded_by={id}"
  })
}

test "after an outage, each list gets only the latest word of its chain" {
  with_areas(team => {
    since = checkpoint()
    set_peer("smtp", :down)
    c = team.queue(post_draft(team.ann, "C"))
    _ = team.queue(post_draft(team.ann, "H", "Hilltop"))
    d = post_follow_up(team.ann, c, "D").int_at("id")
    _ = post_approval(team.sam, d, 1)
    wait(1s)
    expect team.statuses(c) == ["waiting", "waiting"] and team.undelivered(c) == 2

    _ = post_approval(team.sue, d, 1)
    expect team.statuses(c) == ["superseded", "superseded"] and team.undelivered(c) == 0
    _ = team.queue(post_follow_up(team.ann, d, "E"))

    kill()
    start([])
    set_peer("smtp", :ok)
    wait(1m)
    expect [river_list, second_river_list, hill_list].map(
      address => mailed(since, address).join(" ")
    ) == ["E", "E", "H"]
    expect team.statuses(d) == ["superseded", "superseded"]
  })
}

test "a refused mail stays refused once its alert is superseded" {
  with_team(team => {
    set_peer("smtp", :status(552))
    id = team.queue(post_draft(team.ann, "Leave now."))
    expect becomes_true(10s, () => team.statuses(id) == ["refused"])

    _ = team.queue(post_follow_up(team.ann, id, "All clear."))
    expect refusal_of(team.sam.post("/alerts/{id}/retry", "")) == "409 superseded"
    expect team.statuses(id) == ["refused"]
  })
}

test "a retry that races with a follow-up leaves none of the earlier mail waiting" {
  with_team(team => {
    set_peer("smtp", :status(552))
    id = team.queue(post_draft(team.ann, "Leave now."))
    expect becomes_true(10s, () => team.statuses(id) == ["refused"])
    next = post_follow_up(team.ann, id, "All clear.").int_at("id")
    _ = post_approval(team.sam, next, 1)

    set_peer("smtp", :down, optional: true)
    (retry, approval) = simulate(only: [], () => {
      tasks.all(
        () => team.sam.post("/alerts/{id}/retry", ""),
        () => post_approval(team.sue, next, 1),
      )
    })

    outcome = (retry.status(), team.statuses(id).join(" "))
    expect approval.status() == 201
    expect outcome == (200, "superseded") or outcome == (409, "refused")
  })
}

// Queues an alert for Riverside, whose mail the relay has all of but doesn't answer.
fn queue_stuck_alert(team: Team) -> Int {
  set_peer("smtp", :stall)
  id = team.queue(post_draft(team.ann, "F"))
  expect becomes_true(10s, () => team.statuses(id) == ["sending"])
  wait(1s)
  set_peer("smtp", :ok, optional: true)
  id
}

test "mail that's sending holds back only the later mail of its chain to its address" {
  with_team(team => {
    set_peer("smtp", :slow(30s))
    f = team.queue(post_draft(team.ann, "F"))
    wait(1s)
    set_peer("smtp", :ok)
    _ = subscribe(team.admin, "Riverside", second_river_list)
    since = checkpoint()
    g = team.queue(post_follow_up(team.ann, f, "G"))
    wait(1s)
    _ = team.queue(post_draft(team.ann, "Unrelated"))
    wait(20s)
    expect team.statuses(f) == ["sending"] and team.statuses(g) == ["waiting", "sent"]
    expect mailed(since, river_list) == ["Unrelated"]
      and mailed(since, second_river_list) == ["G", "Unrelated"]

    expect becomes_true(20s, () => team.statuses(f) == ["sent"])
    wait(2s)
    expect team.statuses(g) == ["sent", "sent"]
    expect team.ann.get("/alerts/{g}").int_at("deliveries.0.tries") == 1
  })
}

test "a mail is held by any earlier alert in its chain, even if its list has been added again" {
  with_team(team => {
    first = queue_stuck_alert(team)
    _ = subscribe(team.admin, "Riverside", second_river_list)
    expect team.admin.delete("/lists/1").status() == 204
    second = team.queue(post_follow_up(team.ann, first, "G"))
    _ = subscribe(team.admin, "Riverside", river_list.upper_ascii())
    third = team.queue(post_follow_up(team.ann, second, "H"))
    wait(10s)
    expect team.statuses(third) == ["sent", "waiting"]
  })
}

test "a crash leaves the earlier mail unknown, which holds nothing back" {
  with_team(team => {
    f = queue_stuck_alert(team)
    since = checkpoint()
    g = team.queue(post_follow_up(team.ann, f, "G"))
    h = team.queue(post_follow_up(team.ann, g, "H"))
    kill()
    start([])
    wait(5s)
    expect [f, g, h].map(id => team.statuses(id).join(" ")) == ["sending", "superseded", "waiting"]
    expect [f, g, h].map(id => team.undelivered(id)) == [1, 0, 1]

    expect becomes_true(1m, () => team.statuses(h) == ["sent"])
    expect team.statuses(f) == ["unknown"] and mailed(since, river_list) == ["H"]
    expect [f, g, h].map(id => team.undelivered(id)) == [1, 0, 0]
  })
}

test "whatever fails, a list never gets an alert after its follow-up" {
  set_time_limit(5m)
  with_team(team => {
    since = checkpoint()
    set_peer("smtp", :slow(300ms), optional: true)
    earlier = team.queue(post_draft(team.ann, "Boil water"))
    later = post_follow_up(team.ann, earlier, "All clear").int_at("id")
    _ = post_approval(team.sam, later, 1)
    simulate(() => {
      // The earlier mail is waiting, and then sending, in this time.
      wait(each(0ms, 400ms))
      _ = post_approval(team.sue, later, 1)
      wait(1s)
    })

    // The approval may have been cut off, so Sue sends it again.
    _ = post_approval(team.sue, later, 1)
    expect becomes_true(20m, () => team.statuses(later)[0] is "sent" | "unknown")
    wait(10s)
    received = mailed(since, river_list).join(", ")
    expect match (team.statuses(earlier)[0][..], team.statuses(later)[0][..]) {
      ("superseded", "sent") => received == "All clear"
      ("superseded", "unknown") => received is "All clear" | ""
      ("sent", "sent") => received == "Boil water, All clear"
      ("sent", "unknown") => received is "Boil water, All clear" | "Boil water"
      ("unknown", "sent") => received is "Boil water, All clear" | "All clear"
      ("unknown", "unknown") =>
        received is "Boil water, All clear" | "Boil water" | "All clear" | ""
      else => false
    }
  })
}
