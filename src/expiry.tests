import server/scenarios { becomes_true, checkpoint, kill, move_clock, set_peer, start, wait }
import ./desk {
  from_now, post_approval, post_draft, post_edit, refusal_of, subscribe, wait_for_mailer, with_team,
}

with scenarios

test "an expiry that's malformed or not in the future is refused, and voids no approval" {
  with_team(team => {
    id = post_draft(team.ann, expires_at: from_now(1h)).int_at("id")
    _ = post_approval(team.sam, id, 1)
    refused: List<Text> = [
      "tomorrow",
      "",
      "2099-01-01T12:00:00",
      "2099-01-01T12:00:00+05",
      "2099-01-01T12:00:00+0500",
      "2099-02-30T12:00:00Z",
      "9999-12-31T23:59:59-05:00",
      from_now(-1m),
      from_now(0s),
    ]
    for text in refused {
      for reply in [
        post_draft(team.ann, expires_at: text),
        post_edit(team.ann, id, 1, expires_at: text),
      ] {
        expect reply.status() == 400 and reply.text_at("field") == "expires_at"
      }
    }

    expect team.ann.get("/alerts").int_at("items.size") == 1
    expect team.ann.get("/alerts/{id}").json_at("approvals.0.counts") == "true"
  })
}

test "an expiry is part of its revision, and is shown in UTC" {
  with_team(team => {
    id = post_draft(team.ann, expires_at: "2099-01-01T12:00:00-05:00").int_at("id")
    expect team.ann.get("/alerts/{id}").text_at("expires_at") == "2099-01-01T17:00:00.000Z"
    expect team.ann.get("/alerts").text_at("items.0.expires_at") == "2099-01-01T17:00:00.000Z"
    expect post_approval(team.sam, id, 1).int_at("approvals") == 1

    moved = post_edit(team.ann, id, 1, expires_at: "9999-12-31T23:59:59.9999999Z")
    expect moved.int_at("revision") == 2 and moved.int_at("approvals") == 0
    expect post_edit(team.ann, id, 2, "Leave now.").status() == 201

    shown = team.ann.get("/alerts/{id}")
    expect shown.json_at("expires_at") == "null"
    expect team.ann.get("/alerts").json_at("items.0.expires_at") == "null"
    expect shown.text_at("revisions.0.expires_at") == "2099-01-01T17:00:00.000Z"
    expect shown.text_at("revisions.1.expires_at") == "9999-12-31T23:59:59.999999Z"
    expect shown.json_at("revisions.2.expires_at") == "null"
  })
}

test "an expired draft can't be approved until an edit revives it" {
  with_team(team => {
    id = post_draft(team.ann, expires_at: from_now(5s)).int_at("id")
    expect post_approval(team.sam, id, 1).status() == 201
    wait(5s)
    expect team.ann.get("/alerts/{id}").text_at("state") == "expired"
    late = post_approval(team.sue, id, 1)
    expect late.status() == 409 and late.text_at("code") == "expired"

    expect post_edit(team.ann, id, 1, expires_at: from_now(1h)).int_at("approvals") == 0
    shown = team.ann.get("/alerts/{id}")
    expect shown.text_at("state") == "draft" and shown.json_at("approvals.0.counts") == "false"

    since = checkpoint()
    for supervisor in [team.sam, team.sue] { _ = post_approval(supervisor, id, 2) }
    wait_for_mailer()
    expect team.ann.get("/alerts/{id}").text_at("state") == "current"
    expect since.outgoing_calls("MAIL").map(mail => copy mail.body.trim()) == ["Leave now."]
  })
}

test "an expired draft's writer is told that it has expired, and not that it's their own" {
  with_team(team => {
    id = post_draft(team.sam, "Leave now.").int_at("id")
    _ = post_edit(team.ann, id, 1, expires_at: from_now(2s))
    wait(2s)
    expect refusal_of(post_approval(team.sam, id, 2)) == "409 expired"
  })
}

test "waiting mail expires within a minute whatever the relay does, and other mail doesn't" {
  with_team(team => {
    set_peer("smtp", each(:down, :status(451)))
    expiring = team.queue(post_draft(team.ann, expires_at: from_now(10s)))
    others = [
      post_draft(team.ann, "Stay home."),
      post_draft(team.ann, expires_at: from_now(1h)),
    ].map(draft => team.queue(draft))
    wait(8s)
    expect team.statuses(expiring) == ["waiting"]

    wait(1m)
    expect team.statuses(expiring) == ["expired"]
    for id in others { expect team.statuses(id) == ["waiting"] }
  })
}

test "mail expires within a minute while every connection to the relay is taken" {
  with_team(team => {
    for index in 1..8 {
      _ = subscribe(team.admin, "Riverside", "r{index}@lists.example")
    }

    set_peer("smtp", :stall)
    stuck = team.queue(post_draft(team.ann, expires_at: from_now(10s)))
    wait(1s)
    behind = team.queue(post_draft(team.ann, expires_at: from_now(10s)))
    wait(1m)
    expect team.statuses(stuck) == List.filled(8, "sending")
    expect team.statuses(behind) == List.filled(8, "expired")

    // This changes the row of a mail that's still sending.
    expect team.admin.delete("/lists/1").status() == 204
  })
}

test "mail that expired while the server was down isn't sent when it starts" {
  with_team(team => {
    set_peer("smtp", :down)
    id = team.queue(post_draft(team.ann, expires_at: from_now(1m)))
    wait(1s)
    kill()
    move_clock(1m)
    set_peer("smtp", :ok)
    since = checkpoint()
    start([])
    expect becomes_true(1m, () => team.statuses(id) == ["expired"])
    expect since.outgoing_calls("MAIL").is_empty()
  })
}

test "a refused mail stays refused once its alert has expired" {
  with_team(team => {
    set_peer("smtp", :status(552))
    id = team.queue(post_draft(team.ann, expires_at: from_now(10s)))
    wait(40s)
    retry = team.sam.post("/alerts/{id}/retry", "")
    expect retry.status() == 409 and retry.text_at("code") == "expired"
    expect team.statuses(id) == ["refused"]
  })
}

test "a last approval that a slow database holds past the expiry queues nothing" {
  with_team(team => {
    // The approval takes more than six round trips, so the time comes at each point along them.
    for round_trips in 1..=6 {
      id = post_draft(team.ann, expires_at: from_now(1s + 200ms * round_trips)).int_at("id")
      _ = post_approval(team.sam, id, 1)
      wait(1s)
      set_peer("sql", :slow(200ms))
      late = post_approval(team.sue, id, 1)
      set_peer("sql", :ok)
      expect late.status() == 409 and late.text_at("code") == "expired"
      expect team.ann.get("/alerts/{id}").json_at("is_queued") == "false"
    }
  })
}
