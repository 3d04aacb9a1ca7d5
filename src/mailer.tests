import system { FakeEnv }
import tasks
import server/scenarios {
  becomes_true, checkpoint, kill, last_as_reply, mail_relay_address, move_clock, set_peer, start,
  wait,
}
import server/test_db
import ./desk {
  from_now, headline, mailed, post_approval, post_copy, post_draft, post_edit, post_follow_up,
  river_list, subscribe, wait_for_mailer, with_team,
}

with scenarios

test "the approved revision is mailed once to each of its area's lists, and no sooner" {
  with_team(team => {
    hill_lists = ["hill@lists.example", "schools@lists.example"]
    for address in hill_lists { _ = subscribe(team.admin, "Hilltop", address) }
    since = checkpoint()

    id = post_draft(team.ann, "Leave now.").int_at("id")
    _ = post_approval(team.sam, id, 1)
    text = "Hierva el agua, señora.\n.\n..Boil it for 1 minute. \n"
    _ = post_edit(team.ann, id, 1, text, area: "Hilltop")
    _ = post_approval(team.sue, id, 2)
    wait(10s)
    expect since.outgoing_calls("MAIL").is_empty()

    _ = post_approval(team.sam, id, 2)
    wait(1m)
    expect since.outgoing_calls("MAIL").size == 2 and team.statuses(id) == ["sent", "sent"]
    for address in hill_lists {
      received = last_as_reply(since.outgoing_calls("MAIL {address}"))
      expect received.header("subject") == headline
      expect received.body.replace("\r\n", "\n") == text
    }
  })
}

test "an alert isn't queued while its area has no lists" {
  with_team(team => {
    id = post_draft(team.ann, "Leave now.").int_at("id")
    _ = post_approval(team.sam, id, 1)
    _ = team.admin.delete("/lists/1")
    expect post_approval(team.sue, id, 1).text_at("code") == "no_lists"

    _ = subscribe(team.admin, "Riverside", river_list)
    expect post_approval(team.sue, id, 1).json_at("is_queued") == "true"
  })
}

test "an alert waits out a relay's outage" {
  with_team(team => {
    since = checkpoint()
    set_peer("smtp", :down)
    id = team.queue(post_draft(team.ann))
    wait(1m)
    expect team.statuses(id) == ["waiting"]

    set_peer("smtp", :ok)
    expect becomes_true(2m, () => team.statuses(id) == ["sent"])
    expect since.outgoing_calls("MAIL").size == 1
  })
}

test "an alert still goes out promptly after an outage of weeks" {
  with_team(team => {
    since = checkpoint()
    set_peer("smtp", :down)
    _ = team.queue(post_draft(team.ann))
    for _ in 0..20 {
      move_clock(24h)
      wait(3s)
    }

    set_peer("smtp", :ok)
    expect becomes_true(2m, () => since.outgoing_calls("MAIL").size == 1)
  })
}

test "when an edit races with the last approval, unapproved text is never mailed" {
  with_team(team => {
    (id, since) = (post_draft(team.ann, "Leave now.").int_at("id"), checkpoint())
    _ = post_approval(team.sam, id, 1)
    (approval, revision) = simulate(only: [], () => {
      tasks.all(
        () => post_approval(team.sue, id, 1),
        () => post_edit(team.ann, id, 1, "Stay home."),
      )
    })

    wait(2s)
    texts = since.outgoing_calls("MAIL").map(call => copy call.body.trim())
    expect [approval.status(), revision.status()].sorted() == [201, 409]
    expect texts == if approval.status() == 201 { ["Leave now."] } else { [] }
  })
}

test "whatever fails, a list gets an alert at most once, and its status is honest" {
  set_time_limit(5m)
  with_team(team => {
    (id, since) = (post_draft(team.ann, "Leave now.").int_at("id"), checkpoint())
    _ = post_approval(team.sam, id, 1)
    simulate(() => {
      _ = post_approval(team.sue, id, 1)
      wait_for_mailer()
    })

    // The approval may have been cut off, so Sue sends it again.
    _ = post_approval(team.sue, id, 1)
    expect becomes_true(20m, () => team.statuses(id)[0] is "sent" | "unknown")
    wait(30s)
    mails = since.outgoing_calls("MAIL").size
    expect mails == 1 or (mails == 0 and team.statuses(id) == ["unknown"])
  })
}

test "a list that's removed doesn't get the alerts that were waiting for it" {
  with_team(team => {
    _ = subscribe(team.admin, "Riverside", "schools@lists.example")
    since = checkpoint()
    set_peer("smtp", :down)
    id = team.queue(post_draft(team.ann))
    expect team.admin.delete("/lists/1").status() == 204

    wait(1s)
    set_peer("smtp", :ok)
    wait(2m)
    expect team.statuses(id) == ["canceled", "sent"]
    expect since.outgoing_calls("MAIL").size == 1
    expect since.outgoing_calls("MAIL schools@lists.example").size == 1
  })
}

test "a list that's added back misses its old mail, and in two areas gets an alert and its copy" {
  with_team(team => {
    since = checkpoint()
    set_peer("smtp", :down)
    e = team.queue(post_draft(team.ann, "E"))
    wait(1s)
    expect team.admin.delete("/lists/1").status() == 204
    expect subscribe(team.admin, "Riverside", river_list).status() == 201
    set_peer("smtp", :ok)
    expect becomes_true(2m, () => team.statuses(e) == ["canceled"])
    expect team.undelivered(e) == 0
    expect team.sam.post("/alerts/{e}/retry", "").int_at("retried") == 0

    expect subscribe(team.admin, "Hilltop", river_list).status() == 201
    g = team.queue(post_draft(team.ann, "G"))
    _ = team.queue(post_copy(team.ann, g, "Hilltop"))
    wait(1m)
    expect mailed(since, river_list) == ["G", "G"]
    message_ids = since.outgoing_calls("MAIL").map(call => call.header("message-id"))
    expect message_ids[0] != message_ids[1]
  })
}

test "a supervisor can retry a refused mail, but not one that was sent" {
  with_team(team => {
    set_peer("smtp", :status(552))
    id = team.queue(post_draft(team.ann))
    expect becomes_true(1m, () => team.statuses(id) == ["refused"])

    set_peer("smtp", :ok)
    since = checkpoint()
    expect team.ann.post("/alerts/{id}/retry", "").status() == 403
    expect team.sam.post("/alerts/{id + 1}/retry", "").status() == 404
    expect team.sam.post("/alerts/{id}/retry", "").int_at("retried") == 1
    expect becomes_true(1m, () => team.statuses(id) == ["sent"])

    expect team.sam.post("/alerts/{id}/retry", "").int_at("retried") == 0
    wait(10s)
    expect since.outgoing_calls("MAIL").size == 1
  })
}

test "a retry doesn't send a refused mail to a list that's since been removed" {
  with_team(team => {
    set_peer("smtp", :status(552))
    id = team.queue(post_draft(team.ann))
    expect becomes_true(1m, () => team.statuses(id) == ["refused"])

    set_peer("smtp", :ok)
    since = checkpoint()
    expect team.admin.delete("/lists/1").status() == 204
    _ = team.sam.post("/alerts/{id}/retry", "")
    expect becomes_true(1m, () => team.statuses(id) == ["canceled"])
    expect since.outgoing_calls("MAIL").is_empty()
  })
}

test "a mail that the relay took but never confirmed isn't sent again" {
  with_team(team => {
    since = checkpoint()
    set_peer("smtp", :slow(5s))
    id = team.queue(post_draft(team.ann))
    expect becomes_true(1m, () => team.statuses(id) == ["sending"])
    wait(1s)
    kill()
    start([])

    expect becomes_true(1m, () => team.statuses(id) == ["unknown"])
    expect team.sam.post("/alerts/{id}/retry", "").int_at("retried") == 0
    wait(1m)
    expect since.outgoing_calls("MAIL").size == 1
  })
}

// Begins a try at the only delivery, as a server would.
fn begin_try() -> Try? {
  db.transaction(tx => {
    begin(edit tx, row.required(tx.one<Entry>("select * from {outbox.deliveries()}")), false)
  })
}

type Meanwhile = nothing | replaced | replaced_and_sent | canceled | expired | superseded

// A server that stalls in a try loses it to another. To choose the order, the test plays both.
test "a try that's been replaced or canceled doesn't complete its mail" {
  with_team(team => {
    set_peer("smtp", :down)
    id = team.queue(post_draft(team.ann, expires_at: from_now(1h)))
    follow_up = post_follow_up(team.ann, id, "All clear.").int_at("id")
    wait(1s)
    kill()
    set_peer("smtp", :ok)

    env = FakeEnv { vars: Map.of_pairs([("SMTP", mail_relay_address("smtp"))]) }
    with db.Pool = db.new_pool(), db.Db = test_db.of_scene(), Env = env {
      (relay, since) = (mail.relay("SMTP"), checkpoint())
      sender = smtp.Address.parse("alerts@county.example") else panic("that's an address")
      stalled = begin_try() else panic("the delivery is waiting")
      meanwhile = each(Meanwhile.all)
      match meanwhile {
        :nothing => {}
        :replaced => expect begin_try() is not none
        :replaced_and_sent => {
          successor = begin_try() else panic("the delivery is still waiting")
          expect send(relay, sender, successor).outcome is :accepted
        }
        :canceled => {
          db.transaction(tx => tx.execute("delete from subscriber_list"))
          expect begin_try() is none
        }
        :expired => move_clock(1h)

        // This leaves the earlier mail waiting, so it's the hand-over that has to stop it.
        :superseded => db.transaction(tx => {
          tx.execute("""
            insert into approval (alert_id, revision, approver_id)
            select {follow_up}, 1, id from st_member where role = 1
            """)
          tx.execute("update alert set is_queued = true where id = {follow_up}")
          tx.execute(
            "insert into delivery (alert_id, revision, address) values ({follow_up}, 1, 'a@b.example')"
          )
        })
      }

      expect (send(relay, sender, stalled).outcome is :accepted) == (meanwhile is :nothing)
      mails = if meanwhile is :nothing | :replaced_and_sent { 1 } else { 0 }
      expect since.outgoing_calls("MAIL").size == mails
    }
  })
}

test "a mail that the relay puts off is sent later, once" {
  with_team(team => {
    set_peer("smtp", :status(451))
    id = team.queue(post_draft(team.ann))
    wait(10s)
    expect team.statuses(id) == ["waiting"]

    set_peer("smtp", :ok)
    since = checkpoint()
    move_clock(5m)
    expect becomes_true(10s, () => team.statuses(id) == ["sent"])
    expect since.outgoing_calls("MAIL").size == 1
  })
}

test "a mail that's been put off doesn't hold up a later alert to the same list" {
  with_team(team => {
    set_peer("smtp", :status(451))
    earlier = team.queue(post_draft(team.ann))
    wait(10s)

    set_peer("smtp", :ok)
    later = team.queue(post_draft(team.ann))
    wait_for_mailer()
    expect team.statuses(later) == ["sent"] and team.statuses(earlier) == ["waiting"]
  })
}

test "an alert is mailed through a relay that needs a login" {
  with_team(team => {
    kill()
    start(["SMTP_LOGIN=desk:secret@{mail_relay_address("smtp").cut(':').0}"])
    id = team.queue(post_draft(team.ann))
    expect becomes_true(10s, () => team.statuses(id) == ["sent"])
  })
}

// One of these cuts comes as the restarted server looks for its admin.
test "a database fault during a restart doesn't stop the server" {
  with_team(team => {
    set_peer("smtp", :down, optional: true)
    id = team.queue(post_draft(team.ann))
    for step in 1..=40 {
      kill()
      set_peer("sql", :slow(100ms))
      _ = tasks.all(
        () => start([]),
        () => {
          wait(100ms * step)
          set_peer("sql", :down, optional: true)
          wait(1s)
          set_peer("sql", :ok)
        },
      )

      expect becomes_true(1m, () => team.ann.get("/healthz").end is :status(200))
    }

    set_peer("smtp", :ok)
    expect becomes_true(2m, () => team.statuses(id) == ["sent"])
  })
}
