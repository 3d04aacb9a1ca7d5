import server/scenarios { becomes_true, wait }
import ./desk { Team, draft_expiring, from_now, post_draft, post_follow_up, river_list, subscribe }
import ./relay { Mailroom, Manner, Relay, with_relay }

with scenarios, Relay = Mailroom.new()

const lists: List<Text> = [river_list, "r2@lists.example"]

fn with_two_lists(manner: Manner, scene: fn(Team)) {
  with_relay(team => {
    expect subscribe(team.admin, "Riverside", lists[1]).status() == 201
    Relay.behave(manner)
    scene(team)
  })
}

fn expect_sent_at_first_try(manner: Manner) {
  with_two_lists(manner, team => {
    id = team.queue(post_draft(team.ann, "C"))
    wait(manner.greeting + manner.reply * 5 + 2s)
    expect team.statuses(id) == ["sent", "sent"]
    for index, list in lists {
      expect Relay.received(list) == ["C"]
      expect team.ann.get("/alerts/{id}").int_at("deliveries.{index}.tries") == 1
    }
  })
}

test "an alert gets through a slow relay at its first try" {
  expect_sent_at_first_try(
    each(
      Manner { greeting: 45s },
      Manner { greeting: 15s, reply: 15s },
      Manner { greeting: 15s, reply: 15s, offers_pipelining: true },
    )
  )
}

test "mail that expires while a slow relay is greeting never goes" {
  with_two_lists(Manner { greeting: 45s }, team => {
    e = team.queue(draft_expiring(team.ann, from_now(20s)))
    wait(2m)
    expect team.statuses(e) == ["expired", "expired"]
    for list in lists { expect Relay.received(list).is_empty() }
  })
}

test "mail that's superseded while a slow relay is greeting never goes" {
  with_two_lists(Manner { greeting: 45s }, team => {
    f = team.queue(post_draft(team.ann, "F"))
    wait(10s)
    _ = team.queue(post_follow_up(team.ann, f, "G"))
    wait(2m)
    expect team.statuses(f) == ["superseded", "superseded"]
    for list in lists { expect Relay.received(list) == ["G"] }
  })
}
