import server/scenarios { becomes_true, wait }
import ./desk { from_now, post_draft, post_follow_up, river_list, second_river_list, with_areas }
import ./relay { Mailroom, Manner, Relay, through_relay }

with scenarios, Relay = Mailroom.new()

const lists: List<Text> = [river_list, second_river_list]

fn expect_sent_at_first_try(manner: Manner) {
  with_areas(team => through_relay(manner, () => {
    id = team.queue(post_draft(team.ann, "C"))
    wait(manner.greeting + manner.reply * 5 + 2s)
    expect team.statuses(id) == ["sent", "sent"]
    for index, list in lists {
      expect Relay.received(list) == ["C"]
      expect team.ann.get("/alerts/{id}").int_at("deliveries.{index}.tries") == 1
    }
  }))
}

test "an alert gets through a slow relay at its first try" {
  expect_sent_at_first_try(
    each(
      Manner { greeting: 45s },
      Manner { greeting: 15s, reply: 15s },
      Manner { greeting: 15s, reply: 15s, offers_pipelining: true },
    )
  )
}

test "mail that expires while a slow relay is greeting never goes" {
  with_areas(team => through_relay(Manner { greeting: 45s }, () => {
    e = team.queue(post_draft(team.ann, expires_at: from_now(20s)))
    wait(2m)
    expect team.statuses(e) == ["expired", "expired"]
    for list in lists { expect Relay.received(list).is_empty() }
  }))
}

test "mail that's superseded while a slow relay is greeting never goes" {
  with_areas(team => through_relay(Manner { greeting: 45s }, () => {
    f = team.queue(post_draft(team.ann, "F"))
    wait(10s)
    _ = team.queue(post_follow_up(team.ann, f, "G"))
    wait(2m)
    expect team.statuses(f) == ["superseded", "superseded"]
    for list in lists { expect Relay.received(list) == ["G"] }
  }))
}

type UpToAMinute = Int where 0 <= it <= 60

test "a slow relay gets every mail, if it greets and gives each reply within a minute" (
  greeting: UpToAMinute,
  reply: UpToAMinute,
  offers_pipelining: Bool,
) {
  expect_sent_at_first_try(Manner { greeting: 1s * greeting, reply: 1s * reply, offers_pipelining })
}

// The delays add up, so the slowest is the hardest, and mustn't be left to chance.
test "a slow relay can take the whole minute at every step" {
  expect_sent_at_first_try(Manner { greeting: 1m, reply: 1m, offers_pipelining: each(false, true) })
}

type UpToFourMinutes = Int where 0 <= it <= 240

test "however a slow relay dawdles, no list gets an alert twice, late or after its follow-up" (
  greeting: UpToFourMinutes,
  reply: UpToAMinute,
  lasts: UpToFourMinutes,
  is_followed: Bool,
) {
  manner = Manner { greeting: 1s * greeting, reply: 1s * reply, offers_pipelining: true }
  with_areas(team => through_relay(manner, () => {
    time = 1s + 1s * lasts
    first =
      team.queue(post_draft(team.ann, expires_at: from_now(if is_followed { 24h } else { time })))
    wait(time)

    // The tries that are under way go on as slowly as they began.
    Relay.behave(Manner {})
    if is_followed {
      _ = team.queue(post_follow_up(team.ann, first, "All clear."))
    }

    has_gone = team.statuses(first).map(status => status is "sending" | "sent")
    wait(max(manner.greeting + manner.reply * 5 - time, 0s) + 30s)
    for index, list in lists {
      ending = if has_gone[index] { "sent" } else if is_followed { "superseded" } else { "expired" }
      expect team.statuses(first)[index] == ending
      expect Relay.received(list).count(text => text == "Leave now.") == Int(has_gone[index])
      expect Relay.received(list).size == Int(has_gone[index]) + Int(is_followed)
      expect not is_followed or Relay.received(list).last() == "All clear."
    }
  }))
}
