// However long retries take, they mustn't keep another alert's mail from its first try.
import server/scenarios { kill, move_clock, wait }
import ./desk { Team, commit, post_draft, river_list, subscribe, with_team }
import ./relay { Mailroom, Manner, Relay, start_on_relay, through_relay }

with scenarios, Relay = Mailroom.new()

// Returns the addresses of the new lists.
fn add_lists(team: Team, area: Str, count: Size) -> List<Text> {
  addresses = List.filled_by(count, at => "{area.lower_ascii()}{at}@lists.example")
  for address in addresses { expect subscribe(team.admin, area, address).status() == 201 }
  addresses
}

fn tries_of(team: Team, id: Int) -> List<Int> {
  shown = team.ann.get("/alerts/{id}")
  List.filled_by(shown.int_at("deliveries.size"), at => shown.int_at("deliveries.{at}.tries"))
}

test "one area's stuck addresses don't hold up another's alert" {
  set_time_limit(120s)
  with_team(team => through_relay(Manner {}, () => {
    stuck = add_lists(team, "Riverside", 23) + [river_list]
    working = add_lists(team, "Hilltop", 100)
    Relay.behave(Manner { troubled: copy stuck })
    k = team.queue(post_draft(team.ann, "K"))

    // The first tries go eight at a time, and each waits 195 seconds.
    wait(195s * 3 + 10s)
    expect not tries_of(team, k).has(0) and Relay.open() >= 8
    _ = team.queue(post_draft(team.ann, "L", area: "Hilltop"))
    wait(15s)
    for address in working { expect Relay.received(address) == ["L"] }
    expect team.statuses(k) == List.filled(24, "waiting")

    Relay.behave(Manner {})
    wait(195s + 1m)
    for address in stuck { expect Relay.received(address) == ["K"] }
    expect Relay.most_open() <= 16
  }))
}

// Why a mail needs another try.
type Setback = put_off | refused | cut_short | stored_as_tried

// Queues an alert for these lists, and returns its id once each of its mails has had that setback.
// The relay then never answers for them.
fn Setback.befall(self, team: Team, lists: List<Text>) -> Int {
  complaint: Text? = match self {
    :put_off => "451 try again later"
    :refused => "550 5.1.1 no such user"
    :cut_short | :stored_as_tried => none
  }

  Relay.behave(Manner { troubled: copy lists, complaint })
  id = team.queue(post_draft(team.ann, "Earlier"))
  wait(3s)  // The mail is tried in this time.
  Relay.behave(Manner { troubled: copy lists })
  match self {
    :put_off => move_clock(5m)
    :refused => expect team.sam.post("/alerts/{id}/retry", "").int_at("retried") == lists.size
    :cut_short => for _ in 0..lists.size.ceil_div(8) {
      kill()
      start_on_relay()
      wait(3s)
    }

    // This is all that an older build kept of its tries.
    :stored_as_tried => {
      kill()
      commit("update delivery set tries = 3")
      start_on_relay()
    }
  }

  id
}

type UpToTwenty = Int where 0 <= it <= 20

test "a first try never waits for retries, however they came about" (
  setback: Setback,
  extra_lists: UpToTwenty,
  pause: UpToTwenty,
) {
  with_team(team => through_relay(Manner {}, () => {
    stuck = add_lists(team, "Riverside", extra_lists) + [river_list]
    working = add_lists(team, "Hilltop", 10)
    earlier = setback.befall(team, stuck)
    expect not tries_of(team, earlier).has(0)

    // By the second of these, a crashed server's leases have ended.
    for round, delay in [1s * pause, 25s] {
      wait(delay)
      _ = team.queue(post_draft(team.ann, "Later", area: "Hilltop"))
      wait(3s)  // The mail goes out in this time.
      for address in working { expect Relay.received(address).size == round + 1 }
    }

    // The retries have as many connections as they ever had.
    expect Relay.open() == min(stuck.size, 8) and Relay.most_open() <= 16
    expect team.statuses(earlier) == List.filled(stuck.size, "waiting")
  }))
}
