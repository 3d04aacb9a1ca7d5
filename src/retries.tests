// However long retries take, they mustn't keep another alert's mail from its first try.
import server/scenarios { wait }
import ./desk { Team, post_draft, river_list, subscribe }
import ./relay { Mailroom, Manner, Relay, with_relay }

with scenarios, Relay = Mailroom.new()

// Returns the addresses of the new lists.
fn add_lists(team: Team, area: Str, count: Size) -> List<Text> {
  addresses = List.filled_by(count, at => "{area.lower_ascii()}{at}@lists.example")
  for address in addresses { expect subscribe(team.admin, area, address).status() == 201 }
  addresses
}

fn tries_of(team: Team, id: Int) -> List<Int> {
  shown = team.ann.get("/alerts/{id}")
  List.filled_by(shown.int_at("deliveries.size"), at => shown.int_at("deliveries.{at}.tries"))
}

test "one area's stuck addresses don't hold up another's alert" {
  set_time_limit(120s)
  with_relay(team => {
    stuck = add_lists(team, "Riverside", 23) + [river_list]
    working = add_lists(team, "Hilltop", 100)
    Relay.behave(Manner { troubled: copy stuck })
    k = team.queue(post_draft(team.ann, "K"))

    // The first tries go eight at a time, and each waits 195 seconds.
    wait(195s * 3 + 10s)
    expect not tries_of(team, k).has(0) and Relay.open() >= 8
    _ = team.queue(post_draft(team.ann, "L", area: "Hilltop"))
    wait(15s)
    for address in working { expect Relay.received(address) == ["L"] }
    expect team.statuses(k) == List.filled(24, "waiting")

    Relay.behave(Manner {})
    wait(195s + 1m)
    for address in stuck { expect Relay.received(address) == ["K"] }
    expect Relay.most_open() <= 16
  })
}
