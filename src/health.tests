import tasks
import server/scenarios { Reply, TestClient, anonymous, set_peer, silence_connections, wait }
import ./desk { sign_in, with_server }

with scenarios

test "the health check follows the database, and not the relay" {
  with_server(() => {
    set_peer("smtp", :down, optional: true)
    expect anonymous().get("/healthz").status() == 200

    set_peer("sql", :down)
    wait(1s)
    expect anonymous().get("/healthz").status() == 503

    set_peer("sql", :ok)
    wait(1s)
    expect anonymous().get("/healthz").status() == 200
  })
}

// The monitor gives up after 10 seconds.
fn probe(monitor: TestClient) -> Reply { monitor.with_timeout(10s).get("/healthz") }

type Outage = refuses | hangs | hangs_up
type Seconds = Int where 1 <= it <= 60

test "however the database is lost, each monitor is told in time, and told when it's back" (
  after: Seconds,
) {
  with_server(() => {
    monitors = [anonymous(), anonymous(), anonymous(), sign_in("admin")]
    expect probe(monitors[0]).status() == 200
    set_peer("sql", match each(Outage.all) {
      :refuses => :down
      :hangs => :stall
      :hangs_up => :drop
    })

    wait(Duration.from_seconds(after))
    for reply in tasks.map_index(monitors.size, i => probe(monitors[i])) {
      expect reply.end is :status(503)
      expect reply.body == `{"error":"it can't be done now"}`
    }

    set_peer("sql", :ok)
    wait(1s)
    expect probe(monitors[0]).status() == 200
  })
}

test "the health check recovers from a failover that leaves the old connections silent" {
  with_server(() => {
    expect probe(anonymous()).status() == 200
    silence_connections("sql")
    wait(15s)
    expect probe(anonymous()).status() == 200
  })
}
