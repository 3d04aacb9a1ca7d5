import server/scenarios { anonymous, set_peer, wait }
import ./desk { with_server }

with scenarios

test "the health check follows the database, and not the relay" {
  with_server(() => {
    set_peer("smtp", :down, optional: true)
    expect anonymous().get("/healthz").status() == 200

    set_peer("sql", :down)
    wait(1s)
    expect anonymous().get("/healthz").status() == 503

    set_peer("sql", :ok)
    wait(1s)
    expect anonymous().get("/healthz").status() == 200
  })
}
