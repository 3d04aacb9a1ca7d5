// Tells a monitor whether the desk can work. The relay doesn't count, since mail waits for it.
import tasks
import server/db
import server/http

pub fn add_routes(edit router: http.Router<Text>) { router.health("/healthz", can_reach_database) }

// A monitor has to hear within 10 seconds, even if the database has just gone silent.
fn can_reach_database() -> Bool {
  _ = tasks.limit_waits(3s, () => db.one<Int>("select 1")) catch _ { return false }
  true
}
