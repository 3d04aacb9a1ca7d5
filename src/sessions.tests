import server/scenarios
import ./desk { password_of, try_log_in, with_server }

with scenarios

test "only the right password signs someone in" {
  with_server(() => {
    expect try_log_in("admin", password_of("admin")).text_at("role") == "admin"
    expect try_log_in("admin", "a wrong guess").status() == 401
    expect try_log_in("nobody", password_of("nobody")).status() == 401
  })
}
