import server/scenarios
import ./desk { sign_in, password_of, try_sign_in, with_server }

with scenarios

test "only the right password signs someone in" {
  with_server(() => {
    expect try_sign_in("admin", password_of("admin")).text_at("role") == "admin"
    expect try_sign_in("admin", "a wrong guess").status() == 401
    expect try_sign_in("nobody", password_of("nobody")).status() == 401
  })
}

test "signing out ends only that session" {
  with_server(() => {
    (at_desk, at_home) = (sign_in("admin"), sign_in("admin"))
    expect at_desk.post("/logout", "").status() == 204
    expect at_desk.get("/people").status() == 401
    expect at_home.get("/people").status() == 200
  })
}
