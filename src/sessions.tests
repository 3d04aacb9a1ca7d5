import server/scenarios { move_clock }
import ./desk { sign_in, password_of, try_sign_in, with_server }

with scenarios

test "only the right password signs someone in" {
  with_server(() => {
    expect try_sign_in("admin", password_of("admin")).text_at("role") == "admin"
    expect try_sign_in("admin", "a wrong guess").status() == 401
    expect try_sign_in("nobody", password_of("nobody")).status() == 401
  })
}

test "signing out ends only that session" {
  with_server(() => {
    (at_desk, at_home) = (sign_in("admin"), sign_in("admin"))
    expect at_desk.post("/logout", "").status() == 204
    expect at_desk.get("/people").status() == 401
    expect at_home.get("/people").status() == 200
  })
}

test "a session ends once it has been idle for 12 hours" {
  with_server(() => {
    (used, left) = (sign_in("admin"), sign_in("admin"))
    move_clock(12h - 5m)
    expect used.get("/me").status() == 200

    move_clock(10m)
    expect left.get("/me").status() == 401
    expect used.get("/me").status() == 200
  })
}

test "a session ends after 24 hours, however busy it is" {
  with_server(() => {
    admin = sign_in("admin")
    for time in [8h, 8h, 8h - 5m] {
      move_clock(time)
      expect admin.get("/me").status() == 200
    }

    move_clock(10m)
    expect admin.get("/me").status() == 401
    expect sign_in("admin").get("/me").status() == 200
  })
}
