import server/scenarios { anonymous, checkpoint, move_clock }
import ./desk {
  ask_for_code, choose_password, email_of, hire, mailed_code, password_of, send_invitation, sign_in,
  try_sign_in, with_server,
}

with scenarios

test "a mailed code replaces a forgotten password once, and ends the old sessions" {
  with_server(() => {
    sam = hire(sign_in("admin"), "sam", :supervisor)
    code = mailed_code("sam", () => ask_for_code("sam"))
    expect choose_password(code, "a better password").status() == 204
    expect choose_password(code, "a thief's password").status() == 403
    expect sam.post("/logout", "").status() == 401
    expect try_sign_in("sam", password_of("sam")).status() == 401
    expect try_sign_in("sam", "a better password").status() == 200
  })
}

test "a code for a forgotten password lasts an hour" {
  with_server(() => {
    _ = hire(sign_in("admin"), "sam", :supervisor)
    code = mailed_code("sam", () => ask_for_code("sam"))
    (age, status) = each((1h - 1m, 204), (1h + 1m, 403))
    move_clock(age)
    expect choose_password(code, "a better password").status() == status
  })
}

test "an invitation lasts a week" {
  with_server(() => {
    admin = sign_in("admin")
    code = mailed_code("sam", () => { _ = send_invitation(admin, "sam", :supervisor) })
    (age, status) = each((7 * 24h - 1m, 204), (7 * 24h + 1m, 403))
    move_clock(age)
    expect choose_password(code, password_of("sam")).status() == status
  })
}

test "a code only reaches its owner's mailbox, and a password goes nowhere" {
  with_server(() => {
    (admin, since) = (sign_in("admin"), checkpoint())
    var shown = ""
    code = mailed_code("sam", () => shown.add(send_invitation(admin, "sam", :supervisor).body))
    shown.add(admin.get("/people").body)
    expect not shown.contains(code)

    expect choose_password(code, password_of("sam")).status() == 204
    _ = sign_in("sam")
    expect since.places_reached(code) == [:mail(email_of("sam"))]
    expect since.places_reached(password_of("sam")).is_empty()
  })
}
