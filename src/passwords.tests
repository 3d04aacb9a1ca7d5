import server/scenarios { anonymous }
import ./desk { hire, sign_in, mailed_code, password_of, choose_password, try_sign_in, with_server }

with scenarios

test "a mailed code replaces a forgotten password once, and ends the old sessions" {
  with_server(() => {
    sam = hire(sign_in("admin"), "sam", :supervisor)
    code = mailed_code("sam", () => {
      expect anonymous().post("/password-codes", `{"email":"sam@county.example"}`).status() == 202
    })

    expect choose_password(code, "a better password").status() == 204
    expect choose_password(code, "a thief's password").status() == 403
    expect sam.post("/logout", "").status() == 401
    expect try_sign_in("sam", password_of("sam")).status() == 401
    expect try_sign_in("sam", "a better password").status() == 200
  })
}
