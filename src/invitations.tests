// An invitation can be ended while its mail is still waiting for the relay.
import json
import server/scenarios {
  Checkpoint, TestClient, anonymous, checkpoint, move_clock, set_peer, wait,
}
import ./desk {
  choose_password, email_of, give_role, mailed, mailed_code, password_of, refusal_of,
  send_invitation, sign_in, try_sign_in, with_server,
}

with scenarios

// Returns the codes that have reached this person, in order.
fn codes_of(since: Checkpoint, name: Str) -> List<Text> {
  mailed(since, email_of(name)).map(text => text.words().last() else panic("the mail is empty"))
}

fn ask_for_code(name: Str) {
  request = json.object().put("email", email_of(name)).finish()
  expect anonymous().post("/password-codes", request).status() == 202
}

// Mends the relay, and waits until any mail that it missed has gone.
fn catch_up() {
  set_peer("smtp", :ok, optional: true)
  wait(1s)
  move_clock(1h)
  wait(3s)
}

fn expect_shut_out(since: Checkpoint, name: Str) {
  for code in codes_of(since, name) {
    expect refusal_of(choose_password(code, password_of(name))) == "403 bad_code"
  }

  expect try_sign_in(name, password_of(name)).status() == 401
}

fn disable_and_enable(admin: TestClient, id: Str) {
  for action in ["disable", "enable"] {
    expect admin.post("/people/{id}/{action}", "").status() == 204
  }
}

test "an invitation that's ended while the relay is down lets nobody in" {
  with_server(() => {
    (admin, since) = (sign_in("admin"), checkpoint())
    set_peer("smtp", :down)
    pat = send_invitation(admin, "pat", :supervisor).text_at("id")
    quinn = send_invitation(admin, "quinn", :supervisor).text_at("id")
    wait(2s)
    expect give_role(admin, pat, :author).status() == 204
    disable_and_enable(admin, quinn)

    catch_up()
    for name in ["pat", "quinn"] {
      expect_shut_out(since, name)
      ask_for_code(name)
      wait(3s)
      expect_shut_out(since, name)
    }

    code = mailed_code("pat", () => { _ = send_invitation(admin, "pat", :author) })
    expect choose_password(code, password_of("pat")).status() == 204
    expect sign_in("pat").get("/me").text_at("role") == "author"
  })
}

test "an invitation that isn't ended outlasts the relay's outage, and a promotion" {
  with_server(() => {
    (admin, since) = (sign_in("admin"), checkpoint())
    set_peer("smtp", :down)
    _ = send_invitation(admin, "rae", :author)
    sol = send_invitation(admin, "sol", :author).text_at("id")
    wait(2s)
    expect give_role(admin, sol, :supervisor).status() == 204

    catch_up()
    for (name, role) in [("rae", "author"), ("sol", "supervisor")] {
      [code] = codes_of(since, name) else panic("each gets one code")
      expect choose_password(code, password_of(name)).status() == 204
      expect sign_in(name).get("/me").text_at("role") == role
    }
  })
}
