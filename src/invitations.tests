// An invitation can be ended while its mail is still waiting for the relay.
import server/scenarios {
  Checkpoint, TestClient, anonymous, checkpoint, kill, move_clock, set_peer, wait,
}
import ./access { Role }
import ./desk {
  ask_for_code, choose_password, email_of, give_role, hire, id_of, mailed, mailed_code, password_of,
  refusal_of, send_invitation, sign_in, start_as_restored, try_sign_in, with_server,
}

with scenarios

// Returns the codes that have reached this person, in order.
fn codes_of(since: Checkpoint, name: Str) -> List<Text> {
  mailed(since, email_of(name)).map(text => text.words().last() else panic("the mail is empty"))
}

// Mends the relay, and waits until any mail that it missed has gone.
fn catch_up() {
  set_peer("smtp", :ok, optional: true)
  wait(1s)
  move_clock(1h)
  wait(3s)
}

fn expect_shut_out(since: Checkpoint, name: Str) {
  for code in codes_of(since, name) {
    expect refusal_of(choose_password(code, password_of(name))) == "403 bad_code"
  }

  expect try_sign_in(name, password_of(name)).status() == 401
}

fn disable_and_enable(admin: TestClient, id: Str) {
  for action in ["disable", "enable"] {
    expect admin.post("/people/{id}/{action}", "").status() == 204
  }
}

test "an invitation that's ended while the relay is down lets nobody in" {
  with_server(() => {
    (admin, since) = (sign_in("admin"), checkpoint())
    set_peer("smtp", :down)
    pat = send_invitation(admin, "pat", :supervisor).text_at("id")
    quinn = send_invitation(admin, "quinn", :supervisor).text_at("id")
    wait(2s)
    expect give_role(admin, pat, :author).status() == 204
    disable_and_enable(admin, quinn)

    catch_up()
    for name in ["pat", "quinn"] {
      expect_shut_out(since, name)
      ask_for_code(name)
      wait(3s)
      expect_shut_out(since, name)
    }

    code = mailed_code("pat", () => { _ = send_invitation(admin, "pat", :author) })
    expect choose_password(code, password_of("pat")).status() == 204
    expect sign_in("pat").get("/me").text_at("role") == "author"
  })
}

test "an invitation that isn't ended outlasts the relay's outage, and a promotion" {
  with_server(() => {
    (admin, since) = (sign_in("admin"), checkpoint())
    set_peer("smtp", :down)
    _ = send_invitation(admin, "rae", :author)
    sol = send_invitation(admin, "sol", :author).text_at("id")
    wait(2s)
    expect give_role(admin, sol, :supervisor).status() == 204

    catch_up()
    for (name, role) in [("rae", "author"), ("sol", "supervisor")] {
      [code] = codes_of(since, name) else panic("each gets one code")
      expect choose_password(code, password_of(name)).status() == 204
      expect sign_in(name).get("/me").text_at("role") == role
    }
  })
}

test "a restore ends an invitation that had yet to be mailed" {
  with_server(() => {
    (admin, since) = (sign_in("admin"), checkpoint())
    set_peer("smtp", :down)
    _ = send_invitation(admin, "pat", :supervisor)
    wait(2s)
    kill()
    start_as_restored()

    catch_up()
    ask_for_code("pat")
    wait(3s)
    expect_shut_out(since, "pat")
  })
}

test "a demotion drops a code for a forgotten password that has yet to be mailed" {
  with_server(() => {
    admin = sign_in("admin")
    id = id_of(hire(admin, "sam", :supervisor))
    since = checkpoint()
    set_peer("smtp", :down)
    ask_for_code("sam")
    wait(2s)
    expect give_role(admin, id, :author).status() == 204

    catch_up()
    expect codes_of(since, "sam").is_empty()
    expect sign_in("sam").get("/me").text_at("role") == "author"
  })
}

test "someone who is demoted or let back keeps their address, and can still ask for a code" {
  with_server(() => {
    admin = sign_in("admin")
    id = id_of(hire(admin, "Sam", :supervisor))
    before = admin.get("/people").text_at("items.1.email")
    if each(false, true) {
      expect give_role(admin, id, :author).status() == 204
    } else {
      disable_and_enable(admin, id)
    }

    expect admin.get("/people").text_at("items.1.email") == before
    expect try_sign_in("Sam", password_of("Sam")).status() == 200
    code = mailed_code("Sam", () => ask_for_code("Sam"))
    expect choose_password(code, "a better password").status() == 204
  })
}

type Step =
  | invite(is_supervisor: Bool)
  | demote
  | promote
  | disable
  | enable
  | ask_for_code
  | restore
  | break_relay
  | slow_relay
  | mend_relay
  | pause

// `ended` counts the codes that had arrived when an invitation was last ended.
data Invitee { id: Text, role: Role, is_open: Bool, is_disabled: Bool = false, ended: Size = 0 }

fn Invitee.end(edit self, since: Checkpoint) {
  @is_open = false
  @ended = codes_of(since, "pat").size
}

fn Invitee.play(edit self, step: Step, edit admin: TestClient, since: Checkpoint) {
  match step {
    :invite(is_supervisor) => if not @is_disabled {
      @role = if is_supervisor { :supervisor } else { :author }
      @is_open = true
      expect send_invitation(admin, "pat", @role).status() == 201
    }
    :demote | :promote => {
      @role = if step is :promote { :supervisor } else { :author }
      expect give_role(admin, @id, @role).status() == 204
    }
    :disable | :enable => {
      @is_disabled = step is :disable
      expect admin.post("/people/{@id}/{step}", "").status() == 204
    }
    :ask_for_code => ask_for_code("pat")

    // The backup can't tell whether the invitation has been ended since.
    :restore => {
      kill()
      start_as_restored()
      admin = sign_in("admin")
    }
    :break_relay => set_peer("smtp", :down, optional: true)
    :slow_relay => set_peer("smtp", :slow(2s), optional: true)
    :mend_relay => set_peer("smtp", :ok, optional: true)
    :pause => {
      move_clock(15m)
      wait(2s)
    }
  }

  if step is :demote | :disable | :restore { @end(since) }
}

test "an invitation lets someone in exactly if it hasn't been ended" (
  is_relay_down: Bool,
  steps: [Step; 6],
) {
  with_server(() => {
    var admin = sign_in("admin")
    since = checkpoint()
    if is_relay_down { set_peer("smtp", :down, optional: true) }
    id = send_invitation(admin, "pat", :supervisor).text_at("id")
    var pat = Invitee { id, role: :supervisor, is_open: true }
    for step in steps { pat.play(step, edit admin, since) }
    pat.play(:enable, edit admin, since)

    catch_up()
    ask_for_code("pat")
    wait(3s)
    statuses =
      codes_of(since, "pat").map(code => choose_password(code, password_of("pat")).status())
    expect statuses.first_items(pat.ended).all(status => status == 403)
    expect statuses.filter(status => status != 403) == if pat.is_open { [204] } else { [] }
    expect try_sign_in("pat", password_of("pat")).status() == if pat.is_open { 200 } else { 401 }
    expect not pat.is_open or sign_in("pat").get("/me").text_at("role") == pat.role.name
  })
}

// With the database slow, these delays put the ending before, among and after the try's statements.
test "an invitation that's ended just as its mail is tried lets nobody in" {
  with_server(() => {
    (admin, since) = (sign_in("admin"), checkpoint())
    set_peer("smtp", :down)
    id = send_invitation(admin, "pat", :supervisor).text_at("id")
    wait(200ms)
    set_peer("smtp", :ok, optional: true)
    set_peer("sql", :slow(50ms))
    wait(100ms * each(0..16))
    expect give_role(admin, id, :author).status() == 204

    set_peer("sql", :ok)
    catch_up()
    expect_shut_out(since, "pat")
  })
}
