import tasks
import server/scenarios { Reply, TestClient, anonymous, checkpoint, wait }
import server/test_db
import ./desk {
  appoint_admin, ask_for_code, choose_password, give_role, hire, id_of, mailed_code, password_of,
  post_approval, post_draft, restart_with_admin, send_invitation, sign_in, try_sign_in, with_desk,
  with_server, with_team,
}

with scenarios

test "only an admin invites people, and never another admin" {
  with_server(() => {
    admin = sign_in("admin")
    sam = hire(admin, "sam", :supervisor)
    expect send_invitation(sam, "accomplice", :supervisor).status() == 403
    expect send_invitation(anonymous(), "stranger", :supervisor).status() == 401
    expect send_invitation(admin, "deputy", :admin).status() == 400

    people = admin.get("/people")
    expect people.int_at("items.size") == 2 and people.text_at("items.1.role") == "supervisor"
  })
}

test "one address can't have two accounts, however it's capitalized" {
  with_server(() => {
    admin = sign_in("admin")
    _ = hire(admin, "sam", :supervisor)
    expect send_invitation(admin, "SAM", :supervisor).status() == 409
  })
}

test "taking a supervisor's role away ends all of their sessions, for good" {
  with_server(() => {
    admin = sign_in("admin")
    (at_desk, at_home) = (hire(admin, "sam", :supervisor), sign_in("sam"))
    sam_id = id_of(at_desk)

    expect give_role(admin, sam_id, :author).status() == 204
    expect at_desk.get("/me").status() == 401
    expect sign_in("sam").get("/me").text_at("role") == "author"

    // This session wasn't used while the role was gone.
    expect give_role(admin, sam_id, :supervisor).status() == 204
    expect at_home.get("/me").status() == 401
  })
}

test "the role of author ends sessions and invitations, and that of supervisor doesn't" {
  with_server(() => {
    (admin, had, given) =
      (sign_in("admin"), each(Role.author, :supervisor), each(Role.author, :supervisor))
    ann = hire(admin, "ann", had)
    code = mailed_code("sam", () => { _ = send_invitation(admin, "sam", had) })
    people = admin.get("/people")
    for index in [1, 2] {
      expect give_role(admin, people.text_at("items.{index}.id"), given).status() == 204
    }

    expect ann.get("/me").status() == if given is :author { 401 } else { 200 }
    expect choose_password(code, password_of("sam")).status()
      == if given is :author { 403 } else { 204 }
  })
}

test "one admin can shut another out, whatever the settings say, and let them back" {
  with_team(team => {
    (deputy, first_id) = (appoint_admin("deputy"), id_of(team.admin))
    code = mailed_code("sid", () => { _ = send_invitation(team.admin, "sid", :supervisor) })
    expect deputy.post("/people/{first_id}/disable", "").status() == 204
    expect team.admin.get("/people").status() == 401
    for name in ["deputy", "admin", "ADMIN"] {
      restart_with_admin(name)
      refused = try_sign_in("admin", password_of("admin"))
      expect refused.status() == 403 and refused.text_at("code") == "shut_out"
    }

    expect try_sign_in("ADMIN", password_of("ADMIN")).status() == 401

    // The people whom they invited are unaffected, even one who hasn't accepted yet.
    expect team.sam.get("/me").text_at("role") == "supervisor"
    expect choose_password(code, password_of("sid")).status() == 204

    expect deputy.post("/people/{first_id}/enable", "").status() == 204
    expect sign_in("admin").get("/me").text_at("role") == "admin"
    expect team.admin.get("/people").status() == 401
  })
}

test "an admin can't disable themselves or change an admin's role, and a supervisor can't disable one" {
  with_team(team => {
    deputy = appoint_admin("deputy")
    for action in ["disable", "enable"] {
      refused = deputy.post("/people/{id_of(deputy)}/{action}", "")
      expect refused.status() == 403 and refused.text_at("code") == "outranked"
      expect deputy.post("/people/nobody/{action}", "").status() == 404
    }

    for role in [Role.author, :supervisor] {
      expect give_role(deputy, id_of(team.admin), role).status() == 403
    }

    expect team.sam.post("/people/{id_of(deputy)}/disable", "").status() == 403
    for admin in [team.admin, deputy] { expect admin.get("/me").text_at("role") == "admin" }
  })
}

test "a disabled admin can't get back in with a code for a forgotten password" {
  with_server(() => {
    (admin, deputy) = (sign_in("admin"), appoint_admin("deputy"))
    code = mailed_code("admin", () => ask_for_code("admin"))
    expect deputy.post("/people/{id_of(admin)}/disable", "").status() == 204
    expect choose_password(code, "a better password").status() == 403

    since = checkpoint()
    ask_for_code("admin")
    wait(20s)
    expect since.outgoing_calls("MAIL").is_empty()
  })
}

test "of two admins who disable each other at once, one succeeds and stays" {
  with_server(() => {
    admins = [sign_in("admin"), appoint_admin("deputy")]
    ids = admins.map(id_of)
    statuses = simulate(only: [], () => {
      tasks.map_index(2, i => admins[i].post("/people/{ids[1 - i]}/disable", "").status())
    })

    expect statuses.sorted() == [204, 401]
    for i, admin in admins {
      expect admin.get("/people").status() == if statuses[i] == 204 { 200 } else { 401 }
    }
  })
}

type Admin = admin | deputy | third
data Switch { by: Admin, whom: Admin, disables: Bool }

fn Switch.send(self, clients: [TestClient], ids: [Text]) -> Int {
  action = if @disables { "disable" } else { "enable" }
  clients[Int(@by)].post("/people/{ids[Int(@whom)]}/{action}", "").status()
}

fn three_admins() -> List<TestClient> {
  [sign_in("admin"), appoint_admin("deputy"), appoint_admin("third")]
}

test "an admin can switch another off or on, exactly while they're enabled themselves" (
  switches: List<Switch>,
) {
  with_server(() => {
    var clients = three_admins(), disabled = Set<Admin>()
    ids = clients.map(id_of)
    for switch in switches.first_items(12) {
      expected = if disabled.has(switch.by) {
        401
      } else if switch.by == switch.whom {
        403
      } else {
        204
      }

      expect switch.send(clients, ids) == expected
      if expected == 204 and switch.disables {
        disabled.add(switch.whom)
      } else if expected == 204 and disabled.has(switch.whom) {
        disabled.retain(admin => admin != switch.whom)
        clients[Int(switch.whom)] = sign_in(switch.whom.name)
      }

      for admin in Admin.all {
        expect clients[Int(admin)].get("/people").status()
          == if disabled.has(admin) { 401 } else { 200 }
      }
    }
  })
}

test "whomever three admins disable at once, the desk keeps one" (targets: [Admin; 3]) {
  with_server(() => {
    clients = three_admins()
    ids = clients.map(id_of)
    switches = Admin.all.map(by => Switch { by, whom: targets[Int(by)], disables: true })
    statuses = tasks.map_index(3, i => switches[i].send(clients, ids))

    is_left = clients.map(client => client.get("/people").status() == 200)
    expect is_left.has(true)
    for i, switch in switches {
      fair = if switch.by == switch.whom { 403 } else { 204 }
      expect statuses[i] == fair or (statuses[i] == 401 and not is_left[i])
      expect is_left[i] == not [0, 1, 2].any(j => targets[j] == switch.by and statuses[j] == 204)
    }
  })
}

test "a disabled person is signed out, and kept out until they're enabled" {
  with_server(() => {
    admin = sign_in("admin")
    sam = hire(admin, "sam", :supervisor)
    sam_id = id_of(sam)

    expect admin.post("/people/{sam_id}/disable", "").status() == 204
    expect try_sign_in("sam", password_of("sam")).status() == 403
    expect admin.post("/people/{sam_id}/enable", "").status() == 204
    expect sam.get("/me").status() == 401
    expect sign_in("sam").get("/me").text_at("role") == "supervisor"
  })
}

test "nobody changes their own role" {
  with_server(() => {
    admin = sign_in("admin")
    ann = hire(admin, "ann", :author)
    expect give_role(ann, id_of(ann), :supervisor).status() == 403
    expect give_role(admin, id_of(admin), :supervisor).status() == 403
    expect give_role(admin, "nobody", :supervisor).status() == 404
  })
}

type Removal = demotion | disabling

fn shut_out(admin: TestClient, id: Str, removal: Removal) -> Reply {
  match removal {
    :demotion => give_role(admin, id, :author)
    :disabling => admin.post("/people/{id}/disable", "")
  }
}

test "a former supervisor's approvals stop counting, unless the alert is already queued" {
  with_team(team => {
    (queued, draft) =
      (post_draft(team.ann, "One").int_at("id"), post_draft(team.ann, "Two").int_at("id"))
    for id in [queued, draft] { _ = post_approval(team.sam, id, 1) }
    _ = post_approval(team.sue, queued, 1)

    sam_id = id_of(team.sam)
    expect shut_out(team.admin, sam_id, each(Removal.all)).status() == 204
    expect team.ann.get("/alerts/{queued}").json_at("approvals.0.counts") == "true"
    expect team.ann.get("/alerts/{draft}").json_at("approvals.0.counts") == "false"
    expect post_approval(team.sue, draft, 1).json_at("is_queued") == "false"

    // Getting the role back doesn't revive the approval, but he can give another.
    _ = team.admin.post("/people/{sam_id}/enable", "")
    _ = give_role(team.admin, sam_id, :supervisor)
    expect post_approval(sign_in("sam"), draft, 1).json_at("is_queued") == "true"
  })
}

test "an approval stays withdrawn if the role comes back before anyone touches the draft" {
  with_team(team => {
    (id, sam_id) = (post_draft(team.ann, "Leave now.").int_at("id"), id_of(team.sam))
    _ = post_approval(team.sam, id, 1)

    // The second time, he loses the approval that he gave afresh.
    for index in 0..2 {
      _ = shut_out(team.admin, sam_id, each(Removal.all))
      _ = team.admin.post("/people/{sam_id}/enable", "")
      _ = give_role(team.admin, sam_id, :supervisor)
      expect team.ann.get("/alerts/{id}").json_at("approvals.{index}.is_withdrawn") == "true"
      expect post_approval(sign_in("sam"), id, 1).int_at("approvals") == 1
    }

    expect post_approval(team.sue, id, 1).json_at("is_queued") == "true"
  })
}

test "the last approval can race with the loss of an earlier approver's role" {
  with_team(team => {
    (id, sam_id) = (post_draft(team.ann, "Leave now.").int_at("id"), id_of(team.sam))
    _ = post_approval(team.sam, id, 1)
    (approval, removal) = simulate(only: [], () => {
      tasks.all(() => post_approval(team.sue, id, 1), () => give_role(team.admin, sam_id, :author))
    })

    shown = team.ann.get("/alerts/{id}")
    expect removal.status() == 204 and approval.status() == 201
    expect shown.json_at("is_queued") == shown.json_at("approvals.0.counts")
  })
}

test "an approval that races with the loss of its giver's role never counts afterward" {
  with_team(team => {
    (id, sam_id) = (post_draft(team.ann, "Leave now.").int_at("id"), id_of(team.sam))
    (approval, removal) = simulate(only: [], () => {
      tasks.all(() => post_approval(team.sam, id, 1), () => give_role(team.admin, sam_id, :author))
    })

    expect removal.status() == 204 and approval.status() is 201 | 401
    expect post_approval(team.sue, id, 1).int_at("approvals") == 1
  })
}

// Returns how many requests `action` makes of the database, and how many rows it adds or changes.
fn database_work(action: fn()) -> (Int, Int) {
  (rows, since) = (test_db.read_rows(), checkpoint())
  action()
  requests = checkpoint().requests - since.requests
  (requests, test_db.read_rows().count(row => not rows.has(row)))
}

type Backlog = Int where 20 <= it <= 30

// Work that grows with the drafts would at some size run out of time, and leave the person signed
// in.
test "shutting a supervisor out is no more work for many approvals than for one" (
  backlog: Backlog,
) {
  with_desk(admin => {
    (ann, removal) = (hire(admin, "ann", :author), each(Removal.all))
    work = [1, Int(backlog)].map(drafts => {
      supervisor = hire(admin, "sam{drafts}", :supervisor)
      for _ in 0..drafts {
        expect post_approval(supervisor, post_draft(ann, "Leave now.").int_at("id"), 1).status()
          == 201
      }

      id = id_of(supervisor)
      database_work(() => { expect shut_out(admin, id, removal).status() == 204 })
    })

    // The requests include a few of the server's polls, so they can't be compared exactly.
    [(_, rows_for_one), (requests, rows)] = work else panic("there are two supervisors")
    expect rows == rows_for_one and requests < backlog
  })
}
