// Tests that cover every route, including those that are added later.
import server/access_test { Customer }
import server/request_search
import server/scenarios { TestClient, anonymous, fill_in_path, served_routes }
import server/two_worlds
import ./access { Role }
import ./desk {
  appoint_admin, ask_for_code, choose_password, give_role, hire, id_of, post_approval, post_copy,
  post_draft, post_edit, post_follow_up, send_invitation, sign_in, subscribe, try_sign_in,
  with_server, with_team,
}

with scenarios

type Allowed = anyone | signed_in | writers | supervisors | admins

// README.md has the same table.
const routes: List<(Text, Allowed)> = [
  ("POST /login", :anyone),
  ("POST /password-codes", :anyone),
  ("POST /password", :anyone),
  ("GET /healthz", :anyone),
  ("GET /me", :signed_in),
  ("GET /alerts", :signed_in),
  ("GET /alerts/:id", :signed_in),
  ("GET /lists", :signed_in),
  ("POST /alerts", :writers),
  ("POST /alerts/:id/follow-ups", :writers),
  ("POST /alerts/:id/copies", :writers),
  ("POST /alerts/:id/revisions", :writers),
  ("POST /alerts/:id/revisions/:number/approvals", :supervisors),
  ("POST /alerts/:id/retry", :supervisors),
  ("POST /lists", :admins),
  ("DELETE /lists/:id", :admins),
  ("GET /people", :admins),
  ("POST /people", :admins),
  ("PUT /people/:id/role", :admins),
  ("POST /people/:id/disable", :admins),
  ("POST /people/:id/enable", :admins),
  ("POST /logout", :signed_in),  // This comes last, since it ends the callers' sessions.
]

table refusal(allowed: Allowed, role: Role?) -> Int? {
  :anyone      | _                                  => none
  _            | none                               => 401
  :signed_in   | _                                  => none
  :writers     | some(:author) or some(:supervisor) => none
  :supervisors | some(:supervisor)                  => none
  :admins      | some(:admin)                       => none
  _            | _                                  => 403
}

test "each route is in the table, and turns away just the callers that it says" {
  with_team(team => {
    served = served_routes().map(((method, pattern)) => "{method} {pattern}")
    expect served.sorted() == routes.map(route => copy route.0).sorted()

    // A disabled admin's token is worth no more than none.
    departed = appoint_admin("departed")
    expect team.admin.post("/people/{id_of(departed)}/disable", "").status() == 204

    callers: List<(Role?, TestClient)> = [
      (none, anonymous()),
      (none, departed),
      (:author, team.ann),
      (:supervisor, team.sam),
      (:admin, team.admin),
    ]
    for (route, allowed) in routes {
      [method, pattern] = route.words().list() else panic("a route is a method and a path")
      for (role, client) in callers {
        status = client.call(method, fill_in_path(pattern, ["99"])[0], "").status()
        if refusal(allowed, role) is some(expected) {
          expect status == expected
        } else {
          expect status is 200 | 204 | 400 | 404
        }
      }
    }
  })
}

test "the public can't tell that there's a draft" {
  two_worlds.run(with_server, worlds => {
    admin = sign_in("admin")
    _ = subscribe(admin, "Riverside", "river@lists.example")
    ann = hire(admin, "ann", :author)
    _ = worlds.secretly(owner: ann, outsiders: [anonymous()], () => post_draft(ann, "Leave now."))
  })
}

test "the public can't tell whether an address has an account" {
  two_worlds.run(with_server, worlds => {
    admin = sign_in("admin")
    _ = worlds.secretly(
      owner: admin,
      outsiders: [anonymous()],
      () => send_invitation(admin, "sam", :supervisor),
    )
    _ = try_sign_in("sam", "a wrong guess")
    _ = choose_password("a guessed code", "a thief's password")
    ask_for_code("sam")
  })
}

// Passes through each state of an alert, and leaves a draft that needs one more approval.
fn set_up_desk(name: Str) -> Customer {
  admin = sign_in("admin")
  _ = subscribe(admin, name, "{name}@lists.example")
  ann = hire(admin, "{name}.ann", :author)
  (sam, sue) = (hire(admin, "{name}.sam", :supervisor), hire(admin, "{name}.sue", :supervisor))
  ids = ["One", "Two"].map(text => post_draft(ann, text, name).int_at("id"))
  for id in ids {
    _ = post_edit(ann, id, 1, "Stay home.", name)
    _ = post_approval(sam, id, 2)
  }

  _ = post_approval(sue, ids[0], 2)
  _ = post_approval(sam, post_follow_up(ann, ids[0], "All clear.").int_at("id"), 1)
  _ = subscribe(admin, "{name} north", "{name}.north@lists.example")
  _ = post_copy(ann, ids[0], "{name} north")
  _ = give_role(admin, id_of(sue), :supervisor)
  Customer { people: [admin, sam, sue, ann] }
}

// A write that the database's own rules refuse is a 500 too.
test "no request gets a 500" (seed: request_search.Seed) {
  set_time_limit(5m)
  request_search.run(with_server, seed, set_up_desk, requests: 100)
}
