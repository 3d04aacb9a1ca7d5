// Tests that cover every route, including those that are added later.
import server/scenarios { TestClient, anonymous, fill_in_path, served_routes }
import server/two_worlds
import ./access { Role }
import ./desk {
  choose_password, hire, post_draft, send_invitation, sign_in, subscribe, try_sign_in, with_server,
  with_team,
}

with scenarios

type Allowed = anyone | signed_in | writers | supervisors | admins

// README.md has the same table.
const routes: List<(Text, Allowed)> = [
  ("POST /login", :anyone),
  ("POST /password-codes", :anyone),
  ("POST /password", :anyone),
  ("GET /healthz", :anyone),
  ("GET /me", :signed_in),
  ("GET /alerts", :signed_in),
  ("GET /alerts/:id", :signed_in),
  ("GET /lists", :signed_in),
  ("POST /alerts", :writers),
  ("POST /alerts/:id/revisions", :writers),
  ("POST /alerts/:id/revisions/:number/approvals", :supervisors),
  ("POST /alerts/:id/retry", :supervisors),
  ("POST /lists", :admins),
  ("DELETE /lists/:id", :admins),
  ("GET /people", :admins),
  ("POST /people", :admins),
  ("PUT /people/:id/role", :admins),
  ("POST /people/:id/disable", :admins),
  ("POST /people/:id/enable", :admins),
  ("POST /logout", :signed_in),  // This comes last, since it ends the callers' sessions.
]

table refusal(allowed: Allowed, role: Role?) -> Int? {
  :anyone      | _                                  => none
  _            | none                               => 401
  :signed_in   | _                                  => none
  :writers     | some(:author) or some(:supervisor) => none
  :supervisors | some(:supervisor)                  => none
  :admins      | some(:admin)                       => none
  _            | _                                  => 403
}

test "each route is in the table, and turns away just the callers that it says" {
  with_team(team => {
    served = served_routes().map(((method, pattern)) => "{method} {pattern}")
    expect served.sorted() == routes.map(route => copy route.0).sorted()

    callers: List<(Role?, TestClient)> = [
      (none, anonymous()),
      (:author, team.ann),
      (:supervisor, team.sam),
      (:admin, team.admin),
    ]
    for (route, allowed) in routes {
      [method, pattern] = route.words().list() else panic("a route is a method and a path")
      for (role, client) in callers {
        status = client.call(method, fill_in_path(pattern, ["99"])[0], "").status()
        if refusal(allowed, role) is some(expected) {
          expect status == expected
        } else {
          expect status is 200 | 204 | 400 | 404
        }
      }
    }
  })
}

test "the public can't tell that there's a draft" {
  two_worlds.run(with_server, worlds => {
    admin = sign_in("admin")
    _ = subscribe(admin, "Riverside", "river@lists.example")
    ann = hire(admin, "ann", :author)
    _ = worlds.secretly(owner: ann, outsiders: [anonymous()], () => post_draft(ann, "Leave now."))
  })
}

test "the public can't tell whether an address has an account" {
  two_worlds.run(with_server, worlds => {
    admin = sign_in("admin")
    _ = worlds.secretly(
      owner: admin,
      outsiders: [anonymous()],
      () => send_invitation(admin, "sam", :supervisor),
    )
    _ = try_sign_in("sam", "a wrong guess")
    _ = choose_password("a guessed code", "a thief's password")
    _ = anonymous().post("/password-codes", `{"email":"sam@county.example"}`)
  })
}
