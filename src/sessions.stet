// Signing in and out.
import json { Json }
import server/http { Anyone, NoLimit, Request, Response, SignedIn }
import server/members
import server/verbs { Verbs }
import ./access { Role, accounts }

pub fn add_routes(edit router: http.Router<Text>) {
  // The library slows down anyone who guesses passwords, so this needs no limit of its own.
  router.with(members.slow, group => group.write("POST /login", log_in))
  router.write("POST /logout", log_out)
  router.read("GET /me", show_caller)
}

data Identity is Json { id: Text, role: Role }

fn log_in(_: Anyone<NoLimit>, request: Request) -> Response {
  members.log_in(request, members.login_in(request, "email"), accounts, (_, member) => {
    http.json(200, json.encode(Identity { id: member.id, role: access.role_at(member.role) }))
  })
}

fn log_out(caller: SignedIn<Text>, request: Request) -> Response {
  members.log_out(request, caller, accounts)
}

fn show_caller(caller: SignedIn<Text>) -> Identity {
  Identity { id: caller.id, role: access.role_at(caller.role) }
}
