// Helpers for the tests that run the real server, beside an empty database.
import json
import sql
import server/db { Db, Schema }
import server/scenarios {
  Checkpoint, Reply, TestClient, anonymous, as_user, becomes_true, checkpoint, kill, last_as_reply,
  mail_relay_address, start, wait,
}
import server/test_db
import ./access { Role }
import ./database
import ./main

pub fn with_server(scene: fn()) { with_server_on(database.Migrations.steps, [], scene) }

// The database starts with these migrations and rows, and the server runs the other migrations.
pub fn with_server_on(migrations: [db.Step], inserts: [Sql], scene: fn()) {
  settings = [
    "ADMIN_EMAIL={email_of("admin")}",
    "ADMIN_PASSWORD={password_of("admin")}",
    "SMTP={mail_relay_address("smtp")}",
    "MAIL_FROM=alerts@county.example",
  ]
  test_db.run(
    main.main,
    migrations,
    settings: settings.map(line => line[..]),
    inserts: inserts,
    scene,
  )
}

pub fn restart_requiring(approvals: Int) {
  kill()
  start(["REQUIRED_APPROVALS={approvals}"])
}

pub fn commit(statement: sql.Statement) {
  with db.Pool = db.new_pool(), Db = test_db.of_scene() {
    db.transaction(tx => tx.execute(statement))
  }
}

// Marks the stopped server's database as README.md says to after a restore, and starts it.
pub fn start_as_restored() {
  commit("update st_origin set is_copy = true")
  start([])
}

pub fn email_of(name: Str) -> Text { "{name}@county.example" }

pub fn password_of(name: Str) -> Text { "the password of {name}" }

pub fn try_sign_in(name: Str, password: Str) -> Reply {
  body = json.object().put("email", email_of(name)).put("password", password).finish()
  anonymous().post("/login", body)
}

pub fn sign_in(name: Str) -> TestClient {
  as_user(name).with_login(try_sign_in(name, password_of(name)))
}

pub fn restart_with_admin(name: Str) {
  kill()
  start(["ADMIN_EMAIL={email_of(name)}", "ADMIN_PASSWORD={password_of(name)}"])
}

pub fn appoint_admin(name: Str) -> TestClient {
  restart_with_admin(name)
  sign_in(name)
}

pub fn send_invitation(admin: TestClient, name: Str, role: Role) -> Reply {
  admin.post("/people", json.object().put("email", email_of(name)).put("role", role.name).finish())
}

pub fn ask_for_code(name: Str) {
  request = json.object().put("email", email_of(name)).finish()
  expect anonymous().post("/password-codes", request).status() == 202
}

// Returns the code that `action` causes to be mailed to this person.
pub fn mailed_code(name: Str, action: fn()) -> Text {
  since = checkpoint()
  action()
  expect becomes_true(20s, () => not since.outgoing_calls("MAIL {email_of(name)}").is_empty())
  body = last_as_reply(since.outgoing_calls("MAIL {email_of(name)}")).body
  body.words().last() else panic("the mail is empty")
}

pub fn choose_password(code: Str, password: Str) -> Reply {
  anonymous().post("/password", json.object().put("code", code).put("password", password).finish())
}

// Invites someone, who then chooses a password and signs in.
pub fn hire(admin: TestClient, name: Str, role: Role) -> TestClient {
  code = mailed_code(name, () => { expect send_invitation(admin, name, role).status() == 201 })
  expect choose_password(code, password_of(name)).status() == 204
  sign_in(name)
}

pub fn id_of(person: TestClient) -> Text { person.get("/me").text_at("id") }

pub fn give_role(admin: TestClient, id: Str, role: Role) -> Reply {
  admin.put("/people/{id}/role", json.object().put("role", role.name).finish())
}

pub fn subscribe(admin: TestClient, area: Str, address: Str) -> Reply {
  admin.post("/lists", json.object().put("area", area).put("address", address).finish())
}

pub const headline: Str = "Flood warning"

pub const river_list: Str = "river@lists.example"
pub const second_river_list: Str = "r2@lists.example"
pub const hill_list: Str = "h1@lists.example"
pub const lake_list: Str = "k1@lists.example"

// Runs a scene at a desk whose area Riverside has one list. The scene is given the admin.
pub fn with_desk(scene: fn(TestClient)) {
  with_server(() => {
    admin = sign_in("admin")
    expect subscribe(admin, "Riverside", river_list).status() == 201
    scene(admin)
  })
}

// Returns the scene's time once that long has passed, in RFC 3339.
pub fn from_now(delay: Duration) -> Text { "{Moment.from_ms(checkpoint().at) + delay}" }

fn post_words(writer: TestClient, path: Str, take words: json.Writer, expires_at: Str?) -> Reply {
  body = if expires_at is some(at) { words.put("expires_at", at) } else { words }
  writer.post(path, body.finish())
}

pub fn post_draft(
  writer: TestClient,
  text: Str = "Leave now.",
  area: Str = "Riverside",
  expires_at: Str? = none,
) -> Reply {
  words = json.object().put("headline", headline).put("area", area).put("text", text)
  post_words(writer, "/alerts", words, expires_at)
}

pub fn post_edit(
  writer: TestClient,
  id: Int,
  replaced: Int,
  text: Str = "Leave now.",
  area: Str = "Riverside",
  new_headline: Str = headline,
  expires_at: Str? = none,
) -> Reply {
  words = json.object()
    .put("replaces_revision", replaced)
    .put("headline", new_headline)
    .put("area", area)
    .put("text", text)
  post_words(writer, "/alerts/{id}/revisions", words, expires_at)
}

pub fn post_follow_up(writer: TestClient, id: Int, text: Str, expires_at: Str? = none) -> Reply {
  words = json.object().put("headline", "Update").put("text", text)
  post_words(writer, "/alerts/{id}/follow-ups", words, expires_at)
}

pub fn post_copy(writer: TestClient, id: Int, area: Str) -> Reply {
  writer.post("/alerts/{id}/copies", json.object().put("area", area).finish())
}

pub fn post_approval(supervisor: TestClient, id: Int, revision: Int) -> Reply {
  supervisor.post("/alerts/{id}/revisions/{revision}/approvals", "")
}

// Returns a refusal's status and code, as in "409 expired".
pub fn refusal_of(reply: Reply) -> Text { "{reply.status()} {reply.text_at("code")}" }

// Gives the server time to try the mail that's due.
pub fn wait_for_mailer() { wait(1s) }

// Returns the texts that an address has been mailed, in order.
pub fn mailed(since: Checkpoint, address: Str) -> List<Text> {
  since.outgoing_calls("MAIL {address}").map(mail => copy mail.body.trim())
}

pub data Team { admin: TestClient, ann: TestClient, sam: TestClient, sue: TestClient }

// Has Sam and Sue approve a new draft, and returns its id.
pub fn Team.queue(self, draft: Reply) -> Int {
  id = draft.int_at("id")
  for supervisor in [@sam, @sue] { expect post_approval(supervisor, id, 1).status() == 201 }
  id
}

pub fn Team.statuses(self, id: Int) -> List<Text> {
  shown = @ann.get("/alerts/{id}")
  List.filled_by(shown.int_at("deliveries.size"), at => shown.text_at("deliveries.{at}.status"))
}

// Returns an alert's state and each of its links that isn't null, as in "draft follows=1".
pub fn Team.standing(self, id: Int) -> Text {
  shown = @ann.get("/alerts/{id}")
  var standing = shown.text_at("state")
  for link in ["follows", "copied_from", "superseded_by"] {
    if shown.json_at(link) != "null" { standing.add(" {link}={shown.json_at(link)}") }
  }

  standing
}

// Returns an alert's `undelivered`, which its page and the list have to agree on.
pub fn Team.undelivered(self, id: Int) -> Int {
  count = @ann.get("/alerts/{id}").int_at("undelivered")
  items = json.parse(@ann.get("/alerts").body).at("items").items()
  expect items.any(item => item.at("id").int() == id and item.at("undelivered").int() == count)
  count
}

pub fn sign_in_team() -> Team {
  Team { admin: sign_in("admin"), ann: sign_in("ann"), sam: sign_in("sam"), sue: sign_in("sue") }
}

// Hires the author Ann, and the supervisors Sam and Sue.
pub fn hire_team(admin: TestClient) -> Team {
  Team {
    admin,
    ann: hire(admin, "ann", :author),
    sam: hire(admin, "sam", :supervisor),
    sue: hire(admin, "sue", :supervisor),
  }
}

// Like `with_desk`, with the team hired.
pub fn with_team(scene: fn(Team)) { with_desk(admin => scene(hire_team(admin))) }

// Like `with_team`, where Riverside has a second list, and Hilltop and Lakeside have one each.
pub fn with_areas(scene: fn(Team)) {
  with_team(team => {
    more = [("Riverside", second_river_list), ("Hilltop", hill_list), ("Lakeside", lake_list)]
    for (area, address) in more { expect subscribe(team.admin, area, address).status() == 201 }
    scene(team)
  })
}
