// Helpers for the tests that run the real server, beside an empty database.
import json
import server/db { Schema }
import server/scenarios { Reply, TestClient, anonymous, as_user }
import server/test_db
import ./database
import ./main

pub fn with_server(scene: fn()) {
  settings = ["ADMIN_EMAIL={email_of("admin")}", "ADMIN_PASSWORD={password_of("admin")}"]
  test_db.run(main.main, database.Migrations.steps, settings: settings.map(line => line[..]), scene)
}

pub fn email_of(name: Str) -> Text { "{name}@county.example" }

pub fn password_of(name: Str) -> Text { "the password of {name}" }

pub fn try_log_in(name: Str, password: Str) -> Reply {
  body = json.object().put("email", email_of(name)).put("password", password).finish()
  anonymous().post("/login", body)
}
