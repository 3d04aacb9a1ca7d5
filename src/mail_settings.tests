import system { FakeEnv }

fn is_accepted(vars: [(Text, Text)]) -> Bool {
  with Env = FakeEnv { vars: Map.of_pairs(vars) } {
    _ = relay() catch _ { return false }
  }

  true
}

test "a login is refused for a relay without TLS, where it would never be sent" {
  server: (Text, Text) = ("SMTP", "127.0.0.1:25")
  no_tls: (Text, Text) = ("SMTP_TLS", "false")
  login: (Text, Text) = ("SMTP_LOGIN", "desk:secret@127.0.0.1")
  expect is_accepted([server, each(no_tls, login)])
  expect not is_accepted([server, no_tls, login])
}
