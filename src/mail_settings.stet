// Where mail is sent through, and whom it's from.
import settings
import smtp
import server/mail

pub fn relay() -> mail.Relay {
  // The library only allows a relay without TLS if it's on this machine, and has no login.
  server = if settings.bool("SMTP_TLS") == false {
    mail.relay_plain("SMTP")
  } else {
    mail.relay("SMTP")
  }

  if settings.has("SMTP_LOGIN") { server.with_login_from_env("SMTP_LOGIN") } else { server }
}

pub fn sender() -> smtp.Address {
  settings.parsed("MAIL_FROM", smtp.Address.parse, "an email address")
    else fail settings.invalid("MAIL_FROM", "it isn't set")
}
