// People choose their own passwords, with a code that's mailed to them. So an admin never knows a
// password, and can't approve an alert in someone else's name.
import smtp
import server/account
import server/http { Anyone, NoLimit, Request, Response }
import server/members
import server/password_reset
import server/verbs { Verbs }
import ./access { accounts }

// The library limits how often these can be called.
pub fn add_routes(edit router: http.Router<Text>) {
  router.write("POST /password-codes", request_code)
  router.with(members.slow, group => group.write("POST /password", set_password))
}

// The reply is the same whether or not the address has an account.
fn request_code(_: Anyone<NoLimit>, request: Request) -> Response {
  password_reset.request_code(request, account.text_in(request, "email"), accounts)
  http.empty(202)
}

fn set_password(_: Anyone<NoLimit>, request: Request) -> Response {
  (code, password) = (account.text_in(request, "code"), account.password_in(request))
  password_reset.finish(request, code, password, accounts, (_, _) => http.empty(204))
}

// Mails invitations and requested codes until the server stops.
pub fn mail_codes(sender: smtp.Address) {
  password_reset.mail_codes(
    sender.as_str(),
    accounts,
    code => "To choose your password for the alert desk, use this code:\n\n{code}\n",
    subject: "Choose your alert desk password",
  )
}
