import server/scenarios { anonymous }
import ./desk { hire, send_invitation, sign_in, with_server }

with scenarios

test "only an admin invites people, and never another admin" {
  with_server(() => {
    admin = sign_in("admin")
    sam = hire(admin, "sam", :supervisor)
    expect send_invitation(sam, "accomplice", :supervisor).status() == 403
    expect send_invitation(anonymous(), "stranger", :supervisor).status() == 401
    expect send_invitation(admin, "deputy", :admin).status() == 400

    people = admin.get("/people")
    expect people.int_at("items.size") == 2 and people.text_at("items.1.role") == "supervisor"
  })
}

test "one address can't have two accounts, however it's capitalized" {
  with_server(() => {
    admin = sign_in("admin")
    _ = hire(admin, "sam", :supervisor)
    expect send_invitation(admin, "SAM", :supervisor).status() == 409
  })
}
