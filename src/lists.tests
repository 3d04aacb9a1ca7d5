import server/scenarios { anonymous }
import ./desk { hire, sign_in, subscribe, with_server }

with scenarios

test "only an admin changes the lists, and anyone who is signed in sees them" {
  with_server(() => {
    admin = sign_in("admin")
    sam = hire(admin, "sam", :supervisor)
    id = subscribe(admin, "Riverside", "river@lists.example").int_at("id")

    expect subscribe(sam, "Riverside", "sam@lists.example").status() == 403
    expect sam.delete("/lists/{id}").status() == 403
    expect sam.get("/lists").text_at("items.0.address") == "river@lists.example"
    expect anonymous().get("/lists").status() == 401

    expect admin.delete("/lists/{id}").status() == 204
    expect admin.delete("/lists/{id}").status() == 404
    expect sam.get("/lists").int_at("items.size") == 0
  })
}

test "an area can't have one list twice, or it would get each alert twice" {
  with_server(() => {
    admin = sign_in("admin")
    expect subscribe(admin, "Riverside", "all@lists.example").status() == 201
    expect subscribe(admin, "Riverside", "All@Lists.Example").status() == 409
    expect subscribe(admin, "Hilltop", "all@lists.example").status() == 201

    // Quotes and brackets would be other spellings of a list that's already there.
    for address in [`"all"@lists.example`, "<all@lists.example>", "río@lists.example"] {
      expect subscribe(admin, "Riverside", address).status() == 400
    }

    for address in ["all", "a@lists.example, b@lists.example", "all@lists.example."] {
      expect subscribe(admin, "Riverside", address).status() == 400
    }
  })
}
