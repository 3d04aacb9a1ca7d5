// An admin invites the desk's authors and supervisors.
import json { Json }
import server/db { Tx }
import server/http { Created, Staff }
import server/members
import server/members_sql
import server/password_reset
import server/row_ids
import server/verbs { Verbs }
import ./access { Role, accounts }

pub fn add_routes(edit router: http.Router<Text>) {
  router.read("GET /people", list_people)

  // Inviting someone again sends a new code, so a repeat has to run again.
  router.change("POST /people", invite, key: :ignored)
}

data Person is Json { id: Text, email: Text, role: Role, is_invited: Bool, is_disabled: Bool }
data People is Json { items: List<Person> }

fn list_people(_: Staff<Text>) -> People {
  People {
    items: members_sql.list().items.map(member => Person {
      id: member.id,
      email: member.name,
      role: access.role_of(member),
      is_invited: member.invited,
      is_disabled: member.disabled,
    }),
  }
}

// Admins only come from the server's settings.
type DeskRole = Role where it != :admin, "must be author or supervisor"

data Invitation is Json { email: Text, role: DeskRole }
data Invited is Json { id: Text }
Invited is row_ids.Searchable { skip id }

fn invite(admin: Staff<Text>, edit tx: Tx, invitation: Invitation) -> Created<Invited> {
  member = password_reset.invite(edit tx, invitation.email, members.as_staff(admin), accounts)
  members.set_role(edit tx, member.id, Int(invitation.role), members.as_staff(admin), accounts)
  Created(Invited { id: member.id })
}
