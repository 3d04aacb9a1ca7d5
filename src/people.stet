// An admin invites the desk's authors and supervisors, takes their roles away, and shuts out
// anyone else who has left.
import error
import json { Json }
import server/db { Tx }
import server/http { Created, Staff }
import server/members
import server/members_sql
import server/password_reset
import server/row
import server/row_ids
import server/verbs { Verbs }
import ./access { Role, accounts }
import ./role_losses

pub fn add_routes(edit router: http.Router<Text>) {
  router.read("GET /people", list_people)

  // Inviting someone again sends a new code, so a repeat has to run again.
  router.change("POST /people", invite, key: :ignored)
  router.change("PUT /people/:id/role", set_role)
  router.change("POST /people/:id/disable", disable)
  router.change("POST /people/:id/enable", enable)
}

data Person is Json { id: Text, email: Text, role: Role, is_invited: Bool, is_disabled: Bool }
data People is Json { items: List<Person> }

fn list_people(_: Staff<Text>) -> People {
  People {
    items: members_sql.list().items.map(member => Person {
      id: member.id,
      email: member.name,
      role: access.role_at(member.role),
      is_invited: member.invited,
      is_disabled: member.disabled,
    }),
  }
}

// Admins only come from the server's settings.
type DeskRole = Role where it != :admin, "must be author or supervisor"

data Invitation is Json { email: Text, role: DeskRole }
data Invited is Json { id: Text }
Invited is row_ids.Searchable { skip id }

fn invite(admin: Staff<Text>, edit tx: Tx, invitation: Invitation) -> Created<Invited> {
  member = password_reset.invite(edit tx, invitation.email, members.as_staff(admin), accounts)
  members.set_role(edit tx, member.id, Int(invitation.role), members.as_staff(admin), accounts)
  Created(Invited { id: member.id })
}

data NewRole is Json { role: DeskRole }

fn set_role(admin: Staff<Text>, edit tx: Tx, id: Str, new: NewRole) {
  // Whoever is left without the role loses their sessions, codes and approvals in the same change.
  claim if succeeds and new.role != :supervisor {
    members.end_sessions(id: id) returned _
      and end_unmailed_codes(id: id) returned _
      and role_losses.withdraw_approvals(approver_id: id) returned _
  }

  members.set_role(edit tx, id, Int(new.role), members.as_staff(admin), accounts)
  if new.role != :supervisor {
    members.end_sessions(edit tx, id, members.as_staff(admin), accounts)
    end_unmailed_codes(edit tx, id, members.as_staff(admin))
    role_losses.withdraw_approvals(edit tx, admin, id)
  }
}

// Ending someone's sessions ends the codes that exist, but a mail that's still queued makes a new
// one at its next try. The library only drops that mail when a name is set, so this sets the name
// that they already have.
fn end_unmailed_codes(edit tx: Tx, id: Str, permission: members.Permission) {
  name = row.required(
    tx.one<Text>("select name from {members_sql.member_names()} person where id = {id}")
  )
  members.set_name(edit tx, id, name, permission, accounts)
}

// Unlike `members.as_staff`, this covers other admins. It leaves out the caller, so whoever
// disables someone is still there afterward: the library keeps them from being disabled until their
// own write has ended, and fails it if they already are.
fn permission_over_another(admin: Staff<Text>, id: Str) -> members.Permission {
  if id == admin.id {
    fail error.forbidden("You can't disable or enable yourself.", code: "outranked")
  }

  members.allowed_by_app()
}

// For someone who has left. It ends their sessions, and their name stays on what they did.
fn disable(admin: Staff<Text>, edit tx: Tx, id: Str) {
  claim if succeeds {
    members.disable(id: id) returned _
      and end_unmailed_codes(id: id) returned _
      and role_losses.withdraw_approvals(approver_id: id) returned _
  }

  // Nobody disables themselves.
  claim before members.disable(_, disabled_id, _, _) { disabled_id != admin.id }

  members.disable(edit tx, id, permission_over_another(admin, id), accounts)
  end_unmailed_codes(edit tx, id, permission_over_another(admin, id))
  role_losses.withdraw_approvals(edit tx, admin, id)
}

fn enable(admin: Staff<Text>, edit tx: Tx, id: Str) {
  members.enable(edit tx, id, permission_over_another(admin, id), accounts)
}
