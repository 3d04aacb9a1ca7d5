// Who is calling, and what their role lets them do.
import error
import json { Json }
import server/http { SignedIn }
import server/members
import server/members_sql
import server/verbs { NoDatabase }

// In order of rank, since the library stores a role as its position here.
pub type Role = author | supervisor | admin
pub Role is Json

pub fn role_at(rank: Int) -> Role {
  Role.all.get(rank) else panic("only a Role's position is ever stored")
}

// People are named by their email addresses. A session lasts for a long shift.
pub const accounts = members_sql.Accounts {
  options: members.Options { names: :emails, lifetime: 24h, idle_timeout: 12h },
}

// Whoever is changing an alert. Only this module can make one, and only from a signed-in caller.
//
// The role is read before the transaction. It can't be too high at the commit, because losing a
// role ends the session, and the library fails a write whose session has ended.
pub check Actor { pub readonly id: Text, pub readonly role: Role }

// An author or a supervisor. An admin decides who they are, and so takes no part in their work.
pub check Writer { pub readonly actor: Actor }

pub Writer is verbs.Caller<Text> {
  checks = ["not admin"]
  fn admit(take by: SignedIn<Text>, _given: (), edit _tx: NoDatabase) -> Writer {
    role = role_at(by.role)
    if role is :admin { fail error.forbidden("An admin can't write alerts.") }
    Writer { actor: Actor { id: by.id, role } }
  }
}

pub check Supervisor { pub readonly actor: Actor }

pub Supervisor is verbs.Caller<Text> {
  checks = ["not admin", "not author"]
  fn admit(take by: SignedIn<Text>, _given: (), edit _tx: NoDatabase) -> Supervisor {
    role = role_at(by.role)
    if role is not :supervisor { fail error.forbidden("Only a supervisor can do that.") }
    Supervisor { actor: Actor { id: by.id, role } }
  }
}
