// Who is calling, and what their role lets them do.
import json { Json }
import server/members
import server/members_sql

// In order of rank, since the library stores a role as its position here.
pub type Role = author | supervisor | admin
pub Role is Json

pub fn role_at(rank: Int) -> Role {
  Role.all.get(rank) else panic("only a Role's position is ever stored")
}

// People are named by their email addresses. A session lasts for a long shift.
pub const accounts = members_sql.Accounts {
  options: members.Options { names: :emails, lifetime: 24h, idle_timeout: 12h },
}
