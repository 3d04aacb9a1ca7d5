// For the tests of an alert's rules, where nobody signs in.
pub fn acting(id: Str, role: Role = :supervisor) -> Actor { Actor { id, role } }

// These numbers are stored, so a role that's put between two others would promote or demote people.
expect [0, 1, 2].map(role_at) == [Role.author, :supervisor, :admin]
