// For the tests of an alert's rules, where nobody signs in.
pub fn acting(id: Str, role: Role = :supervisor) -> Actor { Actor { id, role } }
