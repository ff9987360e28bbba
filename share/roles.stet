// Each account has one role, which is saved as its rank (`user.role`). A higher role doesn't
// include a lower one: the office can't rate, and an architect can't reply.

// The gap is for roles that are added later, since a saved rank can't change its meaning.
pub table Role | rank: Int | label: Str {
  head         | 0         | "Workshop head"
  architect    | 1         | "Architect"
  office       | 5         | "Office"
}

// A rank that no role has gets the role that may do least.
pub fn with_rank(rank: Int) -> Role {
  if rank == Role.office.rank {
    :office
  } else if rank == Role.architect.rank {
    :architect
  } else {
    :head
  }
}

claim every role: Role { with_rank(role.rank) == role }
