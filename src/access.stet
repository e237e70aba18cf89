// Who may do what. A handler's first parameter is one of these callers.
import error
import json { Json }
import server/http
import server/saved_state { Tx }
import server/verbs

const volunteer_rank = 1

// Each role includes those of lower rank. Accounts store the rank, so the ranks mustn't change.
pub table Role | rank: Int {
  pending      | 0
  volunteer    | volunteer_rank
  curator      | 2
  admin        | 3
}

pub Role is Json

pub fn Role.of_rank(rank: Int) -> Role {
  Role.all.first_where(role => role.rank == rank) else panic("only a Role's rank is ever stored")
}

pub type Volunteer = verbs.HasRole<Text, volunteer_rank>

// main.stet makes curators the server's staff.
pub type Curator = http.Staff<Text>

// Returns whether the member who is making this change may change a record that `author` made.
pub fn may_change(tx: Tx, author: Str) -> Bool {
  // The routes and the rules both call this, so only these claims would notice a mistake in it.
  claim if tx.role == Role.pending.rank { not result }
  claim if tx.role == Role.volunteer.rank { result == (tx.user_id == author) }
  claim if tx.role == Role.curator.rank or tx.role == Role.admin.rank { result }

  tx.role >= Role.curator.rank or (tx.role >= Role.volunteer.rank and tx.user_id == author)
}

pub fn check_may_change(tx: Tx, author: Str) {
  if not may_change(tx, author) {
    fail error.forbidden("only its author or a curator may change it", code: "not_yours")
  }
}

// A proof of the rules can't see which callers a route admits, so a change tests the role again.
pub fn check_role(tx: Tx, least: Role) {
  if tx.role < least.rank { fail error.forbidden() }
}
