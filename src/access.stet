// Who may do what. A handler's first parameter is one of these callers.
import json { Json }
import server/http
import server/verbs

const volunteer_rank = 1

// Each role includes those of lower rank. Accounts store the rank, so the ranks mustn't change.
pub table Role | rank: Int {
  pending      | 0
  volunteer    | volunteer_rank
  curator      | 2
  admin        | 3
}

pub Role is Json

pub fn Role.of_rank(rank: Int) -> Role {
  Role.all.first_where(role => role.rank == rank) else panic("only a Role's rank is ever stored")
}

pub type Volunteer = verbs.HasRole<Text, volunteer_rank>

// main.stet makes curators the server's staff.
pub type Curator = http.Staff<Text>
