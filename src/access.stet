// Who may do what. A handler's first parameter is one of these callers.
import server/http

// Each role includes those above it. Sessions store the rank, so the ranks mustn't change.
pub table Role | rank: Int {
  pending      | 0
  volunteer    | 1
  curator      | 2
  admin        | 3
}

// main.stet makes curators the server's staff.
pub type Curator = http.Staff<Text>
