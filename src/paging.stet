// How every list is asked for and sent.
import format { Flat }
import json { Json }
import server/http { Input, Request }
import server/store
import ./queries

pub type PageSize = Int where 1 <= it <= 1_000

// `from` is the `next` of the page before.
pub data Wanted { from: Text = "", limit: PageSize = 100 }

data InQuery is http.Query { wanted: Flat<Wanted> }

// Every list takes a Wanted, so none can ignore a filter.
pub Wanted is Input {
  source = :query
  fn read(request: Request, _name: Str) -> Wanted {
    queries.check_names(request, ["from", "limit"])
    request.any_sent().read<InQuery>().wanted.value
  }
}

pub data Page<T> { items: List<T>, next: Text? }
pub Page<T: Json> is Json { writes_null = true }

pub fn reply<T: Owned>(take page: store.Page<T>) -> Page<T> {
  Page { items: take page.items, next: take page.next }
}

// Makes the pages of a list that isn't one table's rows. Each cursor names its list, so any other
// text gets the first page, as it does from the store.
pub data Cursors { list: Text }

// Returns the position of the last item on the page before, if there was one.
pub fn Cursors.position(self, wanted: Wanted) -> Str? { wanted.from.strip_prefix("{@list}_") }

// `items` has to go past the limit if the list does.
pub fn Cursors.page<T: Owned>(
  self,
  take items: List<T>,
  wanted: Wanted,
  position_of: fn(T) -> Text,
) -> Page<T> {
  if items.size <= wanted.limit { return Page { items, next: none } }

  next = "{@list}_{position_of(items[wanted.limit - 1])}"
  items.truncate(wanted.limit)
  Page { items, next }
}
