// The routes for reports, which are counts that are kept so that they can be published and checked.
import error
import json { Json, RawJson }
import server/http { Request, Response }
import server/verbs { Verbs }
import ./access { Curator, Volunteer }
import ./counts { Scope }
import ./digs
import ./grid { Area }
import ./names { Name }
import ./paging { Page, Wanted }
import ./queries
import ./state { Areas, database, KeptReport, State }

pub fn add_routes(edit router: http.Router<Text>) {
  router.read("GET /digs/:dig/reports", list)

  // Counting can take seconds, and the largest count is copied several times as it's saved.
  router.with(http.Options { time_limit: 60s, cpu: 1s, memory: 512 << 20 }, group => {
    group.write("POST /digs/:dig/reports", keep)
  })

  router.with(http.Options { slow: :finish }, group => {
    group.read("GET /digs/:dig/reports/:name", show)
  })
}

// A report is saved in one change, which may write 64 MiB.
const max_count_bytes = 60_000_000

data NewReport is Json { name: Name, selection: Name, species: Name? }

// A count that hasn't been saved yet.
data Draft { areas: Areas, revision: Int, animals: Int, count: RawJson }

// It counts a snapshot before the write, so that others can go on recording. The history has
// whatever they change meanwhile.
fn keep(caller: Curator, request: Request, dig: Name, new: NewReport) -> Response {
  queries.check_names(request, [])
  draft = database.read(
    request,
    state => draft_of(state, dig, new),
  ) catch error.Error { status: 409, .. } {
    // This may be a repeat under an idempotency key, and only `write` can give the first reply.
    return database.write(request, caller, (_, _) => fail name_taken())
  }

  database.write(request, caller, (state, tx) => {
    access.check_role(tx, :curator)
    if state.reports.has((dig, new.name)) { fail name_taken() }

    report = KeptReport {
      selection: new.selection,
      areas: draft.areas,
      species: new.species,
      revision: draft.revision,
      animals: draft.animals,
      kept_by: tx.user_id,
      kept_at: tx.now,
    }

    state.reports.insert((dig, new.name), report)
    state.report_counts.insert((dig, new.name), draft.count.json())
    http.json_of(201, view(new.name, report, draft.count))
  })
}

fn name_taken() -> error.Error {
  error.conflict("a report in this dig has that name", code: "name_taken")
}

fn draft_of(state: State, dig: Str, new: NewReport) -> Draft {
  digs.check_exists(state, dig)
  if state.reports.has((dig, new.name)) { fail name_taken() }

  selection = state.selections.get((dig, new.selection))
    else fail error.new(422, "that selection isn't in this dig", code: "unknown_selection")
  counted = counts.count_in(state, Scope { dig, areas: selection.areas, only: new.species })
  count = json.encode_raw(counted)
  if count.text().size > max_count_bytes {
    fail error.new(413, "the count is too large to keep", code: "report_too_large")
  }

  Draft { areas: selection.areas, revision: state.revision, animals: counted.animals, count }
}

// Fails with 404 if the dig has no such report.
pub fn find(state: State, dig: Str, name: Str) -> KeptReport {
  state.reports.get((dig, name)) else fail error.not_found("there's no such report")
}

pub fn count_of(state: State, dig: Str, name: Str) -> RawJson {
  text = state.report_counts.get((dig, name)) else panic("a report is saved with its count")
  RawJson.read_json(text) else panic("a count is saved as JSON")
}

data ReportView is Json {
  name: Text,
  selection: Text,
  areas: List<Area>,
  species: Name?,
  kept_by: Text,
  kept_at: Moment,
  count: RawJson,
}

fn view(name: Str, report: KeptReport, take count: RawJson) -> ReportView {
  KeptReport { selection, areas, species, kept_by, kept_at, .. } = report
  ReportView { name, selection, areas, species, kept_by, kept_at, count }
}

fn show(_: Volunteer, request: Request, dig: Name, name: Name) -> ReportView {
  database.read(request, state => view(name, find(state, dig, name), count_of(state, dig, name)))
}

data Summary is Json {
  name: Text,
  selection: Text,
  species: Name?,
  kept_by: Text,
  kept_at: Moment,
  animals: Int,
}

fn list(_: Volunteer, request: Request, dig: Name, wanted: Wanted) -> Page<Summary> {
  database.read(request, state => {
    digs.check_exists(state, dig)
    paging.reply(
      state.reports.all().under(dig).page(wanted.from, wanted.limit, ((_, name), report) => {
        KeptReport { selection, species, kept_by, kept_at, animals, .. } = report
        Summary { name, selection, species, kept_by, kept_at, animals }
      })
    )
  })
}
