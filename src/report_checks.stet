// The routes by which a reader checks a report: what it counted, and what has changed since.
import error
import json { Json }
import server/http { Request }
import server/verbs { Verbs }
import ./access { Volunteer }
import ./counts
import ./fragments { FragmentView }
import ./grid
import ./names { Name }
import ./paging { Page, Wanted }
import ./reports
import ./skeleton { Template }
import ./state { database, Fragment, KeptReport, State }

pub fn add_routes(edit router: http.Router<Text>) {
  // One page may pass over all of a dig's history.
  router.with(http.Options { slow: :finish }, group => {
    group.read("GET /digs/:dig/reports/:name/fragments", list_fragments)
    group.read("GET /digs/:dig/reports/:name/templates/:species", show_template)
    group.read("GET /digs/:dig/reports/:name/changes", list_changes)
  })
}

// Returns whether there's a record, and it's within the report's areas and species.
fn takes_in(report: KeptReport, record: Fragment?) -> Bool {
  fragment = record else return false
  (report.species is none or report.species == fragment.species)
    and grid.covers(report.areas, fragment.square, fragment.depth_cm)
}

// Of the records at a report's revision, it takes in just the ones that its count was given.
pub proof fn takes_in_what_was_counted(
  state: State,
  scope: counts.Scope,
  report: KeptReport,
  label: Text,
) {
  require report.areas == scope.selection.areas, report.species == scope.only

  claim takes_in(report, state.fragments.row((scope.dig, label)))
    == (counts.counted(state, scope, label) is not none)
}

fn list_fragments(
  _: Volunteer,
  request: Request,
  dig: Name,
  name: Name,
  wanted: Wanted,
) -> Page<FragmentView> {
  database.read(request, state => {
    report = reports.find(state, dig, name)
    cursors = paging.Cursors { list: "{dig}_{name}" }
    var found = List<FragmentView>(), label: Text = cursors.position(wanted) else ""
    while found.size <= wanted.limit {
      label = label_after(state, dig, label) else break
      fragment = state.fragment_at((dig, label), report.revision) else continue
      if takes_in(report, fragment) { found.push(fragments.view(label, fragment)) }
    }

    cursors.page(found, wanted, item => item.label)
  })
}

// Returns the next label that the dig has ever used. One that was removed is only in the history,
// and one that hasn't changed since before history was kept isn't there.
fn label_after(state: State, dig: Str, label: Str) -> Text? {
  present = state.fragments.all().under(dig).after((dig, label)).limit(1).map(row => row.key().1)
  changed = state.history.all().under(dig).after((dig, label)).limit(1).map(row => row.key().1)
  (present + changed).min()
}

// The part of a count that says which species it lists.
data Listed is Json { species: List<ListedSpecies> }
data ListedSpecies { species: Text }

fn counted_species(state: State, dig: Str, name: Str) -> Set<Text> {
  listed = reports.count_of(state, dig, name).decode<Listed>() catch _ {
    panic("a count lists its species")
  }

  Set.of(listed.species.map(it => it.species))
}

fn show_template(_: Volunteer, request: Request, dig: Name, name: Name, species: Name) -> Template {
  database.read(request, state => {
    report = reports.find(state, dig, name)
    if not counted_species(state, dig, name).has(species) {
      fail error.not_found("the report didn't count that species")
    }

    state.template_at(species, report.revision)
  })
}

data Difference { label: Text, then: FragmentView?, now: FragmentView? }
Difference is Json { writes_null = true }

// `revised` has the species in the count whose templates differ from the ones that it used.
data Changes { items: List<Difference>, next: Text?, revised: List<Text> }
Changes is Json { writes_null = true }

fn list_changes(_: Volunteer, request: Request, dig: Name, name: Name, wanted: Wanted) -> Changes {
  database.read(request, state => {
    report = reports.find(state, dig, name)
    rows = state.history.all().under(dig)
    page = rows.page(wanted.from, wanted.limit, ((_, label, revision), change) => {
      // A label is listed at its first change since the report, which replaced its record then.
      if revision <= report.revision { return none }
      since = state.history.all().after((dig, label, report.revision))
      if since.before((dig, label, revision)).count() > 0 { return none }

      difference(report, label, change.replaced, state.fragments.get((dig, label)))
    })

    // A count may take 60 MB, so it's only read if some template differs.
    var revised = state.revised_since(report.revision)
    if not revised.is_empty() {
      counted = counted_species(state, dig, name)
      revised.retain(species => counted.has(species))
    }

    Changes { items: page.items, next: page.next, revised }
  })
}

fn difference(report: KeptReport, label: Str, then: Fragment?, now: Fragment?) -> Difference? {
  if then == now or not (takes_in(report, then) or takes_in(report, now)) { return none }

  Difference {
    label,
    then: then.map(it => fragments.view(label, it)),
    now: now.map(it => fragments.view(label, it)),
  }
}
