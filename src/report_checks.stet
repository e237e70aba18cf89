// The routes by which a reader checks a report: what it counted, and what has changed since.
import error
import json { Json }
import server/http { Request }
import server/verbs { Verbs }
import ./access { Volunteer }
import ./counts { Scope }
import ./fragments { FragmentView }
import ./names { Name }
import ./paging { Page, Wanted }
import ./past
import ./reports
import ./skeleton { Template }
import ./state { database, Fragment, KeptReport, State }

pub fn add_routes(edit router: http.Router<Text>) {
  // One page may pass over all of a dig's history.
  router.with(http.Options { slow: :finish }, group => {
    group.read("GET /digs/:dig/reports/:name/fragments", list_fragments)
    group.read("GET /digs/:dig/reports/:name/templates/:species", show_template)
    group.read("GET /digs/:dig/reports/:name/changes", list_changes)
  })
}

fn scope_of(dig: Str, take report: KeptReport) -> Scope {
  Scope { dig, areas: report.areas, only: report.species }
}

// Of the records at a report's revision, its scope takes in just the ones that its count was given.
pub proof fn takes_in_what_was_counted(
  state: State,
  scope: Scope,
  report: KeptReport,
  label: Text,
) {
  require report.areas == scope.areas, report.species == scope.only

  claim (counts.counted(state, scope, label) is not none)
    == (state.fragments.row((scope.dig, label)) is some(fragment)
      and scope_of(scope.dig, report).takes_in(fragment))
}

fn list_fragments(
  _: Volunteer,
  request: Request,
  dig: Name,
  name: Name,
  wanted: Wanted,
) -> Page<FragmentView> {
  database.read(request, state => {
    report = reports.find(state, dig, name)
    (revision, scope) = (report.revision, scope_of(dig, report))
    cursors = paging.Cursors { list: "{dig}_{name}" }
    after = cursors.position(wanted) else ""
    found = past.fragments_at(state, dig, revision, after, wanted.limit + 1, (label, fragment) => {
      if not scope.takes_in(fragment) { return none }
      some(fragments.view(label, fragment))
    })

    cursors.page(found, wanted, item => item.label)
  })
}

// The part of a count that says which species it lists.
data Listed is Json { species: List<ListedSpecies> }
data ListedSpecies { species: Text }

fn counted_species(state: State, dig: Str, name: Str) -> Set<Text> {
  listed = reports.count_of(state, dig, name).decode<Listed>() catch _ {
    panic("a count lists its species")
  }

  Set.of(listed.species.map(it => it.species))
}

fn show_template(_: Volunteer, request: Request, dig: Name, name: Name, species: Name) -> Template {
  database.read(request, state => {
    report = reports.find(state, dig, name)
    if not counted_species(state, dig, name).has(species) {
      fail error.not_found("the report didn't count that species")
    }

    past.template_at(state, species, report.revision)
  })
}

data Difference { label: Text, then: FragmentView?, now: FragmentView? }
Difference is Json { writes_null = true }

// `revised` has the species in the count whose templates differ from the ones that it used.
data Changes { items: List<Difference>, next: Text?, revised: List<Text> }
Changes is Json { writes_null = true }

fn list_changes(_: Volunteer, request: Request, dig: Name, name: Name, wanted: Wanted) -> Changes {
  database.read(request, state => {
    report = reports.find(state, dig, name)
    (revision, scope) = (report.revision, scope_of(dig, report))
    page = past.labels_changed_since(state, dig, revision, wanted, (label, then, now) => {
      difference(scope, label, then, now)
    })

    // A count may take 60 MB, so it's only read if some template differs.
    var edited = past.species_edited_since(state, revision)
    if not edited.is_empty() {
      counted = counted_species(state, dig, name)
      edited.retain(species => counted.has(species))
    }

    Changes { items: page.items, next: page.next, revised: edited }
  })
}

fn difference(scope: Scope, label: Str, then: Fragment?, now: Fragment?) -> Difference? {
  if then == now { return none }

  is_relevant = (then is some(earlier) and scope.takes_in(earlier))
    or (now is some(present) and scope.takes_in(present))
  if not is_relevant { return none }

  Difference {
    label,
    then: then.map(it => fragments.view(label, it)),
    now: now.map(it => fragments.view(label, it)),
  }
}
