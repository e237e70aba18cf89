// The routes by which a reader checks a report: what it counted, and what has changed since.
import error
import json { Json }
import server/http { Request }
import server/verbs { Verbs }
import ./access { Volunteer }
import ./counts
import ./fragments { FragmentView }
import ./grid
import ./names { Name }
import ./paging { Page, Wanted }
import ./past
import ./reports
import ./skeleton { Template }
import ./state { database, Fragment, KeptReport, State }

pub fn add_routes(edit router: http.Router<Text>) {
  // One page may pass over all of a dig's history.
  router.with(http.Options { slow: :finish }, group => {
    group.read("GET /digs/:dig/reports/:name/fragments", list_fragments)
    group.read("GET /digs/:dig/reports/:name/templates/:species", show_template)
    group.read("GET /digs/:dig/reports/:name/changes", list_changes)
  })
}

// Returns whether there's a record, and it's within the report's areas and species.
fn takes_in(report: KeptReport, record: Fragment?) -> Bool {
  fragment = record else return false
  (report.species is none or report.species == fragment.species)
    and grid.covers(report.areas, fragment.square, fragment.depth_cm)
}

// Of the records at a report's revision, it takes in just the ones that its count was given.
pub proof fn takes_in_what_was_counted(
  state: State,
  scope: counts.Scope,
  report: KeptReport,
  label: Text,
) {
  require report.areas == scope.selection.areas, report.species == scope.only

  claim takes_in(report, state.fragments.row((scope.dig, label)))
    == (counts.counted(state, scope, label) is not none)
}

fn list_fragments(
  _: Volunteer,
  request: Request,
  dig: Name,
  name: Name,
  wanted: Wanted,
) -> Page<FragmentView> {
  database.read(request, state => {
    report = reports.find(state, dig, name)
    cursors = paging.Cursors { list: "{dig}_{name}" }
    after = cursors.position(wanted) else ""
    found = past.fragments_at(
      state,
      dig,
      report.revision,
      after,
      wanted.limit + 1,
      (label, record) => {
        if not takes_in(report, record) { return none }
        some(fragments.view(label, record))
      },
    )

    cursors.page(found, wanted, item => item.label)
  })
}

// The part of a count that says which species it lists.
data Listed is Json { species: List<ListedSpecies> }
data ListedSpecies { species: Text }

fn counted_species(state: State, dig: Str, name: Str) -> Set<Text> {
  listed = reports.count_of(state, dig, name).decode<Listed>() catch _ {
    panic("a count lists its species")
  }

  Set.of(listed.species.map(it => it.species))
}

fn show_template(_: Volunteer, request: Request, dig: Name, name: Name, species: Name) -> Template {
  database.read(request, state => {
    report = reports.find(state, dig, name)
    if not counted_species(state, dig, name).has(species) {
      fail error.not_found("the report didn't count that species")
    }

    past.template_at(state, species, report.revision)
  })
}

data Difference { label: Text, then: FragmentView?, now: FragmentView? }
Difference is Json { writes_null = true }

// `revised` has the species in the count whose templates differ from the ones that it used.
data Changes { items: List<Difference>, next: Text?, revised: List<Text> }
Changes is Json { writes_null = true }

fn list_changes(_: Volunteer, request: Request, dig: Name, name: Name, wanted: Wanted) -> Changes {
  database.read(request, state => {
    report = reports.find(state, dig, name)
    page = past.labels_changed_since(state, dig, report.revision, wanted, (label, then, now) => {
      difference(report, label, then, now)
    })

    // A count may take 60 MB, so it's only read if some template differs.
    var revised = past.species_edited_since(state, report.revision)
    if not revised.is_empty() {
      counted = counted_species(state, dig, name)
      revised.retain(species => counted.has(species))
    }

    Changes { items: page.items, next: page.next, revised }
  })
}

fn difference(report: KeptReport, label: Str, then: Fragment?, now: Fragment?) -> Difference? {
  if then == now or not (takes_in(report, then) or takes_in(report, now)) { return none }

  Difference {
    label,
    then: then.map(it => fragments.view(label, it)),
    now: now.map(it => fragments.view(label, it)),
  }
}
