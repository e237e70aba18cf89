// The route that counts the animals in a selection. Nothing is cached: each count starts from the
// fragments as they are at that moment, and adds up each species' lower bound. A count that's kept
// is a report, and those are in reports.stet.
part counts_rules, counts_harms

import json { Json }
import server/http { Request }
import server/store
import server/verbs { Verbs }
import ./access { Volunteer }
import ./lower_bound { Group }
import ./grid
import ./names { Name }
import ./pieces { Description, Piece, Span }
import ./queries
import ./selections
import ./skeleton { Side, Template }
import ./state { Areas, database, Fragment, State }
import ./templates

pub fn add_routes(edit router: http.Router<Text>) {
  // A large dig can take seconds, and goes on behind other requests.
  router.with(http.Options { slow: :finish }, group => {
    group.read("GET /digs/:dig/selections/:name/count", show)
  })
}

// No animal is of two species, so `animals` is the sum of theirs.
pub data Count is Json { animals: Int, fragment_count: Int, species: List<SpeciesCount> }

pub data SpeciesCount { species: Text, animals: Int, fragment_count: Int, evidence: List<Evidence> }

// These fragments show that this many animals died at an age from `youngest` through `oldest`.
// With no `repeated`, it's one fragment that shows one animal.
pub data Evidence {
  animals: Int,
  youngest: Name,
  oldest: Name,
  repeated: Repeated?,
  fragments: List<Text>,
}

// A zone that all of the fragments have, and how many of it one body has.
pub data Repeated { bone: Name, zone: Name, side: Side?, per_body: Int }

data Only { species: Name? }
Only is http.Query { null_is_none = false }  // An empty name is refused, and isn't every species.

fn show(_: Volunteer, request: Request, dig: Name, name: Name, only: Only) -> Count {
  queries.check_names(request, ["species"])
  database.read(request, state => {
    areas = selections.find(state, dig, name).areas
    count_in(state, Scope { dig, areas, only: only.species })
  })
}

// What's to be counted. With no `only`, that's every species.
pub data Scope { dig: Text, areas: Areas, only: Name? }

// Returns whether a fragment of the scope's dig is to be counted.
pub fn Scope.takes_in(self, fragment: Fragment) -> Bool {
  claim result == is_in_scope(fragment, self)

  if @only is some(species) and species != fragment.species { return false }

  grid.covers(@areas, fragment.square, fragment.depth_cm)
}

// Fails with 422 if the one species to count has no template.
pub fn count_in(state: State, scope: Scope) -> Count {
  if scope.only is some(species) and not state.templates.has(species) {
    fail templates.unknown_species()
  }

  count_stored(state, scope) catch _ { panic("a stored fragment fits its template") }
}

// A stored fragment names something that its species' template lacks.
type Stranded {}

fn count_stored(state: State, scope: Scope) -> Count {
  claim if succeeds { sums_up(result, gather(state, scope), state) }
  claim if succeeds {
    every entry in result.species { is_established(entry, state, scope) }
  }

  // Whatever the routes have stored can be counted. The exceptions are the store's checks on
  // itself.
  claim if state.is_valid() { succeeds }
  claim terminates
  claim never panics except [
    store.panic_too_many_rows,
    store.panic_missing_row,
    store.panic_key_has_wrong_type,
  ]

  summarize(state, gather(state, scope))
}

// One species' fragments in a selection. A piece and its label have the same position. It has no
// copy of the template, since those of many species may be more than a request can hold.
data Found { pieces: List<Piece> = [], labels: List<Text> = [] }

// Visits each of the dig's fragments once, so one that's in several areas isn't counted again.
fn gather(state: State, scope: Scope) -> Map<Text, Found> {
  claim if succeeds { is_gathered(result, state, scope) }
  claim if succeeds { size_of(result) <= state.fragments.size() }
  claim if state.accepts_all_stored() { succeeds }

  var by_species = Map<Text, Found>()
  for row in state.fragments.all().under(scope.dig) {
    invariant every species: Text {
      if by_species.get(species) is some(it) {
        has_only_counted(it, species, state, scope)
          and every label in it.labels { not _rest.rows_left().has((scope.dig, label)) }
      }
    }

    invariant every label: Text {
      _rest.rows_left().has((scope.dig, label)) or has_if_counted(by_species, label, state, scope)
    }

    invariant size_of(by_species) + _rest.rows_left().size() <= state.fragments.size()

    fragment = row.value()
    prove state.fragments.row(row.key()) is some(stored) and identical(stored, fragment)
    prove if state.accepts_all_stored() { state.accepts(fragment) }
    if not scope.takes_in(fragment) { continue }

    label = row.key().1
    prove counted(state, scope, label) is some(chosen) and identical(chosen, fragment)
    piece = piece_of(state, fragment)
    edit found = by_species.get_or_insert(fragment.species, Found {})
    prove not found.labels.has(label)
    found.pieces.push(piece)
    found.labels.push(label)
    prove has_only_counted(found, fragment.species, state, scope)
  }

  by_species
}

fn piece_of(state: State, fragment: Fragment) -> Piece {
  claim succeeds == state.accepts(fragment)
  claim if succeeds {
    state.templates.row(fragment.species) is some(own)
      and pieces.is_faithful(own, fragment.seen, result)
  }

  piece = state.templates.read(fragment.species, template => {
    pieces.identify(template, fragment.seen) catch _ { fail Stranded {} }
  })

  piece else fail Stranded {}
}

fn summarize(state: State, by_species: Map<Text, Found>) -> Count {
  proved require every species, found in by_species {
    state.templates.row(species) is some(template) and is_countable(found, template)
  }

  proved require size_of(by_species) <= Int.max_value()

  claim never panics
  claim sums_up(result, by_species, state)
  claim every scope: Scope {
    if is_gathered(by_species, state, scope) {
      every entry in result.species { is_established(entry, state, scope) }
    }
  }

  var entries = by_species.map((species, found) => {
    template = state.templates.get(species) else panic("a species that was found has a template")
    count_species(species, template, found)
  })

  spec unsorted = entries
  prove entries.all_distinct(entry => entry.species)
  prove every entry in entries {
    by_species.get(entry.species) is some(found)
      and state.templates.row(entry.species) is some(template)
      and is_count_of(entry, found, template)
  }

  prove every entry in entries { 0 <= entry.animals <= entry.fragment_count }
  prove entries.sum(entry => entry.fragment_count) == size_of(by_species)
  entries.sort_by(it => it.species[..])
  proof permutation_distinct(unsorted, entries, entry => entry.species)
  prove every entry in entries { 0 <= entry.animals <= entry.fragment_count }
  prove entries.sum(entry => entry.animals)
    <= entries.sum(entry => entry.fragment_count)
    <= Int.max_value()
  Count {
    animals: entries.sum(it => it.animals),
    fragment_count: entries.sum(it => it.fragment_count),
    species: entries,
  }
}

fn count_species(species: Str, template: Template, found: Found) -> SpeciesCount {
  proved require is_countable(found, template)

  claim never panics
  claim 0 <= result.animals <= result.fragment_count == found.labels.size
  claim result.species == species and is_count_of(result, found, template)
  claim every state: State, scope: Scope {
    if state.templates.row(species) == template and has_only_counted(found, species, state, scope) {
      is_established(result, state, scope)
    }
  }

  least = lower_bound.minimum(template, found.pieces)
  proof lower_bound.each_group_holds(template, found.pieces, least.groups, template.ages.size)
  SpeciesCount {
    species,
    animals: least.animals,
    fragment_count: found.labels.size,
    evidence: least.groups.map(group => evidence(group, template, found)),
  }
}

fn evidence(group: Group, template: Template, found: Found) -> Evidence {
  proved require group.animals > 0, group.ages.oldest < template.ages.size
  proved require lower_bound.is_borne_out(template, found.pieces, group)

  claim result.animals == group.animals
  claim template.ages.find(result.youngest) == group.ages.youngest
  claim template.ages.find(result.oldest) == group.ages.oldest
  claim needs_its_animals(result, template)
  claim every species: Text, state: State, scope: Scope {
    if state.templates.row(species) == template and has_only_counted(found, species, state, scope) {
      lists_truly(result, species, template, state, scope)
    }
  }

  proof ages_keep_their_order(template, group.ages)
  Evidence {
    animals: group.animals,
    youngest: template.ages[group.ages.youngest],
    oldest: template.ages[group.ages.oldest],
    repeated: repeated(group.feature, template),
    fragments: lower_bound.witnesses(group, found.pieces).map(at => found.labels[at]),
  }
}

fn repeated(feature: lower_bound.Feature, template: Template) -> Repeated? {
  :part(part) = feature else return none
  bone = template.bones[part.bone]
  Repeated {
    bone: bone.name,
    zone: bone.zones[part.zone],
    side: part.side,
    per_body: bone.per_body(part.side),
  }
}
