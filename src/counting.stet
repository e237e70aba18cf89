// The minimum number of individuals of one species.
//
// Take the pieces whose animals must have died within some span of ages. If 3 of them have the head
// of a left femur, and a body has 1, then at least 3 animals died within that span. Spans that
// don't overlap can't share an animal, so their numbers add up. The count is the best such sum.
import ./pieces { Piece, Span }
import ./skeleton { max_zones, Side, Template }

// One zone of one bone, on one side. With no side, it's that zone on all sides together, which is
// how a piece of unknown side is counted.
pub data Part { bone: Size, zone: Size, side: Side? }

// What some pieces have in common. Even one with no zones shows that there was an animal.
pub type Feature = any_bone | part(Part)

// The pieces that have `feature`, and whose ages lie within `ages`, took this many animals.
pub data Group { feature: Feature, ages: Span, animals: Size }

// The groups go from youngest to oldest, and their ages don't overlap.
pub data Count { animals: Size = 0, groups: List<Group> = [] }

// The pieces have to come from `identify`, with this template.
pub fn minimum(template: Template, pieces: [Piece]) -> Count {
  tallies = tally(pieces)

  // best[n] is the best count that uses only the first n ages.
  var best: List<Count> = [Count {}]
  for oldest in 0..template.ages.size {
    var chosen = best[oldest]

    // The narrowest span comes first, so that it wins a tie.
    for youngest in reverse 0..oldest + 1 {
      group = strongest_group(template, tallies, Span { youngest, oldest })
      younger = best[youngest]
      if younger.animals + group.animals > chosen.animals {
        chosen = Count {
          animals: younger.animals + group.animals,
          groups: younger.groups + [group],
        }
      }
    }

    best.push(chosen)
  }

  best[template.ages.size]
}

// Returns the positions of the pieces that establish a group.
pub fn witnesses(group: Group, pieces: [Piece]) -> List<Size> {
  var found = List<Size>()
  for at, piece in pieces {
    if lies_within(piece.ages, group.ages) and has_feature(piece, group.feature) {
      found.push(at)
      if group.feature is :any_bone { break }
    }
  }

  found
}

// How many pieces there are with each span of ages. A bone has few stages, so this stays small
// however many pieces there are.
type Tally = Map<Span, Int>

fn tally(pieces: [Piece]) -> Map<Feature, Tally> {
  var tallies = Map<Feature, Tally>()
  for piece in pieces {
    for feature in features_of(piece) {
      tallies.get_or_insert(feature, Map()).increment(piece.ages)
    }
  }

  tallies
}

fn features_of(piece: Piece) -> List<Feature> {
  var features: List<Feature> = [:any_bone]
  for zone in 0..max_zones {
    if not piece.zones[zone] { continue }
    if piece.side is not none {
      features.push(:part(Part { bone: piece.bone, zone, side: piece.side }))
    }

    features.push(:part(Part { bone: piece.bone, zone, side: none }))
  }

  features
}

fn has_feature(piece: Piece, feature: Feature) -> Bool {
  :part(part) = feature else return true
  piece.bone == part.bone
    and piece.zones[part.zone]
    and (part.side is none or part.side == piece.side)
}

fn lies_within(inner: Span, outer: Span) -> Bool {
  outer.youngest <= inner.youngest and inner.oldest <= outer.oldest
}

// Returns the group that takes the most animals within these ages, which may be 0.
fn strongest_group(template: Template, tallies: Map<Feature, Tally>, ages: Span) -> Group {
  var strongest = Group { feature: :any_bone, ages, animals: 0 }
  for feature, by_ages in tallies {
    animals = animals_needed(template, feature, pieces_within(by_ages, ages))
    if animals > strongest.animals { strongest = Group { feature, ages, animals } }
  }

  strongest
}

fn pieces_within(by_ages: Tally, ages: Span) -> Int {
  var found = 0
  for span, number in by_ages {
    if lies_within(span, ages) { found += number }
  }

  found
}

fn animals_needed(template: Template, feature: Feature, found: Int) -> Int {
  match feature {
    :any_bone => min(found, 1)
    :part(part) => found.ceil_div(template.bones[part.bone].per_body(part.side))
  }
}
