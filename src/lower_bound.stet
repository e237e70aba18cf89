// The minimum number of individuals of one species.
//
// Take the pieces whose animals must have died within some span of ages. If 3 of them have the head
// of a left femur, and a body has 1, then at least 3 animals died within that span. Spans that
// don't overlap can't share an animal, so their numbers add up. The count is the best such sum.
part lower_bound_rules, lower_bound_harms

import ./pieces { Age, Piece, Span }
import ./skeleton { max_zones, Side, Template }

// A position in a bone's `zones`.
pub type Zone = Int where 0 <= it < max_zones

// One zone of one bone, on one side. With no side, it's that zone on all sides together, which is
// how a piece of unknown side is counted.
pub data Part { bone: Size, zone: Zone, side: Side? }

// What some pieces have in common. Even one with no zones shows that there was an animal.
pub type Feature = any_bone | part(Part)

// The pieces that have `feature`, and whose ages lie within `ages`, took this many animals.
pub data Group { feature: Feature, ages: Span, animals: Size }

// The groups go from youngest to oldest, and their ages don't overlap.
pub data Bound { animals: Size = 0, groups: List<Group> = [] }

// The pieces have to come from `identify`, with this template.
pub fn minimum(template: Template, pieces: [Piece]) -> Bound {
  proved require has_bones_of(template, pieces)

  claim never panics
  claim is_best(template, pieces, result, template.ages.size)
  claim result.animals <= pieces.size
  claim every group in result.groups { group.animals > 0 }

  tallies = tally(pieces)

  // best[n] is the best bound that uses only the first n ages.
  var best: List<Bound> = [Bound {}]
  for oldest in 0..template.ages.size {
    invariant best.size == oldest + 1
    invariant every n, bound in best { is_best(template, pieces, bound, n) }
    invariant every bound in best { bound.animals <= best[oldest].animals <= pieces.size }
    invariant every bound in best {
      every it in bound.groups { it.animals > 0 }
    }

    var chosen = best[oldest]

    // The narrowest span comes first, so that it wins a tie.
    for youngest in reverse 0..oldest + 1 {
      invariant is_argument(template, pieces, chosen.groups, oldest + 1)
      invariant chosen.animals == total(chosen.groups) >= best[oldest].animals
      invariant every it in chosen.groups { it.animals > 0 }
      invariant every done in youngest..oldest + 1 {
        beats_all(
          template,
          pieces,
          Span { youngest: done, oldest },
          chosen.animals - best[done].animals,
        )
      }

      group = strongest_group(template, tallies, Span { youngest, oldest })
      younger = best[youngest]
      if younger.animals + group.animals > chosen.animals {
        chosen = Bound {
          animals: younger.animals + group.animals,
          groups: younger.groups + [group],
        }
      }
    }

    // Any other argument either leaves out the age `oldest`, or its last group ends there, and the
    // rest of it is an argument about younger ages.
    prove is_best(template, pieces, chosen, oldest + 1) by {
      prove every other: [Group] {
        if is_argument(template, pieces, other, oldest + 1) { total(other) <= chosen.animals }
      }
    }

    proof argument_fits_pieces(template, pieces, chosen.groups, oldest + 1)
    best.push(chosen)
  }

  best[template.ages.size]
}

// Returns the positions of the pieces that establish a group.
pub fn witnesses(group: Group, pieces: [Piece]) -> List<Size> {
  claim every at in result {
    at < pieces.size and shows(pieces[at], group.feature) and is_inside(pieces[at].ages, group.ages)
  }

  claim every i in 1..result.size { result[i - 1] < result[i] }
  claim result.size == match group.feature {
    :any_bone => min(showing(pieces, group.feature, group.ages), 1)
    :part(_) => showing(pieces, group.feature, group.ages)
  }

  var found = List<Size>()
  for at, piece in pieces {
    if lies_within(piece.ages, group.ages) and has_feature(piece, group.feature) {
      found.push(at)
      if group.feature is :any_bone { break }
    }
  }

  found
}

// How many pieces there are with each span of ages. A bone has few stages, so this stays small
// however many pieces there are.
type Tally = Map<Span, Size>

fn tally(pieces: [Piece]) -> Map<Feature, Tally> {
  claim never panics
  claim every feature, _ in result {
    any piece in pieces { shows(piece, feature) }
  }

  claim every feature: Feature, ages: Span {
    tallied_for(result, feature, ages) == showing(pieces, feature, ages)
  }

  var tallies = Map<Feature, Tally>()
  for piece in pieces { add_piece(edit tallies, piece) }

  tallies
}

fn add_piece(edit tallies: Map<Feature, Tally>, piece: Piece) {
  proved require every feature: Feature {
    tallied_for(tallies, feature, piece.ages) < Size.largest()
  }

  claim never panics
  claim every feature, _ in tallies { (old tallies).has(feature) or shows(piece, feature) }
  claim every feature: Feature, ages: Span {
    tallied_for(tallies, feature, ages)
      == tallied_for(old tallies, feature, ages)
        + Int(shows(piece, feature) and is_inside(piece.ages, ages))
  }

  features = features_of(piece)
  for at, added in features {
    invariant every feature: Feature, ages: Span {
      tallied_for(tallies, feature, ages)
        == tallied_for(old tallies, feature, ages)
          + if is_inside(piece.ages, ages) { features[..at].count(it => it == feature) } else { 0 }
    }

    add_one(edit tallies.get_or_insert(added, Map()), piece.ages)
  }
}

fn add_one(edit by_ages: Tally, added: Span) {
  proved require tallied(by_ages, added) < Size.largest()

  claim never panics
  claim every ages: Span {
    tallied(by_ages, ages) == tallied(old by_ages, ages) + Int(is_inside(added, ages))
  }

  by_ages.get_or_insert(added, 0) += 1
}

fn features_of(piece: Piece) -> List<Feature> {
  claim every feature: Feature {
    result.count(it => it == feature) == Int(shows(piece, feature))
  }

  var features: List<Feature> = [:any_bone]
  for zone in 0..max_zones {
    invariant every feature: Feature {
      features.count(it => it == feature)
        == Int(shows(piece, feature) and not (feature is :part(part) and part.zone >= zone))
    }

    if not piece.zones[zone] { continue }
    if piece.side is not none {
      features.push(:part(Part { bone: piece.bone, zone, side: piece.side }))
    }

    features.push(:part(Part { bone: piece.bone, zone, side: none }))
  }

  features
}

fn has_feature(piece: Piece, feature: Feature) -> Bool {
  :part(part) = feature else return true
  piece.bone == part.bone
    and piece.zones[part.zone]
    and (part.side is none or part.side == piece.side)
}

fn lies_within(inner: Span, outer: Span) -> Bool {
  outer.youngest <= inner.youngest and inner.oldest <= outer.oldest
}

// Returns the group that takes the most animals within these ages, which may be 0.
fn strongest_group(template: Template, tallies: Map<Feature, Tally>, ages: Span) -> Group {
  proved require every feature, by_ages in tallies {
    is_in_body(template, feature) and tallied(by_ages, ages) <= Size.largest()
  }

  claim never panics
  claim result.ages == ages
  claim takes(template, result.feature, tallied_for(tallies, result.feature, ages), result.animals)
  claim every feature: Feature, animals: Int {
    if takes(template, feature, tallied_for(tallies, feature, ages), animals) {
      animals <= result.animals
    }
  }

  var strongest = Group { feature: :any_bone, ages, animals: 0 }
  for feature, by_ages in tallies {
    animals = animals_needed(template, feature, pieces_within(by_ages, ages))
    if animals > strongest.animals { strongest = Group { feature, ages, animals } }
  }

  strongest
}

fn pieces_within(by_ages: Tally, ages: Span) -> Int {
  proved require tallied(by_ages, ages) <= Size.largest()

  claim never panics
  claim result == tallied(by_ages, ages)

  var found = 0
  for span, number in by_ages {
    if lies_within(span, ages) { found += number }
  }

  found
}

fn animals_needed(template: Template, feature: Feature, found: Int) -> Int {
  claim every animals: Int {
    takes(template, feature, found, animals) == (animals <= max(result, 0))
  }

  match feature {
    :any_bone => min(found, 1)
    :part(part) => found.ceil_div(template.bones[part.bone].per_body(part.side))
  }
}
