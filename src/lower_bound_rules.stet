// What a bound means, for the claims in lower_bound.stet. None of this runs, and it shares no
// function with the code that it judges.
part of lower_bound

// Returns how many of a part one body has.
spec fn in_one_body(template: Template, part: Part) -> Int {
  claim result >= 0

  bone = template.bones.get(part.bone) else return 0
  match part.side {
    some(:left) => bone.left
    some(:right) => bone.right
    some(:midline) => bone.midline
    none => bone.left + bone.right + bone.midline
  }
}

spec fn shows(piece: Piece, feature: Feature) -> Bool {
  match feature {
    :any_bone => true
    :part(part) => piece.bone == part.bone
      and piece.zones[part.zone]
      and (part.side is none or part.side == piece.side)
  }
}

spec fn is_inside(inner: Span, outer: Span) -> Bool {
  inner.youngest >= outer.youngest and inner.oldest <= outer.oldest
}

spec fn showing(pieces: [Piece], feature: Feature, ages: Span) -> Int {
  pieces.count(piece => shows(piece, feature) and is_inside(piece.ages, ages))
}

// Returns whether this many pieces that share a feature need at least this many animals, because
// one fewer wouldn't have room for them.
spec fn takes(template: Template, feature: Feature, found: Int, animals: Int) -> Bool {
  animals <= 0 or match feature {
    :any_bone => animals == 1 and found >= 1
    :part(part) =>
      in_one_body(template, part) > 0 and (animals - 1) * in_one_body(template, part) < found
  }
}

pub spec fn is_borne_out(template: Template, pieces: [Piece], group: Group) -> Bool {
  takes(template, group.feature, showing(pieces, group.feature, group.ages), group.animals)
}

// Returns whether the pieces bear out every group, and the groups' ages are in order, apart, and
// among the first `age_count`.
spec fn is_argument(template: Template, pieces: [Piece], groups: [Group], age_count: Int) -> Bool {
  last = groups.last() else return true
  last.ages.oldest < age_count
    and is_borne_out(template, pieces, last)
    and is_argument(template, pieces, groups[..groups.size - 1], last.ages.youngest)
}

// Says the same of each group, without the recursion.
pub proof fn each_group_holds(
  template: Template,
  pieces: [Piece],
  groups: [Group],
  age_count: Int,
) {
  require is_argument(template, pieces, groups, age_count)

  claim every group in groups {
    is_borne_out(template, pieces, group) and group.ages.oldest < age_count
  }

  claim every i in 1..groups.size { groups[i - 1].ages.oldest < groups[i].ages.youngest }

  if groups.last() is some(last) {
    each_group_holds(template, pieces, groups[..groups.size - 1], last.ages.youngest)
  }
}

spec fn total(groups: [Group]) -> Int { groups.sum(group => group.animals) }

// Returns whether the bound's groups establish it, and no other groups would establish more.
spec fn is_best(template: Template, pieces: [Piece], bound: Bound, age_count: Int) -> Bool {
  is_argument(template, pieces, bound.groups, age_count)
    and bound.animals == total(bound.groups)
    and every other: [Group] {
      if is_argument(template, pieces, other, age_count) { total(other) <= bound.animals }
    }
}

spec fn tallied(by_ages: Tally, ages: Span) -> Int {
  by_ages.entry_list().sum(entry => if is_inside(entry.key, ages) { entry.value } else { 0 })
}

spec fn tallied_for(tallies: Map<Feature, Tally>, feature: Feature, ages: Span) -> Int {
  if tallies.get(feature) is some(by_ages) { tallied(by_ages, ages) } else { 0 }
}

// Returns whether no feature takes more than `most` animals within these ages.
spec fn beats_all(template: Template, pieces: [Piece], ages: Span, most: Int) -> Bool {
  every feature: Feature, animals: Int {
    if takes(template, feature, showing(pieces, feature, ages), animals) { animals <= most }
  }
}

// Returns whether a body has each piece's bone, on its side.
pub spec fn has_bones_of(template: Template, pieces: [Piece]) -> Bool {
  every piece in pieces {
    in_one_body(template, Part { bone: piece.bone, zone: 0, side: piece.side }) > 0
  }
}

spec fn is_in_body(template: Template, feature: Feature) -> Bool {
  if feature is :part(part) { in_one_body(template, part) > 0 } else { true }
}
