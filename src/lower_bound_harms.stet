// The proofs that a count never overstates, and never falls as finds are added.
part of lower_bound

// Where a piece really came from. `animal` is a position in the herd.
pub data Origin { piece: Piece, animal: Int, side: Side }

// Returns whether animals that died at the ages in `herd` could have left these pieces. Each piece
// agrees with its animal's age and with its side, and no animal has a zone more often than a body
// has that bone on that side. Pieces with no zone in common may be one bone's.
pub spec fn could_leave(template: Template, herd: [Int], origins: [Origin]) -> Bool {
  (every origin in origins { agrees(origin, herd) })
    and every animal: Int, bone: Size, zone: Zone, side: Side {
      uses_of(origins, animal, Part { bone, zone, side })
        <= in_one_body(template, Part { bone, zone, side })
    }
}

spec fn agrees(origin: Origin, herd: [Int]) -> Bool {
  0 <= origin.animal < herd.size
    and origin.piece.ages.youngest <= herd[origin.animal] <= origin.piece.ages.oldest
    and (origin.piece.side is none or origin.piece.side == origin.side)
}

spec fn uses_of(origins: [Origin], animal: Int, part: Part) -> Int {
  origins.count(
    it => it.animal == animal
      and it.piece.bone == part.bone
      and it.piece.zones[part.zone]
      and part.side == it.side
  )
}

// Any herd that could have left the pieces, and perhaps others too, is at least as large as the
// count.
pub proof fn never_overstates(template: Template, pieces: [Piece], herd: [Int], origins: [Origin]) {
  require has_bones_of(template, pieces)
  require shows_as_much(origins.map(origin => origin.piece), pieces)
  require could_leave(template, herd, origins)

  claim if minimum(template, pieces) returns bound { bound.animals <= herd.size }

  if minimum(template, pieces) returns bound {
    argument_survives(
      template,
      pieces,
      origins.map(origin => origin.piece),
      bound.groups,
      template.ages.size,
    )
    argument_fits_herd(template, herd, origins, bound.groups, template.ages.size)
  }
}

// The spec's own case: two pieces that could be one bone, from this side of an animal of this age.
pub proof fn one_bone_is_one_animal(template: Template, pieces: [Piece], side: Side, age: Age) {
  require pieces.size == 2, pieces[0].bone == pieces[1].bone
  require in_one_body(template, Part { bone: pieces[0].bone, zone: 0, side }) >= 1
  require every zone in 0..max_zones { not (pieces[0].zones[zone] and pieces[1].zones[zone]) }
  require every piece in pieces { agrees(Origin { piece, animal: 0, side }, [age]) }

  claim if minimum(template, pieces) returns bound { bound.animals <= 1 }

  origins = [
    Origin { piece: pieces[0], animal: 0, side },
    Origin { piece: pieces[1], animal: 0, side },
  ]
  never_overstates(template, pieces, [age], origins)
}

// Groups that are apart in age are about different animals.
proof fn argument_fits_herd(
  template: Template,
  herd: [Int],
  origins: [Origin],
  groups: [Group],
  age_count: Int,
) {
  require could_leave(template, herd, origins)
  require is_argument(template, origins.map(origin => origin.piece), groups, age_count)

  claim total(groups) <= herd.count(age => age < age_count)

  if groups.last() is some(last) {
    argument_fits_herd(template, herd, origins, groups[..groups.size - 1], last.ages.youngest)
    group_fits_herd(template, herd, origins, last)
  }
}

spec fn aged(herd: [Int], ages: Span) -> Int {
  herd.count(age => ages.youngest <= age <= ages.oldest)
}

proof fn group_fits_herd(template: Template, herd: [Int], origins: [Origin], group: Group) {
  require could_leave(template, herd, origins)
  require takes(
    template,
    group.feature,
    showing(origins.map(origin => origin.piece), group.feature, group.ages),
    group.animals,
  )

  claim group.animals <= aged(herd, group.ages)

  if group.feature is :part(part) {
    first_animals_have_room(template, herd, origins, part, group.ages, herd.size)
  }
}

// Returns how many of a group's pieces came from the first `n` animals.
spec fn left_by_first(origins: [Origin], n: Int, feature: Feature, ages: Span) -> Int {
  origins.count(it => it.animal < n and shows(it.piece, feature) and is_inside(it.piece.ages, ages))
}

proof fn first_animals_have_room(
  template: Template,
  herd: [Int],
  origins: [Origin],
  part: Part,
  ages: Span,
  n: Int,
) {
  require could_leave(template, herd, origins), 0 <= n <= herd.size

  claim left_by_first(origins, n, :part(part), ages)
    <= aged(herd[..n], ages) * in_one_body(template, part)

  if n > 0 {
    first_animals_have_room(template, herd, origins, part, ages, n - 1)
    one_more_animal(herd, origins, part, ages, n - 1)
    prove uses_of(origins, n - 1, Part { ..part, side: :left })
      <= in_one_body(template, Part { ..part, side: :left })
    prove uses_of(origins, n - 1, Part { ..part, side: :right })
      <= in_one_body(template, Part { ..part, side: :right })
    prove uses_of(origins, n - 1, Part { ..part, side: :midline })
      <= in_one_body(template, Part { ..part, side: :midline })
  }
}

// An animal adds pieces to a group only if it's of the group's ages, and then no more than it has.
proof fn one_more_animal(herd: [Int], origins: [Origin], part: Part, ages: Span, animal: Int) {
  require 0 <= animal < herd.size, every origin in origins { agrees(origin, herd) }

  claim left_by_first(origins, animal + 1, :part(part), ages)
      - left_by_first(origins, animal, :part(part), ages)
    <= if not (ages.youngest <= herd[animal] <= ages.oldest) {
      0
    } else if part.side is none {
      uses_of(origins, animal, Part { ..part, side: :left })
        + uses_of(origins, animal, Part { ..part, side: :right })
        + uses_of(origins, animal, Part { ..part, side: :midline })
    } else {
      uses_of(origins, animal, part)
    }

  if origins.size > 0 {
    one_more_animal(herd, origins[..origins.size - 1], part, ages, animal)
  }
}

pub spec fn shows_as_much(more: [Piece], fewer: [Piece]) -> Bool {
  every feature: Feature, ages: Span {
    showing(more, feature, ages) >= showing(fewer, feature, ages)
  }
}

pub proof fn more_never_lowers(template: Template, fewer: [Piece], more: [Piece]) {
  require has_bones_of(template, fewer), has_bones_of(template, more), shows_as_much(more, fewer)

  claim if minimum(template, fewer) returns earlier {
    if minimum(template, more) returns later { earlier.animals <= later.animals }
  }

  if minimum(template, fewer) returns earlier {
    argument_survives(template, fewer, more, earlier.groups, template.ages.size)
  }
}

proof fn argument_survives(
  template: Template,
  fewer: [Piece],
  more: [Piece],
  groups: [Group],
  age_count: Int,
) {
  require shows_as_much(more, fewer), is_argument(template, fewer, groups, age_count)

  claim is_argument(template, more, groups, age_count)

  if groups.last() is some(last) {
    argument_survives(template, fewer, more, groups[..groups.size - 1], last.ages.youngest)
  }
}

// Each piece has a label of its own, and `more` has the same piece under that label.
pub proof fn labels_carry_over(fewer: [Piece], labels: [Text], more: [Piece], more_labels: [Text]) {
  require labels.size == fewer.size, more_labels.size == more.size
  require labels.all_distinct(label => label)
  require every at, label in labels {
    any other, it in more_labels { it == label and more[other] == fewer[at] }
  }

  claim shows_as_much(more, fewer)

  last = fewer.size - 1
  if last >= 0
      and range_list(0, more.size)
          .first_where(it => more_labels[it] == labels[last] and more[it] == fewer[last])
        is some(twin) {
    labels_carry_over(fewer[..last], labels[..last], more.without(twin), more_labels.without(twin))
  }
}

// Each animal that's counted has a piece of its own.
proof fn argument_fits_pieces(
  template: Template,
  pieces: [Piece],
  groups: [Group],
  age_count: Int,
) {
  require is_argument(template, pieces, groups, age_count)

  claim total(groups) <= pieces.count(piece => piece.ages.oldest < age_count)

  if groups.last() is some(last) {
    argument_fits_pieces(template, pieces, groups[..groups.size - 1], last.ages.youngest)
    prove last.animals <= showing(pieces, last.feature, last.ages)
  }
}
