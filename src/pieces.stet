// Matching what a volunteer saw against a template.
import json { Json }
import ./names { are_distinct, Name }
import ./skeleton { Bone, max_ages, max_zones, Side, Template }

// What a volunteer can tell about a fragment. A side or a stage is none if they can't tell, and a
// zone is listed only if more than half of it is there.
pub data Description is Json {
  bone: Name,
  side: Side? = none,
  zones: List<Name> = [],
  stage: Name? = none,
} where zones.size <= max_zones and are_distinct(zones), "can have up to 32 zones, once each"

// A position in a template's `ages`.
pub type Age = Int where 0 <= it < max_ages

// The ages from `youngest` through `oldest`.
pub data Span { youngest: Age, oldest: Age } where youngest <= oldest

// A Description with its names looked up. `bone` is a position in the template, `zones` says which
// of that bone's zones are there, and `ages` is how old the animal could have been.
pub data Piece { bone: Size, side: Side?, zones: [Bool; max_zones], ages: Span }

// What the template lacks.
pub type Misfit = bone | side | zone | stage

// Fails if the template lacks something that the description names.
pub fn identify(template: Template, seen: Description) -> Piece {
  claim succeeds == has_all_named(template, seen)
  claim if succeeds { is_faithful(template, seen, result) }

  at = template.bones.find_where(bone => bone.name == seen.bone) else fail Misfit.bone
  bone = template.bones[at]
  if bone.per_body(seen.side) == 0 { fail Misfit.side }

  var zones = [false; max_zones]
  for done, name in seen.zones {
    invariant every it in seen.zones[..done] { bone.zones.has(it) }
    invariant every zone in 0..max_zones {
      zones[zone] == seen.zones[..done].any(it => bone.zones.find(it) == zone)
    }

    zones[bone.zones.find(name) else fail Misfit.zone] = true
  }

  Piece { bone: at, side: seen.side, zones, ages: ages_at(template, bone, seen.stage) }
}

// Returns whether the template has the bone, side, zones and stage that a description names.
pub spec fn has_all_named(template: Template, seen: Description) -> Bool {
  template.bones.first_where(it => it.name == seen.bone) is some(named) and has_all_of(named, seen)
}

// Returns whether a body has this bone on the side that was seen, with those zones and that stage.
spec fn has_all_of(bone: Bone, seen: Description) -> Bool {
  is_on_side(bone, seen.side)
    and (every zone in seen.zones { bone.zones.has(zone) })
    and (seen.stage is none or any stage in bone.stages { seen.stage == stage.name })
}

spec fn is_on_side(bone: Bone, side: Side?) -> Bool {
  (side != :left or bone.left > 0)
    and (side != :right or bone.right > 0)
    and (side != :midline or bone.midline > 0)
}

// Returns whether the piece says just what the description does.
pub spec fn is_faithful(template: Template, seen: Description, piece: Piece) -> Bool {
  bone = template.bones.get(piece.bone) else return false
  is_from(template, piece)
    and bone.name == seen.bone
    and piece.side == seen.side
    and (every zone in 0..max_zones {
      piece.zones[zone] == seen.zones.any(it => bone.zones.find(it) == zone)
    })
    and if seen.stage is some(name) {
      any stage in bone.stages {
        stage.name == name
          and template.ages.get(piece.ages.youngest) == stage.youngest
          and template.ages.get(piece.ages.oldest) == stage.oldest
      }
    } else {
      piece.ages.youngest == 0 and piece.ages.oldest == template.ages.size - 1
    }
}

// Returns whether a body has the piece's bone, on its side and with its zones.
pub spec fn is_from(template: Template, piece: Piece) -> Bool {
  bone = template.bones.get(piece.bone) else return false
  is_on_side(bone, piece.side)
    and every zone in bone.zones.size..max_zones { not piece.zones[zone] }
}

// With no stage to go by, the animal could have been any age.
fn ages_at(template: Template, bone: Bone, stage_name: Name?) -> Span {
  name = stage_name else return Span { youngest: 0, oldest: template.ages.size - 1 }
  stage = bone.stages.first_where(stage => stage.name == name) else fail Misfit.stage
  Span { youngest: age_named(template, stage.youngest), oldest: age_named(template, stage.oldest) }
}

fn age_named(template: Template, name: Name) -> Age {
  template.ages.find(name) else panic("a template has its stages' ages")
}

pub fn fits(template: Template, seen: Description) -> Bool {
  claim result == has_all_named(template, seen)

  _ = identify(template, seen) catch _ { return false }
  true
}

// One thing that a description can name: a bone, or one of its sides, zones or stages. `name` is
// "" for the bone itself. These are stored as keys, so `kind` is a text and not a case.
pub data Term { bone: Text, kind: Text, name: Text }
pub Term is Ordered

fn terms(bone: Str, sides: [Side], zones: [Name], stages: [Name]) -> List<Term> {
  claim every term: Term {
    result.count(it => it == term)
      == if term.bone != bone {
        0
      } else {
        match term.kind {
          "bone" => Int(term.name == "")
          "side" => sides.count(side => side.name == term.name)
          "zone" => zones.count(name => name == term.name)
          "stage" => stages.count(name => name == term.name)
          else => 0
        }
      }
  }

  [Term { bone, kind: "bone", name: "" }]
    + sides.map(side => Term { bone, kind: "side", name: side.name })
    + zones.map(name => Term { bone, kind: "zone", name })
    + stages.map(name => Term { bone, kind: "stage", name })
}

pub fn terms_used(seen: Description) -> List<Term> {
  claim every term: Term { result.count(it => it == term) == Int(mentions(seen, term)) }

  sides = Side.all.filter(side => seen.side == side)
  stages: List<Name> = if seen.stage is some(stage) { [stage] } else { [] }
  terms(seen.bone, sides, seen.zones, stages)
}

pub fn terms_offered(template: Template) -> Set<Term> {
  claim every term: Term { result.has(term) == offers(template, term) }

  Set.of(template.bones.flat_map(terms_of_bone))
}

fn terms_of_bone(bone: Bone) -> List<Term> {
  claim every term: Term { result.has(term) == bone_offers(bone, term) }

  sides = Side.all.filter(side => bone.per_body(side) > 0)
  terms(bone.name, sides, bone.zones, bone.stages.map(stage => stage.name))
}

pub spec fn mentions(seen: Description, term: Term) -> Bool {
  term.bone == seen.bone and match term.kind {
    "bone" => term.name == ""
    "side" => seen.side is some(side) and side.name == term.name
    "zone" => any zone in seen.zones { zone == term.name }
    "stage" => seen.stage is some(stage) and stage == term.name
    else => false
  }
}

pub spec fn offers(template: Template, term: Term) -> Bool {
  opaque

  any bone in template.bones { bone_offers(bone, term) }
}

spec fn bone_offers(bone: Bone, term: Term) -> Bool {
  term.bone == bone.name and match term.kind {
    "bone" => term.name == ""
    "side" => (term.name == "left" and bone.left > 0)
      or (term.name == "right" and bone.right > 0)
      or (term.name == "midline" and bone.midline > 0)
    "zone" => any zone in bone.zones { zone == term.name }
    "stage" => any stage in bone.stages { stage.name == term.name }
    else => false
  }
}

// A description fits a template just when all of its terms are among the template's.
pub proof fn terms_decide_fit(template: Template, seen: Description) {
  claim has_all_named(template, seen) == every term: Term {
    if mentions(seen, term) { offers(template, term) }
  }

  if every term: Term {
    if mentions(seen, term) { offers(template, term) }
  } {
    bone = seen.bone
    prove offers(template, Term { bone, kind: "bone", name: "" })
    prove if seen.side is some(side) {
      offers(template, Term { bone, kind: "side", name: side.name })
    }

    prove every name in seen.zones { offers(template, Term { bone, kind: "zone", name }) }
    prove if seen.stage is some(name) { offers(template, Term { bone, kind: "stage", name }) }
  }
}
