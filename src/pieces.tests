import ./samples { wolf }

test "a description's names are looked up in the template" {
  seen = Description { bone: "jaw", side: :right, zones: ["hinge"], stage: "adult-teeth" }
  piece = identify(wolf(), seen)
  expect piece.bone == 1 and piece.side == :right
  expect piece.zones[1] and piece.zones.count(is_there => is_there) == 1
  expect piece.ages == Span { youngest: 1, oldest: 2 }
}

test "a fragment with no stage could be of any age" {
  expect identify(wolf(), Description { bone: "femur" }).ages == Span { youngest: 0, oldest: 2 }
}

test "whatever the template lacks is refused" {
  expect identify(wolf(), Description { bone: "antler" }) fails :bone
  expect identify(wolf(), Description { bone: "atlas", side: :left }) fails :side
  expect identify(wolf(), Description { bone: "femur", side: :midline }) fails :side

  // Another bone has this zone, and this stage.
  expect identify(wolf(), Description { bone: "femur", zones: ["head", "chin"] }) fails :zone
  expect identify(wolf(), Description { bone: "femur", stage: "milk-teeth" }) fails :stage
}

fn chosen(names: [Name; 2], picks: [Bool; 2]) -> List<Name> {
  [0, 1].filter(at => picks[at]).map(at => names[at])
}

// Every bone that's made here has a midline, and the zone "z".
fn bone_with(has_left: Bool, zones: [Bool; 2], stages: [Bool; 2]) -> Bone {
  Bone {
    name: "b",
    left: Int(has_left),
    midline: 1,
    zones: chosen(["x", "y"], zones) + ["z"],
    stages: chosen(["s", "t"], stages)
      .map(name => skeleton.Stage { name, youngest: "a", oldest: "a" }),
  }
}

test "a description fits just when the template has all of its terms" (
  has_left: Bool,
  zones: [Bool; 2],
  stages: [Bool; 2],
  seen_zones: [Bool; 2],
) {
  template = Template { ages: ["a"], bones: [bone_with(has_left, zones, stages)] }
  offered = terms_offered(template)
  for side in ["left", "midline", "?"] {
    for stage in [some(Name("s")), some(Name("t")), none] {
      seen = Description {
        bone: "b",
        side: Side.from_name(side),
        zones: chosen(["x", "y"], seen_zones),
        stage,
      }

      expect terms_used(seen).all(term => offered.has(term)) == fits(template, seen)
    }
  }

  expect not terms_used(Description { bone: "other" }).all(term => offered.has(term))
}
