import ./samples { wolf }

test "a description's names are looked up in the template" {
  seen = Description { bone: "jaw", side: :right, zones: ["hinge"], stage: "adult-teeth" }
  piece = identify(wolf(), seen)
  expect piece.bone == 1 and piece.side == :right
  expect piece.zones[1] and piece.zones.count(is_there => is_there) == 1
  expect piece.ages == Span { youngest: 1, oldest: 2 }
}

test "a fragment with no stage could be of any age" {
  expect identify(wolf(), Description { bone: "femur" }).ages == Span { youngest: 0, oldest: 2 }
}

test "whatever the template lacks is refused" {
  expect identify(wolf(), Description { bone: "antler" }) fails :bone
  expect identify(wolf(), Description { bone: "atlas", side: :left }) fails :side
  expect identify(wolf(), Description { bone: "femur", side: :midline }) fails :side

  // Another bone has this zone, and this stage.
  expect identify(wolf(), Description { bone: "femur", zones: ["head", "chin"] }) fails :zone
  expect identify(wolf(), Description { bone: "femur", stage: "milk-teeth" }) fails :stage
}
