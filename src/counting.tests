import ./pieces { Description, identify }
import ./names { Name }
import ./samples { wolf }

// Reads a wolf's fragment, such as "femur left head,shaft fused". A "?" is something unknown.
fn piece_of(text: Str) -> Piece {
  [bone, side, zones, stage] = text.words().list() else panic("a fragment has four words")
  seen = Description {
    bone,
    side: Side.from_name(side),
    zones: if zones == "?" { [] } else { zones.split(',').map(zone => Name(zone)) },
    stage: if stage == "?" { none } else { stage },
  }

  identify(wolf(), seen)
}

fn wolves(fragments: [Str]) -> Int { minimum(wolf(), fragments.map(piece_of)).animals }

test "no fragments show no animals, and any fragment shows one" {
  expect wolves([]) == 0
  expect wolves(["rib ? ? ?"]) == 1
  expect wolves(["rib ? ? ?", "rib ? ? ?", "atlas ? ? ?", "atlas ? ? ?"]) == 1
}

test "pieces of one bone are one animal, until a zone repeats" {
  expect wolves(["femur left head ?", "femur left shaft ?", "femur left knee ?"]) == 1
  expect wolves(["femur left head,shaft ?", "femur left shaft,knee ?"]) == 2
  expect wolves(["femur left head ?", "femur right head ?", "rib left head ?"]) == 1
}

test "a piece of unknown side could be from whichever side has room" {
  expect wolves(["femur left head ?", "femur ? head ?"]) == 1
  expect wolves(["femur left head ?", "femur right head ?", "femur ? head ?"]) == 2
  expect wolves(["atlas midline arch ?", "atlas ? arch ?"]) == 2
}

test "it takes 14 left ribs to show a second wolf" {
  expect wolves(List.filled(13, "rib left head ?")) == 1
  expect wolves(List.filled(14, "rib left head ?")) == 2
  expect wolves(List.filled(26, "rib ? head ?")) == 1
  expect wolves(List.filled(27, "rib ? head ?")) == 2
}

test "ages that can't be one animal's add up, even across bones" {
  expect wolves(["femur left head fused", "jaw right chin milk-teeth"]) == 2
  expect wolves(["femur left ? fused", "femur left ? tiny"]) == 2
  pups = ["jaw left chin milk-teeth", "jaw left chin milk-teeth"]
  expect wolves(pups + ["femur right knee fused", "femur right knee fused"]) == 4
}

test "stages that overlap could be one animal's" {
  expect wolves(["femur left head unfused", "jaw left chin adult-teeth"]) == 1
  expect wolves(["femur left head unfused", "femur left knee tiny"]) == 1
  expect wolves(["femur left head tiny", "femur right head fused", "femur left head ?"]) == 2
}

test "each group lists the pieces that establish it" {
  found = [
    "femur left head fused",
    "rib ? ? ?",
    "jaw ? ? milk-teeth",
    "femur left head,knee fused",
  ].map(piece_of)
  [pups, adults] = minimum(wolf(), found).groups else panic("there are two groups")
  expect pups == Group { feature: :any_bone, ages: Span { youngest: 0, oldest: 0 }, animals: 1 }
  expect adults.feature == :part(Part { bone: 0, zone: 0, side: :left }) and adults.animals == 2
  expect witnesses(pups, found) == [2] and witnesses(adults, found) == [0, 3]
}
