import random
import ./pieces { Description, identify }
import ./names { Name }
import ./rebuilding { fewest_bodies, Kind, Shard, Stage }
import ./samples { wolf }

// Reads a wolf's fragment, such as "femur left head,shaft fused". A "?" is something unknown.
fn piece_of(text: Str) -> Piece {
  [bone, side, zones, stage] = text.words().list() else panic("a fragment has four words")
  seen = Description {
    bone,
    side: Side.from_name(side),
    zones: if zones == "?" { [] } else { zones.split(',').map(zone => Name(zone)) },
    stage: if stage == "?" { none } else { stage },
  }

  identify(wolf(), seen)
}

fn wolves(fragments: [Str]) -> Int { minimum(wolf(), fragments.map(piece_of)).animals }

test "no fragments show no animals, and any fragment shows one" {
  expect wolves([]) == 0
  expect wolves(["rib ? ? ?"]) == 1
  expect wolves(["rib ? ? ?", "rib ? ? ?", "atlas ? ? ?", "atlas ? ? ?"]) == 1
}

test "pieces of one bone are one animal, until a zone repeats" {
  expect wolves(["femur left head ?", "femur left shaft ?", "femur left knee ?"]) == 1
  expect wolves(["femur left head,shaft ?", "femur left shaft,knee ?"]) == 2
  expect wolves(["femur left head ?", "femur right head ?", "rib left head ?"]) == 1
}

test "a piece of unknown side could be from whichever side has room" {
  expect wolves(["femur left head ?", "femur ? head ?"]) == 1
  expect wolves(["femur left head ?", "femur right head ?", "femur ? head ?"]) == 2
  expect wolves(["atlas midline arch ?", "atlas ? arch ?"]) == 2
}

test "it takes 14 left ribs to show a second wolf" {
  expect wolves(List.filled(13, "rib left head ?")) == 1
  expect wolves(List.filled(14, "rib left head ?")) == 2
  expect wolves(List.filled(26, "rib ? head ?")) == 1
  expect wolves(List.filled(27, "rib ? head ?")) == 2
}

test "ages that can't be one animal's add up, even across bones" {
  expect wolves(["femur left head fused", "jaw right chin milk-teeth"]) == 2
  expect wolves(["femur left ? fused", "femur left ? tiny"]) == 2
  pups = ["jaw left chin milk-teeth", "jaw left chin milk-teeth"]
  expect wolves(pups + ["femur right knee fused", "femur right knee fused"]) == 4
}

test "stages that overlap could be one animal's" {
  expect wolves(["femur left head unfused", "jaw left chin adult-teeth"]) == 1
  expect wolves(["femur left head unfused", "femur left knee tiny"]) == 1
  expect wolves(["femur left head tiny", "femur right head fused", "femur left head ?"]) == 2
}

test "each group lists the pieces that establish it" {
  found = [
    "femur left head fused",
    "rib ? ? ?",
    "jaw ? ? milk-teeth",
    "femur left head,knee fused",
  ].map(piece_of)
  [pups, adults] = minimum(wolf(), found).groups else panic("there are two groups")
  expect pups == Group { feature: :any_bone, ages: Span { youngest: 0, oldest: 0 }, animals: 1 }
  expect adults.feature == :part(Part { bone: 0, zone: 0, side: :left }) and adults.animals == 2
  expect witnesses(pups, found) == [2] and witnesses(adults, found) == [0, 3]
}

// The template of the animal in rebuilding.tests.
fn small_animal() -> Template {
  ages: List<Name> = ["a", "b", "c"]
  stages = Stage.all.map(stage => skeleton.Stage {
    name: stage.name,
    youngest: ages[stage.youngest],
    oldest: ages[stage.oldest],
  })

  bones = Kind.all.map(kind => skeleton.Bone {
    name: kind.name,
    left: rebuilding.per_body(kind, :left),
    right: rebuilding.per_body(kind, :right),
    midline: rebuilding.per_body(kind, :midline),
    zones: ["0", "1", "2"],
    stages,
  })

  Template { ages, bones }
}

// Short lists that are generated seldom repeat a zone, so these are drawn evenly.
fn draw_shard(edit rng: random.Rng) -> Shard {
  kind = Kind.all[rng.below(3)]
  sides = rebuilding.Where.all.filter(side => rebuilding.per_body(kind, side) > 0)
  Shard {
    kind,
    side: sides.get(rng.below(sides.size + 1)),
    zones: [rng.below(4) > 0, rng.below(2) > 0, rng.below(2) > 0],
    stage: Stage.all.get(rng.below(7)),
  }
}

fn draw_shards(seed: u64, most: Int) -> List<Shard> {
  var rng = random.new(seed), shards = List<Shard>()
  for _ in 0..=rng.below(most) { shards.push(draw_shard(edit rng)) }

  shards
}

fn pieces_of(shards: [Shard]) -> List<Piece> {
  template = small_animal()
  shards.map(shard => {
    seen = Description {
      bone: shard.kind.name,
      side: Side.from_name(shard.side?.name else "?"),
      zones: [0, 1, 2].filter(zone => shard.zones[zone]).map(zone => Name("{zone}")),
      stage: shard.stage.map(stage => Name(stage.name)),
    }

    identify(template, seen)
  })
}

fn animals_in(found: [Piece]) -> Int { minimum(small_animal(), found).animals }

test "the count is never more than the fewest bodies that could hold the fragments" (seed: u64) {
  shards = draw_shards(seed, 7)
  expect 1 <= animals_in(pieces_of(shards)) <= fewest_bodies(shards)
}

test "for whole bones of known side, the count is exactly the fewest bodies" (seed: u64) {
  shards = draw_shards(seed, 9)
    .filter(shard => shard.side is not none)
    .map(shard => Shard { ..shard, zones: [true; 3] })
  expect animals_in(pieces_of(shards)) == fewest_bodies(shards)
}

test "each find raises the count by 0 or 1, and their order doesn't matter" (seed: u64) {
  found = pieces_of(draw_shards(seed, 40))
  for n in 0..found.size {
    expect animals_in(found[..n + 1]) - animals_in(found[..n]) is 0..=1
  }

  expect animals_in(found.reversed()) == animals_in(found)
}

test "each group's listed pieces establish it by themselves" (seed: u64) {
  found = pieces_of(draw_shards(seed, 60))
  count = minimum(small_animal(), found)
  listed = count.groups.map(group => witnesses(group, found).map(at => found[at]))
  for at, group in count.groups { expect animals_in(listed[at]) == group.animals > 0 }

  expect animals_in(listed.flat_map(group => group)) == count.animals
}

// The spec asks for a bound from repeated zones. No zone is in all three of these, so it misses
// that each overlaps both of the others.
test "the count can be less than the fewest bodies" {
  shards = [[true, true, false], [false, true, true], [true, false, true]].map(zones => Shard {
    kind: :femur,
    side: :left,
    zones,
    stage: none,
  })

  expect animals_in(pieces_of(shards)) == 2 and fewest_bodies(shards) == 3
}
