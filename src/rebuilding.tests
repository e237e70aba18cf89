// A slow model of the count, from the spec's words. It tries every way of putting fragments back
// into bodies, and calls nothing of the real code.

pub type Kind = femur | toe | tail
pub type Where = left | right | midline

// The youngest and oldest of three ages at which each stage is seen.
pub table Stage | youngest: Int | oldest: Int {
  baby          | 0             | 0
  growing       | 0             | 1
  teen          | 1             | 1
  mature        | 1             | 2
  worn          | 2             | 2
}

pub table per_body(kind: Kind, side: Where) -> Int {
  :femur | :left or :right => 1
  :toe   | :left           => 2
  :toe   | :right          => 1
  :tail  | :midline        => 2
  _      | _               => 0
}

pub data Shard { kind: Kind, side: Where?, zones: [Bool; 3], stage: Stage? }

// One bone of one body.
data Place { body: Int, side: Where, number: Int }

// Returns the fewest bodies that these could have come from.
pub fn fewest_bodies(shards: [Shard]) -> Int {
  var limit = 0
  while not can_place_rest(shards, [], [], limit) { limit += 1 }

  limit
}

// `places` holds the first shards, and `ages` has the age of each body so far.
fn can_place_rest(shards: [Shard], places: [Place], ages: [Int], limit: Int) -> Bool {
  if places.size == shards.size { return true }
  for body in 0..ages.size {
    if can_place_in(body, shards, places, ages, limit) { return true }
  }

  ages.size < limit
    and [0, 1, 2].any(age => can_place_in(ages.size, shards, places, ages + [age], limit))
}

fn can_place_in(body: Int, shards: [Shard], places: [Place], ages: [Int], limit: Int) -> Bool {
  shard = shards[places.size]
  if shard.stage is some(stage) and not (stage.youngest <= ages[body] <= stage.oldest) {
    return false
  }

  for side in Where.all {
    if shard.side is some(known) and known != side { continue }
    for number in 0..per_body(shard.kind, side) {
      place = Place { body, side, number }
      if is_free(place, shard, shards, places)
          and can_place_rest(shards, places + [place], ages, limit) {
        return true
      }
    }
  }

  false
}

// Two shards can be one bone's unless they have a zone in common.
fn is_free(place: Place, shard: Shard, shards: [Shard], places: [Place]) -> Bool {
  for at, taken in places {
    other = shards[at]
    shares_zone = [0, 1, 2].any(zone => shard.zones[zone] and other.zones[zone])
    if taken == place and other.kind == shard.kind and shares_zone { return false }
  }

  true
}
