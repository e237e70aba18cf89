import random
import ./state { at_depth, fragment_of, from_before_history, with_template, wolf_with }

test "each label's record can be read as it was at any revision" (seed: u64) {
  // HC-0 and HC-1 are from before history was kept, and HC-10 begins as one of them does.
  keys: List<(Text, Text)> = [("pit", "HC-0"), ("pit", "HC-1"), ("pit", "HC-10"), ("pit", "HC-2")]
  var rng = random.new(seed), state = from_before_history(keys[..2], fragment_of("wolf", "rib"))
  var copies: List<Map<(Text, Text), Fragment>> = [state.fragments.all().to_map()]
  for depth_cm in 0..20 {
    fragment = Fragment { ..fragment_of("wolf", "jaw"), depth_cm }
    record: Fragment? = if rng.below(3) == 0 { none } else { fragment }
    state.set_fragment(keys[rng.below(keys.size)], record, "ann", Moment.epoch())
    copies.push(state.fragments.all().to_map())
  }

  for revision, as_it_was in copies {
    for key in keys {
      expect fragment_at(state, key, revision) == as_it_was.get(key)
    }
  }
}

test "each of a label's versions is found, and no others" (seed: u64) {
  // HC-1 is from before history was kept, and the other keys begin as it does.
  keys: List<(Text, Text)> = [("pit", "HC-1"), ("pit", "HC-10"), ("pit-2", "HC-1")]
  var rng = random.new(seed), state = from_before_history(keys[..1], at_depth(-1))
  var versions: List<List<Fragment?>> = [[at_depth(-1)], [], []]
  for depth_cm in 0..rng.below(20) {
    at = rng.below(keys.size)
    record: Fragment? = if rng.below(3) == 0 { none } else { at_depth(depth_cm) }
    state.set_fragment(keys[at], record, "ann", Moment.epoch())
    versions[at].push(record)
  }

  for at, key in keys {
    for earlier, record in versions[at] {
      expect revision_of(state, key, earlier + 1) is some(revision)
        and fragment_at(state, key, revision) == record
    }

    for version in [Int.min_value(), -1, 0, versions[at].size + 1, Int.max_value()] {
      expect revision_of(state, key, version) is none
    }
  }
}

test "a template can be read as it was at any revision, and isn't kept again if it's unchanged" {
  var state = with_template("wolf", wolf_with(1))
  state.set_template("wolf", wolf_with(2))
  for bone_count in [4, 3] { state.set_template("wolf-dog", wolf_with(bone_count)) }
  for bone_count in [2, 3] { state.set_template("wolf", wolf_with(bone_count)) }

  expect state.past_templates.size() == 3
  expect [0, 1, 2, 3].map(revision => template_at(state, "wolf", revision).bones.size)
    == [1, 2, 2, 3]
}
