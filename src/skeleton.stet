// A species' skeleton template, as a curator defines it. A value of these types is always well
// formed, so a request with a bad template is refused as it's read.
import json { Json }
import ./names { are_distinct, Name }

pub const max_ages = 12
pub const max_bones = 400
pub const max_zones = 32
pub const max_stages = 16

pub type Side = left | right | midline

// How many of one bone a body has on one side. A python has some 400 vertebrae.
pub type PerSide = Int where 0 <= it <= 1_000

// A state that a bone is in for part of the animal's life, such as "unfused". It's seen from the
// age `youngest` through the age `oldest`, and may overlap other stages.
pub data Stage { name: Name, youngest: Name, oldest: Name }

pub data Bone {
  name: Name,
  left: PerSide = 0,
  right: PerSide = 0,
  midline: PerSide = 0,
  zones: List<Name>,
  stages: List<Stage> = [],
}
  where left + right + midline > 0, "needs a left, right or midline count",
    1 <= zones.size <= max_zones, "needs 1 to 32 zones",
    are_distinct(zones), "has two zones with the same name",
    stages.size <= max_stages, "can have at most 16 stages",
    are_distinct(stages.map(stage => stage.name)), "has two stages with the same name"

// Returns how many of this bone a body has on that side, or in all if no side is given.
pub fn Bone.per_body(self, side: Side?) -> Size {
  match side {
    some(:left) => @left
    some(:right) => @right
    some(:midline) => @midline
    none => @left + @right + @midline
  }
}

// `ages` divides the species' life, from youngest to oldest. An animal died at just one of them.
pub data Template is Json { ages: List<Name>, bones: List<Bone> }
  where 1 <= ages.size <= max_ages, "needs 1 to 12 ages",
    are_distinct(ages), "has two ages with the same name",
    1 <= bones.size <= max_bones, "needs 1 to 400 bones",
    are_distinct(bones.map(bone => bone.name)), "has two bones with the same name",
    bones.all(bone => bone.stages.all(stage => runs_forward(stage, ages))),
    "has a stage whose youngest and oldest aren't among its ages, in that order"

fn runs_forward(stage: Stage, ages: [Name]) -> Bool {
  ages.find(stage.youngest) is some(first)
    and ages.find(stage.oldest) is some(last)
    and first <= last
}
