// Data that several test files use.
import json
import ./names { Name }
import ./skeleton { Bone, max_bones, max_zones, Template }

pub const wolf_json = `{"ages":["pup","yearling","adult"],"bones":[`
  + `{"name":"femur","left":1,"right":1,"zones":["head","shaft","knee"],"stages":[`
  + `{"name":"tiny","youngest":"pup","oldest":"pup"},`
  + `{"name":"unfused","youngest":"pup","oldest":"yearling"},`
  + `{"name":"fused","youngest":"adult","oldest":"adult"}]},`
  + `{"name":"jaw","left":1,"right":1,"zones":["chin","hinge"],"stages":[`
  + `{"name":"milk-teeth","youngest":"pup","oldest":"pup"},`
  + `{"name":"adult-teeth","youngest":"yearling","oldest":"adult"}]},`
  + `{"name":"rib","left":13,"right":13,"zones":["head"]},`
  + `{"name":"atlas","midline":1,"zones":["arch","wing"]}]}`

pub fn wolf() -> Template {
  json.decode<Template>(wolf_json) catch _ { panic("a bad sample") }
}

// Returns a template with as many bones and zones as one can have, which takes over 1 MB. Its last
// bone is the wolf's femur.
pub fn giant() -> Template {
  zones = List.filled_by(max_zones, i => Name("{i}".pad_start(64, 'z')))
  others = List.filled_by(max_bones - 1, i => Bone { name: Name("bone-{i}"), midline: 1, zones })
  Template { ages: wolf().ages, bones: others + [wolf().bones[0]] }
}
