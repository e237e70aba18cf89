// Data that several test files use.
import json
import ./skeleton { Template }

pub const wolf_json = `{"ages":["pup","yearling","adult"],"bones":[`
  + `{"name":"femur","left":1,"right":1,"zones":["head","shaft","knee"],"stages":[`
  + `{"name":"tiny","youngest":"pup","oldest":"pup"},`
  + `{"name":"unfused","youngest":"pup","oldest":"yearling"},`
  + `{"name":"fused","youngest":"adult","oldest":"adult"}]},`
  + `{"name":"jaw","left":1,"right":1,"zones":["chin","hinge"],"stages":[`
  + `{"name":"milk-teeth","youngest":"pup","oldest":"pup"},`
  + `{"name":"adult-teeth","youngest":"yearling","oldest":"adult"}]},`
  + `{"name":"rib","left":13,"right":13,"zones":["head"]},`
  + `{"name":"atlas","midline":1,"zones":["arch","wing"]}]}`

pub fn wolf() -> Template {
  json.decode<Template>(wolf_json) catch _ { panic("a bad sample") }
}
