// Three pieces of dire wolves' femurs in the selection "north", from which several scenes start.
import server/scenarios { TestClient }
import ./steps { find_json, record, select, Specimen }

pub const dire_wolf = `{"ages":["pup","yearling","adult"],"bones":[`
  + `{"name":"femur","left":1,"right":1,"zones":["head","shaft","knee"],"stages":[`
  + `{"name":"unfused","youngest":"pup","oldest":"yearling"},`
  + `{"name":"fused","youngest":"adult","oldest":"adult"}]},`
  + `{"name":"atlas","midline":1,"zones":["dorsal-arch","left-wing","right-wing"]}]}`

const dire_femur = Specimen { species: "dire-wolf", bone: "femur" }
pub const hc_1 = Specimen { ..dire_femur, side: :left, zones: ["head"], stage: "fused" }
pub const hc_2 = Specimen { ..dire_femur, side: :left, zones: ["head", "shaft"], stage: "fused" }
const hc_3 = Specimen { ..dire_femur, zones: ["knee"], stage: "unfused" }
pub const dire_atlas = Specimen { species: "dire-wolf", bone: "atlas" }

pub const north_count = `{"animals":3,"fragment_count":3,"species":[`
  + `{"species":"dire-wolf","animals":3,"fragment_count":3,"evidence":[`
  + `{"animals":1,"youngest":"pup","oldest":"yearling","fragments":["HC-3"]},`
  + `{"animals":2,"youngest":"adult","oldest":"adult",`
  + `"repeated":{"bone":"femur","zone":"head","side":"left","per_body":1},`
  + `"fragments":["HC-1","HC-2"]}]}]}`

// Saves the template, the selection and the finds, and returns the three records.
pub fn set_up_north(boss: TestClient) -> List<Text> {
  expect boss.put("/templates/dire-wolf", dire_wolf).status() == 201
  north = `{"name":"north","areas":[{"from":"A5","to":"D9","min_depth_cm":100,"max_depth_cm":150}]}`
  expect select(boss, north).status() == 201
  [
    record(boss, find_json("HC-1", "B7", 120, hc_1)).body,
    record(boss, find_json("HC-2", "C7", 135, hc_2)).body,
    record(boss, find_json("HC-3", "C8", 140, hc_3)).body,
  ]
}
