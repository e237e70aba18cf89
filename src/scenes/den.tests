// Three pieces of foxes' left femurs in the dig "den". They need three animals, and count as two.
import server/scenarios { TestClient }
import ../main { with_server }
import ./steps { find_json, log_in, Specimen }

const fox_json = `{"ages":["cub","adult"],"bones":[`
  + `{"name":"femur","left":1,"right":1,"zones":["head","shaft"],"stages":[`
  + `{"name":"small","youngest":"cub","oldest":"cub"},`
  + `{"name":"grown","youngest":"adult","oldest":"adult"}]}]}`

pub const fox_femur = Specimen { species: "fox", bone: "femur", side: :left }

// Runs a scene as Boss. The selection "all" has the three finds, and "cat" has a template too.
pub fn with_den(scene: fn(TestClient)) {
  with_server(() => {
    boss = log_in("boss")
    for species in ["fox", "cat"] {
      expect boss.put("/templates/{species}", fox_json).status() == 201
    }

    expect boss.post("/digs", `{"name":"den"}`).status() == 201
    expect boss.post("/digs/den/selections", `{"name":"all","areas":[{"from":"A1"}]}`).status()
      == 201
    for (label, what) in [
      ("F-1", Specimen { ..fox_femur, zones: ["head"], stage: "small" }),
      ("F-2", Specimen { ..fox_femur, zones: ["shaft"], stage: "grown" }),
      ("F-3", Specimen { ..fox_femur, zones: ["head", "shaft"] }),
    ] {
      expect boss.post("/digs/den/fragments", find_json(label, what: what)).status() == 201
    }

    scene(boss)
  })
}
