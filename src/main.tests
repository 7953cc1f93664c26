// Tests of the routes as a whole: which there are, and who may use each.
import json
import server/access_test { Customer }
import server/request_search
import server/scenarios { TestClient }
import ./bodies { group, light, placing, repatch_of, spot }
import ./replies { sheet_text }
import ./venue { house, join, set_limit, with_circuits, with_full_circuit }

with scenarios

// The searches below learn how to call a route from the requests that they've seen it accept.
fn show_both_repatch_routes(client: TestClient, body: Str) {
  for path in ["/repatch/preview", "/repatch"] { expect client.post(path, body).status() == 200 }
}

// The next two tests find each route by themselves, including any that's added later. Everyone
// shares one sheet, so a "customer" is just a tour, with a universe of its own.
fn set_up_tour(name: Str) -> Customer {
  universe = access_test.names.find_where(each => each == name) else panic("it's one of the names")
  (visitor, stagehand) = (join(name, "visitor"), join("{name}-hand", "stagehand"))
  leaver = join("{name}-left", "visitor")
  expect house().delete("/crew/{name}-left/token").status() == 204
  expect set_limit(name, 1000).status() == 201 and set_limit("{name}-spare", 0).status() == 201

  expect visitor.post("/fixtures", spot("{name}-1", 1, name, universe: universe)).status() == 201
  expect visitor.patch("/fixtures/{name}-1", `{"address":2}`).status() == 200
  added = repatch_of(add: [spot("{name}-2", 21, name, universe: universe)])
  show_both_repatch_routes(visitor, added)
  _ = visitor.post("/fixtures", spot("{name}-3", 41, name, watts: 0, universe: universe))
  moved = json.object().put("name", "{name}-1").put("address", 41).finish()
  show_both_repatch_routes(visitor, repatch_of(change: [moved], remove: ["{name}-3"]))
  expect house().patch("/fixtures/{name}-2", `{"locked":true}`).status() == 200
  rig = spot("{name}-rig", 61, name, watts: 0, universe: universe, locked: true)
  expect house().post("/fixtures", rig).status() == 201
  lights = [light("{name}-4", 10, 0, 81, locked: true), light("{name}-5", 10, 0)]
  truss = group([universe], [name], ["{name}-1", "{name}-2"], lights)
  show_both_repatch_routes(house(), placing([truss]))
  renamed = json.object().put("to", "{name}-6").finish()
  expect visitor.post("/fixtures/{name}-1/rename", renamed).status() == 200

  Customer {
    people: [house(), visitor, stagehand],
    refused: [
      (visitor, "/crew/*"),
      (visitor, "/circuits/*"),
      (stagehand, "/crew/*"),
      (stagehand, "POST PUT PATCH DELETE /*"),
      (leaver, "/* except /healthz"),
    ],
  }
}

test "each route refuses the roles that may not use it" {
  set_time_limit(5m)
  access_test.run(with_circuits, set_up_tour, [:shared("/*")])
}

test "no sequence of requests breaks a rule or gets a 500" (seed: request_search.Seed) {
  request_search.run(with_circuits, seed, set_up_tour)
}

test "a method or a path that no route has is refused" {
  with_full_circuit((ann, _) => {
    before = sheet_text()
    for reply in [ann.put("/fixtures/spot", `{"address":1}`), ann.get("/repatch")] {
      expect reply.status() == 405 and reply.text_at("error") == "bad_method"
    }

    unknown = ann.get("/nothing")
    expect unknown.status() == 404 and unknown.text_at("error") == "no_route"
    expect sheet_text() == before
  })
}
