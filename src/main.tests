// Tests of the whole server: people who save at once, and who may use each route.
import json
import tasks
import server/access_test { Customer }
import server/request_search
import server/scenarios { TestClient, as_user, wait }
import ./bodies { group, light, placing, repatch_of, spot }
import ./replies { sheet_text }
import ./venue {
  house, join, set_limit, swap_and_strike, with_circuits, with_full_circuit, with_three_spots,
}

with scenarios

// With `only: []` there are no faults, and just the order of the server's tasks changes.
test "when three people want the same address or the last watts at once, just one gets them" {
  bodies = each(
    [spot("a", 1, watts: 1), spot("b", 5, watts: 1), spot("c", 10, watts: 1)],
    [spot("a", 1, watts: 600), spot("b", 11, watts: 600), spot("c", 21, watts: 600)],
  )

  with_circuits(() => {
    people = [join("ann", "visitor"), join("bo", "visitor"), house()]
    statuses = simulate(only: [], () => {
      tasks.map_index(3, i => people[i].post("/fixtures", bodies[i]).status())
    })

    expect statuses.sorted() == [201, 409, 409]
    expect house().get("/sheet").int_at("fixtures.size") == 1
  })
}

test "a limit that's lowered while a fixture is added never leaves an overload" {
  with_circuits(() => {
    ann = join("ann", "visitor")
    statuses = simulate(
      only: [],
      () => tasks.all(
        () => ann.post("/fixtures", spot("a", 1)).status(),
        () => set_limit("a1", 100).status(),
      ),
    )

    expect statuses is (201, 409) | (409, 200)
  })
}

test "a circuit that's removed while a fixture is put on it never leaves the fixture without one" {
  with_circuits(() => {
    ann = join("ann", "visitor")
    statuses = simulate(
      only: [],
      () => tasks.all(
        () => ann.post("/fixtures", spot("a", 1)).status(),
        () => house().delete("/circuits/a1").status(),
      ),
    )

    seen = ann.get("/sheet")
    expect (statuses, seen.int_at("fixtures.size"), seen.int_at("circuits.size")) is (
      (201, 409),
      1,
      2,
    ) | ((409, 204), 0, 1)
  })
}

test "when one name is asked for twice at once, one request gets it, with the role that it asked for" {
  roles = ["visitor", "stagehand"]
  with_circuits(() => {
    replies = simulate(only: [], () => tasks.map_index(2, i => {
      house().post("/crew", json.object().put("name", "ann").put("role", roles[i]).finish())
    }))

    expect replies.map(reply => reply.status()).sorted() == [201, 409]
    winner = if replies[0].status() == 201 { 0 } else { 1 }
    expect house().get("/crew").text_at("crew.0.role") == roles[winner]
    expect as_user("ann").with_login(replies[winner]).post("/fixtures", spot("a", 1)).status()
      == [201, 403][winner]
  })
}

test "when a token is replaced three times at once, just one of the four works" {
  with_circuits(() => {
    first = join("ann", "visitor")
    replies = simulate(only: [], () => tasks.map_index(3, _ => house().post("/crew/ann/token", "")))
    statuses = replies.map(reply => as_user("ann").with_login(reply).get("/sheet").status())
    expect statuses.sorted() == [200, 401, 401] and first.get("/sheet").status() == 401
  })
}

test "a fixture stays where it was when it was locked, even if its owner is moving it" {
  with_circuits(() => {
    ann = join("ann", "visitor")
    _ = ann.post("/fixtures", spot("a", 1))
    (moved, locked) = simulate(
      only: [],
      () => tasks.all(
        () => ann.patch("/fixtures/a", `{"address":50}`),
        () => house().patch("/fixtures/a", `{"locked":true}`),
      ),
    )

    expect (moved.status(), locked.int_at("address")) is (200, 50) | (403, 1)
    expect ann.get("/fixtures/a").body == locked.body
  })
}

test "a request that's still on its way when its token is revoked or replaced saves nothing" {
  // `State.check_caller` refuses the first. After 3 s the library checks the token again itself,
  // and doesn't start the handler.
  (delay, status) = each((2s, 401), (4s, 503))
  method = each("DELETE", "POST")
  with_circuits(() => {
    ann = join("ann", "visitor").with_slow_body(delay)
    (late, _) = tasks.all(
      () => ann.post("/fixtures", spot("a", 1)),
      () => {
        wait(delay / 2)
        house().call(method, "/crew/ann/token", "")
      },
    )

    expect late.status() == status and house().get("/fixtures/a").status() == 404
  })
}

test "a reader sees all of a repatch or none of it" {
  with_three_spots(ann => {
    sam = join("sam", "stagehand")
    before = sheet_text()
    (_, seen) =
      simulate(only: [], () => tasks.all(() => swap_and_strike(ann), () => sam.get("/sheet")))
    expect seen.body == before or seen.body == sheet_text()
  })
}

fn preview_and_save(client: TestClient, body: Str) {
  for path in ["/repatch/preview", "/repatch"] { expect client.post(path, body).status() == 200 }
}

// The next two tests find each route by themselves, including any that's added later. Everyone
// shares one sheet, so a "customer" is just a tour, with a universe of its own.
fn set_up_tour(name: Str) -> Customer {
  universe = access_test.names.find_where(each => each == name) else panic("it's one of the names")
  (visitor, stagehand) = (join(name, "visitor"), join("{name}-hand", "stagehand"))
  leaver = join("{name}-left", "visitor")
  expect house().delete("/crew/{name}-left/token").status() == 204
  expect set_limit(name, 1000).status() == 201 and set_limit("{name}-spare", 0).status() == 201

  expect visitor.post("/fixtures", spot("{name}-1", 1, name, universe: universe)).status() == 201
  expect visitor.patch("/fixtures/{name}-1", `{"address":2}`).status() == 200
  added = repatch_of(add: [spot("{name}-2", 21, name, universe: universe)])
  preview_and_save(visitor, added)
  _ = visitor.post("/fixtures", spot("{name}-3", 41, name, watts: 0, universe: universe))
  moved = json.object().put("name", "{name}-1").put("address", 41).finish()
  preview_and_save(visitor, repatch_of(change: [moved], remove: ["{name}-3"]))
  expect house().patch("/fixtures/{name}-2", `{"locked":true}`).status() == 200
  rig = spot("{name}-rig", 61, name, watts: 0, universe: universe, locked: true)
  expect house().post("/fixtures", rig).status() == 201
  lights = [light("{name}-4", 10, 0, 81, locked: true), light("{name}-5", 10, 0)]
  truss = group([universe], [name], ["{name}-1", "{name}-2"], lights)
  preview_and_save(house(), placing([truss]))
  renamed = json.object().put("to", "{name}-6").finish()
  expect visitor.post("/fixtures/{name}-1/rename", renamed).status() == 200

  Customer {
    people: [house(), visitor, stagehand],
    refused: [
      (visitor, "/crew/*"),
      (visitor, "/circuits/*"),
      (stagehand, "/crew/*"),
      (stagehand, "POST PUT PATCH DELETE /*"),
      (leaver, "/* except /healthz"),
    ],
  }
}

test "each route refuses the roles that may not use it" {
  set_time_limit(5m)
  access_test.run(with_circuits, set_up_tour, [:shared("/*")])
}

test "no sequence of requests breaks a rule or gets a 500" (seed: request_search.Seed) {
  request_search.run(with_circuits, seed, set_up_tour)
}

test "a method or a path that no route has is refused" {
  with_full_circuit((ann, _) => {
    before = sheet_text()
    for reply in [ann.put("/fixtures/spot", `{"address":1}`), ann.get("/repatch")] {
      expect reply.status() == 405 and reply.text_at("error") == "bad_method"
    }

    unknown = ann.get("/nothing")
    expect unknown.status() == 404 and unknown.text_at("error") == "no_route"
    expect sheet_text() == before
  })
}
