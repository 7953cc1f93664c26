// People who act at the same moment, on any route. A simulation with `only: []` has no faults, and
// just the order of the server's tasks changes.
import json
import tasks
import server/scenarios { as_user, wait }
import ./bodies { group, light, placing, spot, three_lights }
import ./replies { places, sheet_text, told }
import ./venue {
  house, join, rename, restart_after, set_limit, swap_and_strike, with_circuits, with_full_circuit,
  with_spare_power, with_three_spots,
}

with scenarios

test "when three people want the same address or the last watts at once, just one gets them" {
  bodies = each(
    [spot("a", 1, watts: 1), spot("b", 5, watts: 1), spot("c", 10, watts: 1)],
    [spot("a", 1, watts: 600), spot("b", 11, watts: 600), spot("c", 21, watts: 600)],
  )

  with_circuits(() => {
    people = [join("ann", "visitor"), join("bo", "visitor"), house()]
    statuses = simulate(only: [], () => {
      tasks.map_index(3, i => people[i].post("/fixtures", bodies[i]).status())
    })

    expect statuses.sorted() == [201, 409, 409]
    expect house().get("/sheet").int_at("fixtures.size") == 1
  })
}

test "a limit that's lowered while a fixture is added never leaves an overload" {
  with_circuits(() => {
    ann = join("ann", "visitor")
    statuses = simulate(
      only: [],
      () => tasks.all(
        () => ann.post("/fixtures", spot("a", 1)).status(),
        () => set_limit("a1", 100).status(),
      ),
    )

    expect statuses is (201, 409) | (409, 200)
  })
}

test "a circuit that's removed while a fixture is put on it never leaves the fixture without one" {
  with_circuits(() => {
    ann = join("ann", "visitor")
    statuses = simulate(
      only: [],
      () => tasks.all(
        () => ann.post("/fixtures", spot("a", 1)).status(),
        () => house().delete("/circuits/a1").status(),
      ),
    )

    seen = ann.get("/sheet")
    expect (statuses, seen.int_at("fixtures.size"), seen.int_at("circuits.size")) is (
      (201, 409),
      1,
      2,
    ) | ((409, 204), 0, 1)
  })
}

test "when one name is asked for twice at once, one request gets it, with the role that it asked for" {
  roles = ["visitor", "stagehand"]
  with_circuits(() => {
    replies = simulate(only: [], () => tasks.map_index(2, i => {
      house().post("/crew", json.object().put("name", "ann").put("role", roles[i]).finish())
    }))

    expect replies.map(reply => reply.status()).sorted() == [201, 409]
    winner = if replies[0].status() == 201 { 0 } else { 1 }
    expect house().get("/crew").text_at("crew.0.role") == roles[winner]
    expect as_user("ann").with_login(replies[winner]).post("/fixtures", spot("a", 1)).status()
      == [201, 403][winner]
  })
}

test "when a token is replaced three times at once, just one of the four works" {
  with_circuits(() => {
    first = join("ann", "visitor")
    replies = simulate(only: [], () => tasks.map_index(3, _ => house().post("/crew/ann/token", "")))
    statuses = replies.map(reply => as_user("ann").with_login(reply).get("/sheet").status())
    expect statuses.sorted() == [200, 401, 401] and first.get("/sheet").status() == 401
  })
}

test "a fixture stays where it was when it was locked, even if its owner is moving it" {
  with_circuits(() => {
    ann = join("ann", "visitor")
    _ = ann.post("/fixtures", spot("a", 1))
    (moved, locked) = simulate(
      only: [],
      () => tasks.all(
        () => ann.patch("/fixtures/a", `{"address":50}`),
        () => house().patch("/fixtures/a", `{"locked":true}`),
      ),
    )

    expect (moved.status(), locked.int_at("address")) is (200, 50) | (403, 1)
    expect ann.get("/fixtures/a").body == locked.body
  })
}

test "a reader sees all of a repatch or none of it" {
  with_three_spots(ann => {
    sam = join("sam", "stagehand")
    before = sheet_text()
    (_, seen) =
      simulate(only: [], () => tasks.all(() => swap_and_strike(ann), () => sam.get("/sheet")))
    expect seen.body == before or seen.body == sheet_text()
  })
}

test "when two people place at once, the second gets what the first left" {
  (universes, other): (List<Int>, Text) =
    each(([2], "409: no_address NAME"), ([2, 3], "+1 ~0 -0: NAME 3/1-300 b"))
  with_spare_power(ann => {
    people = [ann, join("bo", "visitor")]
    replies = simulate(only: [], () => tasks.map_index(2, i => {
      body = placing([group(universes, ["c", "b"], add: [light("light-{i}", 300, 1500)])])
      told(people[i].post("/repatch", body)).replace("light-{i}", "NAME")
    }))

    expect replies.sorted() == ["+1 ~0 -0: NAME 2/1-300 c", other].sorted()
  })
}

test "a preview reserves nothing from someone who saves at the same moment, and isn't saved" {
  anns = placing([group([2], ["c"], add: [light("p", 300, 1500)])])
  bos = placing([group([2], ["c"], add: [light("q", 300, 1500)])])
  with_spare_power(ann => {
    bo = join("bo", "visitor")
    (previewed, saved) = simulate(
      only: [],
      () => tasks.all(
        () => told(ann.post("/repatch/preview", anns)),
        () => told(bo.post("/repatch", bos)),
      ),
    )

    expect previewed is "+1 ~0 -0: p 2/1-300 c" | "409: no_address p, no_power p"
    expect saved == "+1 ~0 -0: q 2/1-300 c"
    restart_after(:kill)
    expect places() == "rig 1/11-20 a, spot 1/31-40 b, q 2/1-300 c"
  })
}

test "when two fixtures are given one name at once, just one gets it" {
  with_full_circuit((ann, _) => {
    (anns, hals) = simulate(
      only: [],
      () => tasks.all(() => rename(ann, "spot", "key"), () => rename(house(), "rig", "key")),
    )

    if anns.status() == 200 {
      expect told(hals) == "409: name_taken key"
      expect places() == "rig 1/11-20 a, key 1/31-40 a, wash 1/41-50 a"
    } else {
      expect told(anns) == "409: name_taken key" and hals.status() == 200
      expect places() == "key 1/11-20 a, spot 1/31-40 a, wash 1/41-50 a"
    }
  })
}

test "when one fixture is given two names at once, a reader sees it under exactly one" {
  with_full_circuit((ann, bo) => {
    before = sheet_text()
    (anns, hals, seen) = simulate(
      only: [],
      () => tasks.all(
        () => rename(ann, "spot", "key").status(),
        () => rename(house(), "spot", "fill").status(),
        () => bo.get("/sheet").body,
      ),
    )

    expect (anns, hals) is (200, 404) | (404, 200)
    after = before.replace(`"spot"`, if anns == 200 { `"key"` } else { `"fill"` })
    expect sheet_text() == after and (seen == before or seen == after)
  })
}

test "a request that's still on its way when its token is revoked or replaced saves nothing" {
  // `State.check_caller` refuses the first. After 3 s the library checks the token again itself,
  // and doesn't start the handler.
  (delay, status) = each((2s, 401), (4s, 503))
  method = each("DELETE", "POST")
  with_circuits(() => {
    ann = join("ann", "visitor").with_slow_body(delay)
    (late, _) = tasks.all(
      () => ann.post("/fixtures", spot("a", 1)),
      () => {
        wait(delay / 2)
        house().call(method, "/crew/ann/token", "")
      },
    )

    expect late.status() == status and house().get("/fixtures/a").status() == 404
  })
}

test "a preview whose token is revoked while it's on its way is refused too" {
  with_spare_power(ann => {
    (late, _) = tasks.all(
      () => ann.with_slow_body(2s).post("/repatch/preview", three_lights()),
      () => {
        wait(1s)
        house().delete("/crew/ann/token")
      },
    )

    expect late.status() == 401
  })
}
