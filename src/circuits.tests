import server/scenarios { anonymous, stored_rows }
import ./bodies { spot }
import ./venue { house, join, set_limit, with_circuits, with_server }

with scenarios

test "house staff enter a circuit, and then change its limit" {
  with_server(() => {
    expect set_limit("a1", 2400).status() == 201
    changed = set_limit("a1", 1800)
    expect changed.status() == 200 and changed.body == `{"name":"a1","limit_watts":1800}`
    expect stored_rows("circuits").size == 1
  })
}

test "a circuit needs a token, a good name and a limit that's in range" {
  with_server(() => {
    expect anonymous().put("/circuits/a1", `{"limit_watts":1}`).status() == 401
    expect set_limit("A1", 2400).status() == 404
    expect set_limit("a".repeat(65), 2400).status() == 404
    expect set_limit("a1", -1).status() == 400
    expect set_limit("a1", 1_000_001).status() == 400
    expect stored_rows("circuits").is_empty()
  })
}

test "a limit can't be lowered below the circuit's load" {
  with_circuits(() => {
    expect house().post("/fixtures", spot("foh", 1)).status() == 201
    refused = set_limit("a1", 499)
    expect refused.status() == 409
    expect refused.json_at("conflicts")
      == `[{"kind":"overload","circuit":"a1","limit_watts":499,"load_watts":500,"fixtures":["foh"]}]`
    expect house().get("/sheet").int_at("circuits.0.limit_watts") == 1000
    expect set_limit("a1", 500).status() == 200
  })
}

test "house staff can remove a circuit once nothing is on it" {
  with_circuits(() => {
    expect house().post("/fixtures", spot("foh", 1)).status() == 201
    expect house().delete("/circuits/a1").json_at("conflicts")
      == `[{"kind":"unknown_circuit","fixture":"foh","circuit":"a1"}]`
    expect house().patch("/fixtures/foh", `{"circuit":"a2"}`).status() == 200
    expect join("ann", "visitor").delete("/circuits/a1").status() == 403
    expect house().delete("/circuits/a1").status() == 204
    expect house().delete("/circuits/a1").status() == 404
    expect house().get("/sheet").int_at("circuits.size") == 1
  })
}
