import server/scenarios { Reply, anonymous, start }
import ./bodies { spot }
import ./replies { sheet_text }
import ./venue { house, house_token, join, with_circuits, with_full_circuit, with_token }

with scenarios

test "a visitor patches a fixture, and a stagehand sees it on the sheet" {
  with_circuits(() => {
    (ann, sam) = (join("ann", "visitor"), join("sam", "stagehand"))
    added = ann.post("/fixtures", spot("side", 21))
    expect added.status() == 201
    expect added.body
      == `{"name":"side","model":"Spot","channels":10,"watts":500,"universe":1,`
        + `"address":21,"last_address":30,"circuit":"a1","owner":"ann","locked":false}`
    expect sam.get("/fixtures/side").body == added.body
    expect house().post("/fixtures", spot("top", 11)).text_at("owner") == "house:hal"

    seen = sam.get("/sheet")
    expect seen.text_at("fixtures.0.name") == "top" and seen.json_at("fixtures.1") == added.body
    expect seen.json_at("circuits.0") == `{"name":"a1","limit_watts":1000,"load_watts":1000}`
    expect seen.int_at("circuits.1.load_watts") == 0
  })
}

test "a stagehand can't patch, and a stranger can't read" {
  with_circuits(() => {
    expect join("sam", "stagehand").post("/fixtures", spot("side", 1)).status() == 403
    expect anonymous().get(each("/sheet", "/fixtures/side")).status() == 401
    expect house().get("/fixtures/side").status() == 404
  })
}

test "a fixture that doesn't fit is refused, with the reason" {
  (body, reason) = each(
    (
      spot("b", 10),
      `{"kind":"overlap","fixtures":["a","b"],"universe":1,"first_address":10,"last_address":10}`,
    ),
    (spot("b", 504), `{"kind":"past_end","fixture":"b","universe":1,"last_address":513}`),
    (
      spot("b", 11, watts: 501),
      `{"kind":"overload","circuit":"a1","limit_watts":1000,"load_watts":1001,"fixtures":["a","b"]}`,
    ),
    (spot("b", 11, circuit: "z9"), `{"kind":"unknown_circuit","fixture":"b","circuit":"z9"}`),
    (spot("a", 11), `{"kind":"name_taken","fixture":"a"}`),
  )

  with_circuits(() => {
    ann = join("ann", "visitor")
    expect ann.post("/fixtures", spot("a", 1)).status() == 201
    before = sheet_text()
    refused = ann.post("/fixtures", body)
    expect refused.status() == 409 and refused.json_at("conflicts") == "[{reason}]"
    expect sheet_text() == before
  })
}

test "a number that's out of range is a bad request" {
  bodies = [
    spot("a", 0),
    spot("a", 513),
    spot("a", 1, channels: 0),
    spot("a", 1, channels: 513),
    spot("a", 1, watts: -1),
    spot("a", 1, watts: Int.max_value()),
    spot("a", 1, universe: -1),
    spot("a", 1, universe: 65_536),
  ]

  with_circuits(() => for body in bodies { expect house().post("/fixtures", body).status() == 400 })
}

test "a change keeps the fields that it leaves out, and a removal frees the addresses" {
  with_circuits(() => {
    ann = join("ann", "visitor")
    _ = ann.post("/fixtures", spot("a", 1))

    // The fixture's old addresses aren't in its way.
    moved = ann.patch("/fixtures/a", `{"address":5,"circuit":"a2"}`)
    expect moved.body
      == `{"name":"a","model":"Spot","channels":10,"watts":500,"universe":1,`
        + `"address":5,"last_address":14,"circuit":"a2","owner":"ann","locked":false}`
    retyped = ann.patch("/fixtures/a", `{"model":"Wash","channels":3,"watts":90,"universe":2}`)
    expect retyped.body
      == `{"name":"a","model":"Wash","channels":3,"watts":90,"universe":2,`
        + `"address":5,"last_address":7,"circuit":"a2","owner":"ann","locked":false}`

    expect ann.patch("/fixtures/a", `{"channels":509}`).text_at("conflicts.0.kind") == "past_end"
    expect ann.patch("/fixtures/a", each(`{"owner":"bo"}`, `{"address":null}`)).status() == 400

    expect ann.post("/fixtures", spot("b", 5, universe: 2)).status() == 409
    expect ann.delete("/fixtures/a").status() == 204
    expect ann.post("/fixtures", spot("b", 5, universe: 2)).status() == 201
    expect ann.delete("/fixtures/a").status() == 404
      and ann.patch("/fixtures/a", `{}`).status() == 404
  })
}

fn is_forbidden(reply: Reply, kind: Str) -> Bool {
  reply.status() == 403 and reply.text_at("conflicts.0.kind") == kind
}

test "a lock holds even against the fixture's owner, until house staff lift it" {
  with_circuits(() => {
    ann = join("ann", "visitor")
    _ = ann.post("/fixtures", spot("a", 1))
    expect is_forbidden(ann.patch("/fixtures/a", `{"locked":true}`), "may_not_lock")
    expect house().patch("/fixtures/a", `{"locked":true}`).json_at("locked") == "true"

    before = sheet_text()
    expect is_forbidden(ann.patch("/fixtures/a", `{"address":50}`), "locked")
    expect is_forbidden(ann.patch("/fixtures/a", `{"locked":false}`), "locked")
    expect is_forbidden(ann.delete("/fixtures/a"), "locked")
    expect ann.post("/fixtures", spot("a", 50)).text_at("conflicts.0.kind") == "name_taken"
    expect sheet_text() == before

    expect house().patch("/fixtures/a", `{"address":50}`).json_at("locked") == "true"
    expect house().patch("/fixtures/a", `{"locked":false}`).text_at("owner") == "ann"
    expect ann.delete("/fixtures/a").status() == 204
  })
}

test "a visitor can't touch anyone else's fixture, even if they share a name with house staff" {
  with_circuits(() => {
    owner = if each(true, false) { house() } else { join("ann", "visitor") }
    _ = owner.post("/fixtures", spot("a", 1))
    hal = join("hal", "visitor")
    expect is_forbidden(hal.patch("/fixtures/a", `{"address":50}`), "not_yours")
    expect is_forbidden(hal.delete("/fixtures/a"), "not_yours")
    expect house().delete("/fixtures/a").status() == 204
  })
}

test "any of the house staff may move, rename and remove a locked fixture that another one added" {
  with_full_circuit((_, _) => {
    start(["HOUSE_TOKENS=hal:{house_token},ida:[REDACTED]"])
    ida = with_token("ida", "[REDACTED]")
    moved = ida.patch("/fixtures/rig", `{"address":1}`)
    renamed = venue.rename(ida, "rig", "foh")
    for reply in [moved, renamed] {
      expect reply.status() == 200 and reply.int_at("address") == 1
      expect reply.text_at("owner") == "house:hal" and reply.json_at("locked") == "true"
    }

    expect ida.delete("/fixtures/foh").status() == 204
    expect house().get("/sheet").int_at("circuits.0.load_watts") == 1000
  })
}

test "a change that's forbidden and unsafe too gets one reason why not, and the sheet's faults" {
  with_full_circuit((_, bo) => {
    before = sheet_text()
    refused = bo.patch("/fixtures/spot", `{"address":15,"watts":601,"locked":true}`)
    expect refused.status() == 403
    expect refused.json_at("conflicts")
      == `[{"kind":"not_yours","fixture":"spot"},`
        + `{"kind":"overlap","fixtures":["rig","spot"],"universe":1,`
        + `"first_address":15,"last_address":20},`
        + `{"kind":"overload","circuit":"a","limit_watts":2000,"load_watts":2001,`
        + `"fixtures":["rig","spot","wash"]}]`
    expect sheet_text() == before
  })
}
