import server/scenarios { anonymous }
import ./venue { house, join, sheet_text, spot, with_circuits }

with scenarios

test "a visitor patches a fixture, and a stagehand sees it on the sheet" {
  with_circuits(() => {
    (ann, sam) = (join("ann", "visitor"), join("sam", "stagehand"))
    added = ann.post("/fixtures", spot("side", 21))
    expect added.status() == 201
    expect added.body
      == `{"name":"side","model":"Spot","channels":10,"watts":500,"universe":1,`
        + `"address":21,"last_address":30,"circuit":"a1","owner":"ann","locked":false}`
    expect sam.get("/fixtures/side").body == added.body
    expect house().post("/fixtures", spot("top", 11)).text_at("owner") == "house:hal"

    seen = sam.get("/sheet")
    expect seen.text_at("fixtures.0.name") == "top" and seen.json_at("fixtures.1") == added.body
    expect seen.json_at("circuits.0") == `{"name":"a1","limit_watts":1000,"load_watts":1000}`
    expect seen.int_at("circuits.1.load_watts") == 0
  })
}

test "a stagehand can't patch, and a stranger can't read" {
  with_circuits(() => {
    expect join("sam", "stagehand").post("/fixtures", spot("side", 1)).status() == 403
    expect anonymous().get(each("/sheet", "/fixtures/side")).status() == 401
    expect house().get("/fixtures/side").status() == 404
  })
}

test "a fixture that doesn't fit is refused, with the reason" {
  (body, reason) = each(
    (
      spot("b", 10),
      `{"kind":"overlap","fixtures":["a","b"],"universe":1,"first_address":10,"last_address":10}`,
    ),
    (spot("b", 504), `{"kind":"past_end","fixture":"b","universe":1,"last_address":513}`),
    (
      spot("b", 11, watts: 501),
      `{"kind":"overload","circuit":"a1","limit_watts":1000,"load_watts":1001,"fixtures":["a","b"]}`,
    ),
    (spot("b", 11, circuit: "z9"), `{"kind":"unknown_circuit","fixture":"b","circuit":"z9"}`),
    (spot("a", 11), `{"kind":"name_taken","fixture":"a"}`),
  )

  with_circuits(() => {
    ann = join("ann", "visitor")
    expect ann.post("/fixtures", spot("a", 1)).status() == 201
    before = sheet_text()
    refused = ann.post("/fixtures", body)
    expect refused.status() == 409 and refused.json_at("conflicts") == "[{reason}]"
    expect sheet_text() == before
  })
}

test "a number that's out of range is a bad request" {
  bodies = [
    spot("a", 0),
    spot("a", 513),
    spot("a", 1, channels: 0),
    spot("a", 1, channels: 513),
    spot("a", 1, watts: -1),
    spot("a", 1, watts: Int.max_value()),
    spot("a", 1, universe: -1),
    spot("a", 1, universe: 65_536),
  ]

  with_circuits(() => for body in bodies { expect house().post("/fixtures", body).status() == 400 })
}
