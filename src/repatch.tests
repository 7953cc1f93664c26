import server/scenarios { TestClient }
import ./bodies { repatch_of, spot, with_field }
import ./replies { sheet_text }
import ./venue { house, join, with_circuits }

with scenarios

// Ann has "a" at address 1 on circuit a1, and "b" at 11 on a2. Each fills its circuit.
fn with_two_spots(scene: fn(TestClient)) {
  with_circuits(() => {
    ann = join("ann", "visitor")
    body = repatch_of(add: [spot("a", 1, "a1", 1000), spot("b", 11, "a2", 1000)])
    expect ann.post("/repatch", body).body == `{"added":2,"changed":0,"removed":0}`
    scene(ann)
  })
}

const swap_both = `{"change":[{"name":"a","address":11,"circuit":"a2"},`
  + `{"name":"b","address":1,"circuit":"a1"}]}`

test "two fixtures swap addresses and full circuits, though neither could move alone" {
  with_two_spots(ann => {
    expect ann.patch("/fixtures/a", `{"address":11}`).status() == 409
    expect ann.patch("/fixtures/b", `{"circuit":"a1"}`).status() == 409
    expect ann.post("/repatch", swap_both).body == `{"added":0,"changed":2,"removed":0}`
    (a, b) = (ann.get("/fixtures/a"), ann.get("/fixtures/b"))
    expect a.int_at("address") == 11 and a.text_at("circuit") == "a2"
    expect b.int_at("address") == 1 and b.text_at("circuit") == "a1"
  })
}

test "a new fixture takes the place of one that the same repatch removes" {
  with_two_spots(ann => {
    body = repatch_of(add: [spot("c", 1, "a1", 1000)], remove: ["a"])
    expect ann.post("/repatch", body).body == `{"added":1,"changed":0,"removed":1}`
    expect ann.get("/fixtures/a").status() == 404 and ann.get("/fixtures/c").status() == 200
  })
}

test "a refused repatch changes nothing, and names all of its conflicts" {
  with_two_spots(ann => {
    before = sheet_text()
    added = [spot("fine", 100, watts: 0), spot("late", 510, watts: 0), spot("lost", 200, "z9")]
    moved = `{"name":"a","address":8,"circuit":"a2"}`
    body = repatch_of(add: added, change: [moved], remove: ["ghost"])
    refused = ann.post("/repatch", body)
    expect refused.status() == 409 and refused.text_at("error") == "conflict"
    expect refused.json_at("conflicts")
      == `[{"kind":"unknown_fixture","fixture":"ghost"},`
        + `{"kind":"overlap","fixtures":["a","b"],"universe":1,"first_address":11,"last_address":17},`
        + `{"kind":"past_end","fixture":"late","universe":1,"last_address":519},`
        + `{"kind":"unknown_circuit","fixture":"lost","circuit":"z9"},`
        + `{"kind":"overload","circuit":"a2","limit_watts":1000,"load_watts":2000,"fixtures":["a","b"]}]`
    expect sheet_text() == before
  })
}

test "only house staff can swap with a locked fixture" {
  with_two_spots(ann => {
    expect house().post("/repatch", `{"change":[{"name":"b","locked":true}]}`).status() == 200
    before = sheet_text()
    refused = ann.post("/repatch", swap_both)
    expect refused.status() == 403 and refused.text_at("error") == "forbidden"
    expect refused.json_at("conflicts") == `[{"kind":"locked","fixture":"b"}]`
    expect sheet_text() == before
    expect house().post("/repatch", swap_both).status() == 200
  })
}

test "a fixture can only be listed once" {
  body = each(
    `{"change":[{"name":"a","address":50},{"name":"a","address":60}]}`,
    `{"change":[{"name":"a","address":50}],"remove":["a","a"]}`,
    repatch_of(add: [spot("a", 50)], remove: ["a"]),
  )

  with_two_spots(ann => {
    before = sheet_text()
    expect ann.post("/repatch", body).json_at("conflicts") == `[{"kind":"repeated","fixture":"a"}]`
    expect sheet_text() == before
  })
}

test "an empty repatch does nothing, and a mistyped one is refused whole" {
  with_two_spots(ann => {
    before = sheet_text()
    expect ann.post("/repatch", `{}`).body == `{"added":0,"changed":0,"removed":0}`
    slips = [("adress", "50"), ("address", "null"), ("address", "513"), ("owner", `"bo"`)]
    for (name, value) in slips {
      body = repatch_of(change: [with_field(`{"name":"a"}`, name, value)], remove: ["b"])
      expect ann.post("/repatch", body).status() == 400
    }

    expect join("sam", "stagehand").post("/repatch", `{}`).status() == 403
    expect sheet_text() == before
  })
}
