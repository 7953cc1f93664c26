import server/scenarios { anonymous }
import ./bodies { spot }
import ./replies { places, sheet_text, told }
import ./venue { house, join, rename, restart_after, with_full_circuit }

with scenarios

test "a fixture that its owner or house staff rename changes in nothing else, owner included" {
  is_by_house = each(false, true)
  with_full_circuit((ann, _) => {
    renamed = rename(if is_by_house { house() } else { ann }, "spot", "ann-spot")
    expect renamed.status() == 200
    expect renamed.body
      == `{"name":"ann-spot","model":"Spot","channels":10,"watts":600,"universe":1,`
        + `"address":31,"last_address":40,"circuit":"a","owner":"ann","locked":false}`

    for _ in 0..2 {
      expect ann.get("/fixtures/ann-spot").body == renamed.body
      expect ann.get("/fixtures/spot").status() == 404
      expect places() == "rig 1/11-20 a, ann-spot 1/31-40 a, wash 1/41-50 a"
      expect ann.get("/sheet").int_at("circuits.0.load_watts") == 2000
      restart_after(:kill)
    }

    expect ann.patch("/fixtures/ann-spot", `{"address":1}`).status() == 200
  })
}

test "the old name is free at once, for anyone" {
  with_full_circuit((ann, bo) => {
    expect rename(ann, "spot", "ann-spot").status() == 200
    expect bo.post("/fixtures", spot("spot", 1, "a", 0, universe: 2)).status() == 201
    expect told(rename(ann, "spot", "again")) == "403: not_yours spot"
  })
}

test "another fixture's name is taken, but a fixture's own isn't, and neither changes the sheet" {
  with_full_circuit((ann, _) => {
    before = sheet_text()
    expect told(rename(ann, "spot", "wash")) == "409: name_taken wash"
    expect told(rename(house(), "spot", "rig")) == "409: name_taken rig"
    same = rename(ann, "spot", "spot")
    expect same.status() == 200 and same.body == ann.get("/fixtures/spot").body
    expect sheet_text() == before
  })
}

test "only those who may change a fixture may rename it, even to its own name" {
  with_full_circuit((ann, bo) => {
    before = sheet_text()
    expect told(rename(bo, "spot", "mine")) == "403: not_yours spot"
    expect told(rename(bo, "spot", "spot")) == "403: not_yours spot"
    expect told(rename(ann, "rig", "wash")) == "403: locked rig, name_taken wash"
    expect told(rename(ann, "rig", "rig")) == "403: locked rig"
    expect rename(join("sam", "stagehand"), "spot", "mine").status() == 403
    expect rename(anonymous(), "spot", "mine").status() == 401
    expect sheet_text() == before

    renamed = rename(house(), "rig", "foh-1")
    expect renamed.status() == 200 and renamed.json_at("locked") == "true"
  })
}

test "a visitor's fixture that's locked stays locked, and theirs, when house staff rename it" {
  with_full_circuit((ann, _) => {
    expect house().patch("/fixtures/spot", `{"locked":true}`).status() == 200
    expect told(rename(ann, "spot", "key")) == "403: locked spot"
    expect rename(house(), "spot", "key").text_at("owner") == "ann"
    expect told(rename(ann, "key", "spot")) == "403: locked key"
  })
}

test "a rename takes a fixture that's there and a good name, and a change still can't rename" {
  bodies: List<Str> = [
    `{}`,
    `{"to":null}`,
    `{"to":"Spot 1"}`,
    `{"to":"x","address":1}`,
    `{"to":""}`,
    `{"to":1}`,
    `{"to":"x","to":"y"}`,
    `["x"]`,
    "",
  ]

  with_full_circuit((ann, _) => {
    before = sheet_text()
    for name in ["ghost", "Spot"] { expect rename(ann, name, "x").status() == 404 }
    expect rename(ann, "ghost", "ghost").status() == 404
    for name in ["spot", "ghost"] {
      for body in bodies {
        expect ann.post("/fixtures/{name}/rename", body).status() == 400
      }
    }

    expect rename(ann, "spot", "z".repeat(65)).status() == 400
    expect ann.patch("/fixtures/spot", `{"name":"x"}`).status() == 400
    expect ann.post("/repatch", `{"change":[{"name":"spot","to":"x"}]}`).status() == 400
    expect sheet_text() == before
    expect rename(ann, "spot", "z".repeat(64)).status() == 200
  })
}
