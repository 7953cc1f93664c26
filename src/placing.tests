import server/scenarios { anonymous }
import ./bodies { group, light, placing, repatch_of, spot, with_field }
import ./replies { places, sheet_text, told }
import ./venue { house, join, with_full_circuit, with_spare_power }

with scenarios

test "lights fill the gaps, and the heaviest gets power first" {
  add = [light("p", 12, 600), light("q", 10, 1000), light("r", 10, 1500)]
  body = placing([group([1], ["a", "b", "c"], add: add)])
  with_spare_power(ann => {
    expect told(ann.post("/repatch", body)) == "+3 ~0 -0: p 1/41-52 c, q 1/1-10 a, r 1/21-30 b"
    expect places() == "q 1/1-10 a, rig 1/11-20 a, r 1/21-30 b, spot 1/31-40 b, p 1/41-52 c"
  })
}

test "wishes go first" {
  add = [
    light("p", 5, 0),
    light("q", 5, 0, 1),
    light("r", 5, 0, 18),
    light("s", 5, 0, 20),
    light("t", 5, 0, 509),
  ]

  with_spare_power(ann => {
    expect told(ann.post("/repatch", placing([group([1, 2], ["c"], add: add)])))
      == "+5 ~0 -0: p 1/6-10 c, q 1/1-5 c, r 2/18-22 c, s 1/21-25 c, t 1/26-30 c"
  })
}

test "places are found on the sheet that the other lists would leave" {
  truss = group([1], ["b"], add: [light("big", 492, 2000)])
  body = repatch_of(add: [spot("fixed", 1, "c", 0)], remove: ["spot"], place: [truss])
  with_spare_power(ann => {
    expect told(ann.post("/repatch", body)) == "+2 ~0 -1: big 1/21-512 b"
  })
}

test "a move is lifted off the sheet, and the earlier group's wish wins" {
  adds = group([1], ["b"], add: [light("p", 10, 2000, 31)])
  moves = group([1], ["b", "a"], move: ["spot"])
  (groups, expected) = each(
    ([adds, moves], "+1 ~1 -0: p 1/31-40 b, spot 1/1-10 a"),
    ([moves, adds], "+1 ~1 -0: spot 1/31-40 a, p 1/1-10 b"),
  )

  with_spare_power(ann => {
    expect told(ann.post("/repatch", placing(groups))) == expected
  })
}

test "every light that's left short is named, and nothing changes" {
  add = [light("p", 473, 900), light("q", 472, 200), light("r", 11, 1001)]
  with_spare_power(ann => {
    before = sheet_text()
    expect told(ann.post("/repatch", placing([group([1], ["zz", "a"], add: add)])))
      == "409: no_such_circuit zz, no_address p, no_address r, no_power q, no_power r"
    expect sheet_text() == before
  })
}

test "a move that's left short isn't blamed for its old place, and other faults are still named" {
  add = [spot("wide", 21, "b", 2000, 493), spot("low", 1, "c", 0)]
  body = repatch_of(add: add, place: [group([1], ["b"], move: ["spot"])])
  with_spare_power(ann => {
    expect told(ann.post("/repatch", body)) == "409: no_address spot, no_power spot, past_end wide"
  })
}

test "a circuit that the other lists overload has no power, even for a light of 0 watts" {
  body = `{"change":[{"name":"spot","watts":601}],"place":[{"universes":[1],"circuits":["a"],`
    + `"add":[{"name":"haze","model":"Hazer","channels":1,"watts":0}]}]}`
  with_full_circuit((ann, _) => {
    before = sheet_text()
    for path in ["/repatch/preview", "/repatch"] {
      refused = ann.post(path, body)
      expect refused.status() == 409
      expect refused.json_at("conflicts")
        == `[{"kind":"no_power","fixture":"haze"},`
          + `{"kind":"overload","circuit":"a","limit_watts":2000,"load_watts":2001,`
          + `"fixtures":["rig","spot","wash"]}]`
      expect sheet_text() == before
    }
  })
}

test "only house staff may move the locked rig or someone else's light, which stay as they were" {
  body = placing([group([2], ["c"], move: ["rig", "spot"])])
  with_spare_power(ann => {
    expect told(join("bo", "visitor").post("/repatch", body)) == "403: locked rig, not_yours spot"
    expect join("sam", "stagehand").post("/repatch", body).status() == 403
    expect anonymous().post("/repatch", body).status() == 401
    expect told(house().post("/repatch", body)) == "+0 ~2 -0: rig 2/11-20 c, spot 2/31-40 c"
    expect ann.get("/fixtures/rig").json_at("locked") == "true"
    expect ann.get("/fixtures/spot").text_at("owner") == "ann"
  })
}

test "a light that a visitor may not lock is still placed, or named as short" {
  add = [light("p", 512, 0, locked: true), light("q", 1, 0, locked: true)]
  with_spare_power(ann => {
    expect told(ann.post("/repatch", placing([group([2], ["c"], add: add)])))
      == "403: may_not_lock p, may_not_lock q, no_address q"
    expect house().post("/repatch", placing([group([2, 3], ["c"], add: add)])).status() == 200
    expect ann.get("/fixtures/q").json_at("locked") == "true"
  })
}

test "a repeated, taken or unknown name is refused, and takes no room" {
  add = [light("rig", 472, 2000), light("p", 472, 2000)]
  moves = group([1], ["c"], move: ["spot"])
  with_spare_power(ann => {
    for body in [repatch_of(remove: ["spot"], place: [moves]), placing([moves, moves])] {
      expect told(ann.post("/repatch", body)) == "409: repeated spot"
    }

    expect told(ann.post("/repatch", placing([group([1], ["c"], ["ghost"], add)])))
      == "409: unknown_fixture ghost, name_taken rig"
  })
}

test "a group may be empty, but its circuits have to exist, and each missing one is named once" {
  with_spare_power(ann => {
    expect ann.post("/repatch", placing([])).body == `{"added":0,"changed":0,"removed":0}`
    expect ann.post("/repatch", placing([group([1], ["a"])])).body
      == `{"added":0,"changed":0,"removed":0,"placed":[]}`
    refused = ann.post("/repatch", placing([group([1], ["zz", "a", "zz"]), group([1], ["zz"])]))
    expect refused.json_at("conflicts") == `[{"kind":"no_such_circuit","circuit":"zz"}]`
  })
}

test "a group of any other form is a bad request" {
  bad_lights = [
    ("circuit", `"c"`),
    ("universe", "1"),
    ("address", "null"),
    ("address", "0"),
    ("address", "513"),
  ].map(((name, value)) => with_field(light("p", 1, 0), name, value))

  groups = bad_lights.map(bad => group([1], ["c"], add: [bad]))
    + [group([], ["c"]), group(List.filled(101, 1), ["c"]), group([65_536], ["c"])]
    + [group([1], []), group([1], List<Str>.filled(101, "c")), group([1], ["C"])]
    + [`{"universes":[1]}`, `{"circuits":["c"]}`, "null"].map(text => "{text}")
    + [("move", "null"), ("add", "null"), ("remove", "[]")].map(((name, value)) => {
      with_field(group([1], ["c"]), name, value)
    })

  with_spare_power(ann => {
    for bad in groups { expect ann.post("/repatch", placing([bad])).status() == 400 }
    expect ann.post("/repatch", `{"place":null}`).status() == 400
  })
}
