// Helpers for the tests in which a tour patches around the rig.
import json { Json }
import server/scenarios { Reply, TestClient }
import ./venue { house, join, set_limit, spot, with_server }

// Circuits "a", "b" and "c" each have a limit of 2,000 W. The locked "rig" has 1/11-20 and 1,000 W
// on "a", and Ann's "spot" has 1/31-40 and 500 W on "b". The scene is given Ann.
pub fn with_rig(scene: fn(TestClient)) {
  with_server(() => {
    for circuit in ["a", "b", "c"] { expect set_limit(circuit, 2000).status() == 201 }
    expect house().post("/fixtures", locked(spot("rig", 11, "a", 1000))).status() == 201
    ann = join("ann", "visitor")
    expect ann.post("/fixtures", spot("spot", 31, "b")).status() == 201
    scene(ann)
  })
}

// Circuit "a" is at its limit of 2,000 W, with the locked "rig" and Ann's "spot" and "wash". The
// scene is given Ann and Bo.
pub fn with_sheet(scene: fn(TestClient, TestClient)) {
  with_server(() => {
    expect set_limit("a", 2000).status() == 201
    expect house().post("/fixtures", locked(spot("rig", 11, "a", 1000))).status() == 201
    ann = join("ann", "visitor")
    expect ann.post("/fixtures", spot("spot", 31, "a", 600)).status() == 201
    expect ann.post("/fixtures", spot("wash", 41, "a", 400)).status() == 201
    scene(ann, join("bo", "visitor"))
  })
}

pub fn rename(client: TestClient, name: Str, to: Str) -> Reply {
  client.post("/fixtures/{name}/rename", json.object().put("to", to).finish())
}

pub fn locked(fixture: Str) -> Text { fixture.replace("}", `,"locked":true}`) }

data NewLight is Json { name: Text, model: Text, channels: Int, watts: Int, address: Int? }

// These three return JSON.
pub fn light(name: Str, channels: Int, watts: Int, wish: Int? = none) -> Text {
  json.encode(NewLight { name, model: "Wash", channels, watts, address: wish })
}

pub fn group(universes: [Int], circuits: [Str], move: [Str] = [], add: [Text] = []) -> Text {
  `{"universes":`
    + json.encode(universes)
    + `,"circuits":`
    + json.encode(circuits)
    + (if move.is_empty() { "" } else { `,"move":` + json.encode(move) })
    + (if add.is_empty() { "" } else { `,"add":[` + add.join(",") + "]" })
    + "}"
}

// `others` is the repatch's other lists, each with a comma after it.
pub fn placing(groups: [Text], others: Str = "") -> Text {
  `{` + others + `"place":[` + groups.join(",") + "]}"
}

data Placed is Json { name: Text, universe: Int, address: Int, last_address: Int, circuit: Text }
data Summary is Json { added: Int, changed: Int, removed: Int, placed: List<Placed> }
data Fault is Json { kind: Text, fixture: Text? = none, circuit: Text? = none }
data Refusal is Json { conflicts: List<Fault> }

fn Placed.line(self) -> Text { "{@name} {@universe}/{@address}-{@last_address} {@circuit}" }

// The reply in a line. A success has the counts of what was added, changed and removed.
pub fn told(reply: Reply) -> Text {
  if reply.status() == 200 {
    Summary { added, changed, removed, placed } = json.decode_strict<Summary>(reply.body)
    return "+{added} ~{changed} -{removed}: {placed.map(it => it.line()).join(", ")}"
  }

  named = json.decode<Refusal>(reply.body).conflicts
    .map(it => "{it.kind} {it.fixture else it.circuit else ""}".trim() + "")
  "{reply.status()}: {named.join(", ")}"
}

data Sheet is Json { fixtures: List<Placed> }

// Where each fixture on the sheet is, in address order.
pub fn places() -> Text {
  json.decode<Sheet>(house().get("/sheet").body).fixtures.map(it => it.line()).join(", ")
}
