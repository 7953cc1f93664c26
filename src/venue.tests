// Helpers that run the real server on a simulated network, disk and clock: the scenes that tests
// start from, and the people in them. bodies.tests has what they send, and replies.tests reads what
// comes back.
import json
import server/scenarios { Reply, TestClient, as_user }
import ./bodies { repatch_of, spot }
import ./main

pub const house_token = "a-token-for-the-house-staff"

pub fn with_token(name: Str, token: Str) -> TestClient {
  as_user(name).with_header("authorization", "Bearer {token}")
}

// Hal, of the house staff.
pub fn house() -> TestClient { with_token("hal", house_token) }

// Has house staff add someone to the crew, and returns a client with their token.
pub fn join(name: Str, role: Str) -> TestClient {
  added = house().post("/crew", json.object().put("name", name).put("role", role).finish())
  as_user(name).with_login(added)
}

// The same client, with a key that lets their writes be retried.
pub fn with_key(client: TestClient, key: Str) -> TestClient {
  client.with_header("idempotency-key", key)
}

pub fn set_limit(circuit: Str, watts: Int) -> Reply {
  house().put("/circuits/{circuit}", json.object().put("limit_watts", watts).finish())
}

pub fn rename(client: TestClient, name: Str, to: Str) -> Reply {
  client.post("/fixtures/{name}/rename", json.object().put("to", to).finish())
}

// A power loss also loses what wasn't synced to the disk.
pub type Crash = kill | power_loss

pub fn restart_after(crash: Crash) {
  match crash {
    :kill => scenarios.kill()
    :power_loss => scenarios.power_loss()
  }

  scenarios.start([])
}

// The server has no data.
pub fn with_server(scene: fn()) {
  scenarios.run(main.main, settings: ["HOUSE_TOKENS=hal:{house_token}"], scene)
}

// There are two circuits, "a1" and "a2", of 1,000 W each, and no fixtures.
pub fn with_circuits(scene: fn()) {
  with_server(() => {
    for circuit in ["a1", "a2"] { expect set_limit(circuit, 1000).status() == 201 }
    scene()
  })
}

// Each of these circuits has a limit of 2,000 W, and the locked "rig" has 1/11-20 and 1,000 W on
// "a". The scene is given Ann, a visitor.
fn with_rig(circuits: [Str], scene: fn(TestClient)) {
  with_server(() => {
    for circuit in circuits { expect set_limit(circuit, 2000).status() == 201 }
    expect house().post("/fixtures", spot("rig", 11, "a", 1000, locked: true)).status() == 201
    scene(join("ann", "visitor"))
  })
}

// Besides the rig, Ann's "spot" has 1/31-40 and 500 W on "b", and nothing is on "c".
pub fn with_spare_power(scene: fn(TestClient)) {
  with_rig(["a", "b", "c"], ann => {
    expect ann.post("/fixtures", spot("spot", 31, "b")).status() == 201
    scene(ann)
  })
}

// The rig fills the only circuit, together with Ann's "spot" (1/31-40, 600 W) and "wash" (1/41-50,
// 400 W). The scene is also given Bo, another visitor.
pub fn with_full_circuit(scene: fn(TestClient, TestClient)) {
  with_rig(["a"], ann => {
    expect ann.post("/fixtures", spot("spot", 31, "a", 600)).status() == 201
    expect ann.post("/fixtures", spot("wash", 41, "a", 400)).status() == 201
    scene(ann, join("bo", "visitor"))
  })
}

// Ann has "a" at address 1 and "b" at 11, both on "a1", and "c" at 21 on "a2".
pub fn with_three_spots(scene: fn(TestClient)) {
  with_circuits(() => {
    ann = join("ann", "visitor")
    added = [spot("a", 1), spot("b", 11), spot("c", 21, "a2")]
    expect ann.post("/repatch", repatch_of(add: added)).status() == 200
    scene(ann)
  })
}

// One repatch that touches each of those three. It can be retried.
pub fn swap_and_strike(client: TestClient) -> Reply {
  body = `{"change":[{"name":"a","address":11},{"name":"b","address":1}],"remove":["c"]}`
  with_key(client, "k").post("/repatch", body)
}
