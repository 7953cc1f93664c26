// Helpers for the tests that run the real server on a simulated network, disk and clock.
import json
import server/scenarios { Reply, TestClient, as_user }
import ./main

pub const house_token = "a-token-for-the-house-staff"

pub fn with_server(scene: fn()) {
  scenarios.run(main.main, settings: ["HOUSE_TOKENS=hal:{house_token}"], scene)
}

pub fn house() -> TestClient {
  as_user("hal").with_header("authorization", "Bearer {house_token}")
}

pub fn set_limit(circuit: Str, watts: Int) -> Reply {
  house().put("/circuits/{circuit}", json.object().put("limit_watts", watts).finish())
}

// Has house staff add someone to the crew, and returns a client with their token.
pub fn join(name: Str, role: Str) -> TestClient {
  added = house().post("/crew", json.object().put("name", name).put("role", role).finish())
  as_user(name).with_login(added)
}

// The JSON for a new fixture, which is a 10-channel, 500 W spot in universe 1 unless told
// otherwise.
pub fn spot(
  name: Str,
  address: Int,
  circuit: Str = "a1",
  watts: Int = 500,
  channels: Int = 10,
  universe: Int = 1,
) -> Text {
  json.object()
    .put("name", name)
    .put("model", "Spot")
    .put("channels", channels)
    .put("watts", watts)
    .put("universe", universe)
    .put("address", address)
    .put("circuit", circuit)
    .finish()
}

// Starts a server with two circuits, "a1" and "a2", of 1,000 W each.
pub fn with_circuits(scene: fn()) {
  with_server(() => {
    for circuit in ["a1", "a2"] { expect set_limit(circuit, 1000).status() == 201 }
    scene()
  })
}

pub fn sheet_text() -> Text { house().get("/sheet").body }
