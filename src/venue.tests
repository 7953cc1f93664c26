// Helpers for the tests that run the real server on a simulated network, disk and clock.
import json
import server/scenarios { Reply, TestClient, as_user }
import ./main

const house_token = "a-token-for-the-house-staff"

pub fn with_server(scene: fn()) {
  scenarios.run(main.main, settings: ["HOUSE_TOKENS=hal:{house_token}"], scene)
}

pub fn house() -> TestClient {
  as_user("hal").with_header("authorization", "Bearer {house_token}")
}

pub fn set_limit(circuit: Str, watts: Int) -> Reply {
  house().put("/circuits/{circuit}", json.object().put("limit_watts", watts).finish())
}

// Has house staff add someone to the crew, and returns a client with their token.
pub fn join(name: Str, role: Str) -> TestClient {
  added = house().post("/crew", json.object().put("name", name).put("role", role).finish())
  as_user(name).with_login(added)
}
