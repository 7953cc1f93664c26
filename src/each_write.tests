// Helpers for the tests that try every route that writes.
import server/scenarios { Reply, TestClient }
import ./bodies { spot }

pub const strike = `{"remove":["spot"]}`

pub data Write { route: Text, name: Text = "", body: Text = "", is_for_house: Bool = false }

// A request to each route that writes. Each one works if they're sent in this order, in
// `venue.with_full_circuit`.
pub fn writes() -> List<Write> {
  [
    Write { route: "POST /fixtures", body: spot("new", 101, "a", 0) },
    Write { route: "PATCH /fixtures/:name", name: "new", body: `{"address":201}` },
    Write { route: "POST /fixtures/:name/rename", name: "new", body: `{"to":"old"}` },
    Write { route: "DELETE /fixtures/:name", name: "old" },
    Write { route: "POST /repatch/preview", body: strike },
    Write { route: "POST /repatch", body: strike },
    for_house("PUT /circuits/:name", "b", `{"limit_watts":5}`),
    for_house("DELETE /circuits/:name", "b"),
    for_house("POST /crew", body: `{"name":"cy","role":"visitor"}`),
    for_house("POST /crew/:name/token", "cy"),
    for_house("DELETE /crew/:name/token", "cy"),
  ]
}

fn for_house(route: Str, name: Str = "", body: Str = "") -> Write {
  Write { route, name, body, is_for_house: true }
}

pub type Extra = query(Text) | header(Text, value: Text)

pub fn Write.send(self, take client: TestClient, extra: Extra? = none) -> Reply {
  [method, pattern] = @route.words().list() else panic("a route is a method and a path")
  var sender = client, target = pattern.replace(":name", @name)
  match extra {
    some(:query(text)) => target += "?{text}"
    some(:header(name, value)) => sender = sender.with_header(name, value)
    none => {}
  }

  sender.call(method, target, @body)
}
