// Helpers that write the JSON that tests send. They take any value, even one that the server has to
// refuse.
import json { Json }

// This leaves out each field that's none.
data Sent is Json {
  name: Text,
  model: Text,
  channels: Int,
  watts: Int,
  universe: Int? = none,
  address: Int?,
  circuit: Text? = none,
  locked: Bool?,
}

// A new fixture, with its place.
pub fn spot(
  name: Str,
  address: Int,
  circuit: Str = "a1",
  watts: Int = 500,
  channels: Int = 10,
  universe: Int = 1,
  model: Str = "Spot",
  locked: Bool? = none,
) -> Text {
  json.encode(Sent { name, model, channels, watts, universe, address, circuit, locked })
}

// A new light for a group, which the service has to find a place for.
pub fn light(
  name: Str,
  channels: Int,
  watts: Int,
  wish: Int? = none,
  locked: Bool? = none,
) -> Text {
  json.encode(Sent { name, model: "Wash", channels, watts, address: wish, locked })
}

// Here and below, a list that's optional is left out if it's empty.
pub fn group(universes: [Int], circuits: [Str], move: [Str] = [], add: [Text] = []) -> Text {
  var body = json.object().ints("universes", universes).raw("circuits", json.encode(circuits))
  if not move.is_empty() { body = body.raw("move", json.encode(move)) }
  if not add.is_empty() { body = body.raw_list("add", add) }
  body.finish()
}

pub fn repatch_of(
  add: [Text] = [],
  change: [Text] = [],
  remove: [Text] = [],
  place: [Text] = [],
) -> Text {
  var body = json.object()
  if not add.is_empty() { body = body.raw_list("add", add) }
  if not change.is_empty() { body = body.raw_list("change", change) }
  if not remove.is_empty() { body = body.texts("remove", remove) }
  if not place.is_empty() { body = body.raw_list("place", place) }
  body.finish()
}

// A repatch that has only these groups.
pub fn placing(groups: [Text]) -> Text { json.object().raw_list("place", groups).finish() }

// These find places in `venue.with_spare_power`, though not in the order that they're listed.
pub fn three_lights() -> Text {
  add = [light("p", 12, 600), light("q", 10, 1000), light("r", 10, 1500)]
  placing([group([1], ["a", "b", "c"], add: add)])
}

// Spoils a good body with one more field. `value` is JSON.
pub fn with_field(body: Str, name: Str, value: Str) -> Text {
  var tree = json.decode<json.Tree>(body)
  expect tree.put(name, json.decode<json.Tree>(value))
  tree.json()
}

expect with_field(`{"name":"a"}`, "address", "null") == `{"name":"a","address":null}`
