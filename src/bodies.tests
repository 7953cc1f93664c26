// Helpers that write the JSON that tests send.
import json { Json }

// The JSON for a new fixture, which is a 10-channel, 500 W spot in universe 1 unless told
// otherwise.
pub fn spot(
  name: Str,
  address: Int,
  circuit: Str = "a1",
  watts: Int = 500,
  channels: Int = 10,
  universe: Int = 1,
) -> Text {
  json.object()
    .put("name", name)
    .put("model", "Spot")
    .put("channels", channels)
    .put("watts", watts)
    .put("universe", universe)
    .put("address", address)
    .put("circuit", circuit)
    .finish()
}

pub fn locked(fixture: Str) -> Text { fixture.replace("}", `,"locked":true}`) }

data NewLight is Json { name: Text, model: Text, channels: Int, watts: Int, address: Int? }

// These three return JSON.
pub fn light(name: Str, channels: Int, watts: Int, wish: Int? = none) -> Text {
  json.encode(NewLight { name, model: "Wash", channels, watts, address: wish })
}

pub fn group(universes: [Int], circuits: [Str], move: [Str] = [], add: [Text] = []) -> Text {
  `{"universes":`
    + json.encode(universes)
    + `,"circuits":`
    + json.encode(circuits)
    + (if move.is_empty() { "" } else { `,"move":` + json.encode(move) })
    + (if add.is_empty() { "" } else { `,"add":[` + add.join(",") + "]" })
    + "}"
}

// `others` is the repatch's other lists, each with a comma after it.
pub fn placing(groups: [Text], others: Str = "") -> Text {
  `{` + others + `"place":[` + groups.join(",") + "]}"
}
