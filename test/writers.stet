// People who take all the memory that they can with retry keys, for the scripts that test
// README.md's advice on it.
import json
import tasks
import web
import ./built { Fixture, Group, Repatch, check_status, long_name, repatch, send }

pub const keys_per_day = 20_000
const longest_kept_reply = 1024

// With the longest names, this many lights are enough for that reply. Each one slows every write.
pub const lights_each = 5
pub const circuit: Text = "c".repeat(64)

// `placing` moves their lights to where they are already, and gets the longest reply that's kept.
pub type Writer { pub readonly api: web.Client, placing: Text }

// Adds their lights, on `circuit` and in a universe that no other `number` has.
pub fn bring_lights(take api: web.Client, number: Int) -> Writer {
  universe = 100 + number
  add = List.filled_by(lights_each, at => {
    name = "{universe}-par-{at}".pad_end(if at == 0 { 0 } else { 64 }, 'x')
    Fixture { name, model: "PAR", universe, address: at + 1, circuit }
  })

  _ = repatch(api, "their lights", Repatch { add }, 200)
  var group = Group {
    universes: [universe],
    circuits: [circuit],
    move: add.map(light => light.name),
  }

  // The reply names each light once, so the first name makes up the bytes that it's short of.
  missing = longest_kept_reply - repatch(api, "a placing", Repatch { place: [group] }, 200).size
  group.move[0] += "x".repeat(missing)
  renaming = json.object().put("to", group.move[0]).finish()
  check_status("a rename", send(api, "POST", "/fixtures/{add[0].name}/rename", renaming), 200)

  placing = Repatch { place: [group] }
  size = repatch(api, "a padded placing", placing, 200).size
  if size != longest_kept_reply { panic("a padded placing's reply has {size} bytes") }
  Writer { api, placing: json.encode(placing) }
}

pub fn Writer.place(self, key: Int) -> web.Response {
  send(@api, "POST", "/repatch", @placing, long_name(key))
}

pub fn Writer.use_keys(self, from: Int, to: Int) {
  _ = tasks.map_index(32, task => {
    for key in (from + task)..to by 32 { check_status("key {key}", @place(key), 200) }
  })
}
