// Stores the most that the limits allow, on a built server with the memory that README.md advises:
// everyone's keys for a day, each with the longest reply that's kept, and the largest sheet. No
// save may be refused. WRITERS sets how many people there are.
import json
import tasks
import web
import ./built {
  Fixture, Group, Repatch, advised_mb, check_status, client, fixture, house_token, join, kill,
  long_name, mb_per_writer, repatch, send, start, stop,
}

const keys_per_day = 20_000
const lights_each = 12

// A write takes far longer on a full sheet, so each person leaves just their last keys for that.
const early_keys = keys_per_day - 100

// `placing` moves their lights to where they are already, and its reply has 1,024 bytes.
data Writer { api: web.Client, placing: Text }

fn bring_lights(take api: web.Client, number: Int) -> Writer {
  universe = 100 + number
  var add = List.filled_by(lights_each, at => {
    name = "{universe}-par-{at.zero_pad(2)}"
    Fixture { name, model: "PAR", universe, address: at + 1, circuit: "a" }
  })

  add[0].name += "x".repeat(11)
  check_status("their lights", send(api, "POST", "/repatch", json.encode(Repatch { add })), 200)
  group = Group { universes: [universe], circuits: ["a"], move: add.map(light => light.name) }
  placing = json.encode(Repatch { place: [group] })
  size = api.post("/repatch", :bytes("application/json", placing.bytes)).body.size
  if size != 1024 { panic("a placing's reply has {size} bytes") }
  Writer { api, placing }
}

fn Writer.place(self, key: Int) -> web.Response {
  send(@api, "POST", "/repatch", @placing, long_name(key))
}

fn Writer.use_keys(self, from: Int, to: Int) {
  _ = tasks.map_index(32, task => {
    for key in (from + task)..to by 32 { check_status("key {key}", @place(key), 200) }
  })
}

fn fill_circuits(house: web.Client) {
  _ = tasks.map_index(8, task => {
    for number in task..9_999 by 8 {
      response = send(house, "PUT", "/circuits/{long_name(number)}", `{"limit_watts":0}`)
      check_status("a circuit", response, 201)
    }
  })
}

fn largest_fixtures(from: Int, count: Int) -> List<Fixture> {
  List.filled_by(count, at => fixture(from + at, "💡".repeat(100)))
}

fn main() {
  count = (Env.get("WRITERS") else "3").to_int() else panic("WRITERS isn't a number")

  // The keys have to fit in the people's share alone, or the advice would fail for a larger crew.
  var server = start("data", count * mb_per_writer())
  house = client(house_token)
  check_status("a circuit", send(house, "PUT", "/circuits/a", `{"limit_watts":0}`), 201)
  writers = List.filled_by(count, number => {
    bring_lights(if number == 0 { house } else { join(house, long_name(number)) }, number)
  })

  for writer in writers { writer.use_keys(0, early_keys) }
  kill(server)

  server = start("data", advised_mb(count))
  (last, room) = (writers[count - 1].api, 10_000 - count * lights_each)
  fill_circuits(house)
  _ = repatch(last, "a full sheet", Repatch { add: largest_fixtures(0, room) }, 200)
  for writer in writers {
    writer.use_keys(early_keys, keys_per_day)
    check_status("one key too many", writer.place(keys_per_day), 429)
    check_status("a retry of the first", writer.place(0), 200)
  }

  remove = List.filled_by(room, number => long_name(number))
  _ = repatch(last, "a new sheet", Repatch { remove, add: largest_fixtures(room, room) }, 200)
  stop(server)
}
