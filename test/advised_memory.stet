// Stores the most that the limits allow, on a built server with the memory that README.md advises:
// everyone's keys for a day, each with the longest reply that's kept, and the largest sheet. No
// save may be refused. WRITERS sets how many people there are.
import exec
import json
import tasks
import web
import ./built {
  Fixture, Group, Repatch, advised_mb, check, client, fixture, house_token, join, long_name,
  mb_per_writer, send, start, stop,
}

const keys_per_day = 20_000
const lights_each = 12

// A write takes far longer on a full sheet, so each person leaves just their last keys for that.
const early_keys = keys_per_day - 100

// `placing` moves their lights to where they are already, and its reply has 1,024 bytes.
data Writer { api: web.Client, placing: Text }

fn bring_lights(take api: web.Client, number: Int) -> Writer {
  universe = 100 + number
  var add = List.filled_by(lights_each, at => {
    name = "{universe}-par-{at.zero_pad(2)}"
    Fixture { name, model: "PAR", universe, address: at + 1, circuit: "a" }
  })

  add[0].name += "x".repeat(11)
  check("their lights", send(api, "POST", "/repatch", json.encode(Repatch { add })), 200)
  group = Group { universes: [universe], circuits: ["a"], move: add.map(light => light.name) }
  placing = json.encode(Repatch { place: [group] })
  reply = api.post("/repatch", :bytes("application/json", placing.bytes))
  check("the count of a reply's bytes", reply.body.size, 1024)
  Writer { api, placing }
}

fn Writer.place(self, key: Int) -> Int { send(@api, "POST", "/repatch", @placing, long_name(key)) }

fn Writer.use_keys(self, from: Int, to: Int) {
  _ = tasks.map_index(32, task => {
    for key in (from + task)..to by 32 { check("key {key}", @place(key), 200) }
  })
}

fn fill_circuits(house: web.Client) {
  _ = tasks.map_index(8, task => {
    for number in task..9_999 by 8 {
      status = send(house, "PUT", "/circuits/{long_name(number)}", `{"limit_watts":0}`)
      check("a circuit", status, 201)
    }
  })
}

fn preview_and_save(api: web.Client, what: Str, asked: Repatch) {
  body = json.encode(asked)
  check("the preview of {what}", send(api, "POST", "/repatch/preview", body), 200)
  check(what, send(api, "POST", "/repatch", body), 200)
}

fn largest_fixtures(from: Int, count: Int) -> List<Fixture> {
  List.filled_by(count, at => fixture(from + at, "💡".repeat(100)))
}

fn main() {
  count = (Env.get("WRITERS") else "3").to_int() else panic("WRITERS isn't a number")

  // The keys have to fit in the people's share alone, or the advice would fail for a larger crew.
  var server = start("data", count * mb_per_writer())
  house = client(house_token)
  check("a circuit", send(house, "PUT", "/circuits/a", `{"limit_watts":0}`), 201)
  writers = List.filled_by(count, number => {
    bring_lights(if number == 0 { house } else { join(house, long_name(number)) }, number)
  })

  for writer in writers { writer.use_keys(0, early_keys) }
  _ = exec.stop(server, :kill, 0s)

  server = start("data", advised_mb(count))
  (last, room) = (writers[count - 1].api, 10_000 - count * lights_each)
  fill_circuits(house)
  preview_and_save(last, "a full sheet", Repatch { add: largest_fixtures(0, room) })
  for writer in writers {
    writer.use_keys(early_keys, keys_per_day)
    check("one key too many", writer.place(keys_per_day), 429)
    check("a retry of the first", writer.place(0), 200)
  }

  remove = List.filled_by(room, number => long_name(number))
  preview_and_save(last, "a new sheet", Repatch { remove, add: largest_fixtures(room, room) })
  stop(server)
}
