// Stores the most that the limits allow, on a built server with the memory that README.md advises:
// everyone's keys for a day, each with the longest reply that's kept, and the largest sheet. No
// save may be refused. WRITERS sets how many people there are.
import tasks
import web
import ./built {
  Fixture, Repatch, advised_mb, check_status, client, fixture, house_token, join, kill, long_name,
  mb_per_writer, repatch, send, start, stop,
}
import ./writers { bring_lights, circuit, keys_per_day, lights_each }

// A write takes far longer on a full sheet, so each person leaves just their last keys for that.
const early_keys = keys_per_day - 50

fn fill_circuits(house: web.Client) {
  _ = tasks.map_index(8, task => {
    for number in task..9_999 by 8 {
      response = send(house, "PUT", "/circuits/{long_name(number)}", `{"limit_watts":0}`)
      check_status("a circuit", response, 201)
    }
  })
}

fn largest_fixtures(from: Int, count: Int) -> List<Fixture> {
  List.filled_by(count, at => fixture(from + at, "💡".repeat(100)))
}

fn main() {
  count = (Env.get("WRITERS") else "3").to_int() else panic("WRITERS isn't a number")

  // The keys have to fit in the people's share alone, or the advice would fail for a larger crew.
  var server = start("data", count * mb_per_writer())
  house = client(house_token)
  check_status("a circuit", send(house, "PUT", "/circuits/{circuit}", `{"limit_watts":0}`), 201)
  people = List.filled_by(count, number => {
    bring_lights(if number == 0 { house } else { join(house, long_name(number)) }, number)
  })

  for writer in people { writer.use_keys(0, early_keys) }
  kill(server)

  server = start("data", advised_mb(count))
  (last, room) = (people[count - 1].api, 10_000 - count * lights_each)
  fill_circuits(house)
  _ = repatch(last, "a full sheet", Repatch { add: largest_fixtures(0, room) }, 200)
  for writer in people {
    writer.use_keys(early_keys, keys_per_day)
    check_status("one key too many", writer.place(keys_per_day), 429)
    check_status("a retry of the first", writer.place(0), 200)
  }

  remove = List.filled_by(room, number => long_name(number))
  _ = repatch(last, "a new sheet", Repatch { remove, add: largest_fixtures(room, room) }, 200)
  stop(server)
}
