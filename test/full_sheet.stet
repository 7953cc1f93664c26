// Takes the built server to its limits, with real sockets and files: a full sheet with the longest
// names, the largest repatches and placings, renames, a crowd that saves at once, and a kill.
import json { Json }
import tasks
import web
import ./built {
  Fixture, Group, Light, Move, Repatch, check_status, client, house_token, join, kill, long_name,
  repatch, send, start, stop,
}

const fixture_count = 10_000
const circuit_count = 10_000

data Refusal is Json { conflicts: List<json.RawJson> }
data Sheet is Json { fixtures: List<Fixture> }

// These fill their universes with no gaps, and their circuits to the last watt.
fn packed_fixture(number: Int) -> Fixture {
  Fixture {
    name: long_name(number),
    model: "💡".repeat(100),
    channels: 4,
    watts: 100,
    universe: number / 128,
    address: number % 128 * 4 + 1,
    circuit: long_name(number % circuit_count),
  }
}

fn move(number: Int, place_of: Int) -> Move {
  place = packed_fixture(place_of)
  Move { name: long_name(number), universe: place.universe, address: place.address }
}

fn fill(api: web.Client) {
  limit = json.object().put("limit_watts", 100 * fixture_count / circuit_count).finish()
  for number in 0..circuit_count {
    check_status("a circuit", send(api, "PUT", "/circuits/{long_name(number)}", limit), 201)
  }

  check_status("a circuit over the quota", send(api, "PUT", "/circuits/one-too-many", limit), 409)

  _ = repatch(
    api,
    "a full sheet",
    Repatch { add: List.filled_by(fixture_count, number => packed_fixture(number)) },
    200,
  )
  _ = repatch(
    api,
    "one too many",
    Repatch { add: [Fixture { ..packed_fixture(fixture_count), watts: 0 }] },
    409,
  )
}

fn try_largest_repatches(api: web.Client) {
  pile = List.filled_by(fixture_count, number => move(number, 0))
  refusal = json.decode<Refusal>(repatch(api, "all on one address", Repatch { change: pile }, 409))
  if refusal.conflicts.size != fixture_count - 1 { panic("some of the pile weren't named") }

  // This is about the longest refusal there can be: each of 20,000 new fixtures spills, has no
  // circuit and overlaps the rest.
  wrong = List.filled_by(20_000, number => Fixture {
    ..packed_fixture(fixture_count + number),
    model: "PAR",
    universe: 900,
    address: 512,
    circuit: long_name(circuit_count),
  })

  longest = json.decode<Refusal>(repatch(api, "wrong in every way", Repatch { add: wrong }, 409))
  if longest.conflicts.size != 3 * 20_000 - 1 { panic("some of the faults weren't named") }

  replacement = Repatch {
    add: List.filled_by(fixture_count, number => Fixture {
      ..packed_fixture(number),
      name: "new-{number}",
    }),
    remove: List.filled_by(fixture_count, number => long_name(number)),
  }

  _ = repatch(api, "twice the load", Repatch { add: replacement.add }, 409)
  reversal = List.filled_by(fixture_count, number => move(number, fixture_count - 1 - number))
  _ = repatch(api, "the sheet reversed", Repatch { change: reversal }, 200)
  _ = repatch(api, "the sheet replaced", replacement, 200)
}

fn light(name: Str, number: Int) -> Light {
  Fixture { model, channels, watts, .. } = packed_fixture(number)
  Light { name, model, channels, watts }
}

// Each group has 100 circuits of its own, and all of them share 100 universes.
fn group(number: Int) -> Group {
  Group {
    universes: List.filled_by(100, at => at),
    circuits: List.filled_by(100, at => long_name(100 * number + at)),
  }
}

fn try_largest_placings(api: web.Client) {
  // Placing packs these just as `packed_fixture` does.
  packed = List.filled_by(100, number => Group {
    ..group(number),
    add: List.filled_by(100, at => light(long_name(100 * number + at), 100 * number + at)),
  })

  remove = List.filled_by(fixture_count, number => "new-{number}")
  _ = repatch(api, "a full sheet placed", Repatch { remove, place: packed }, 200)
  if api.get_json<Sheet>("/sheet").fixtures
      != List.filled_by(fixture_count, at => packed_fixture(at)) {
    panic("the lights weren't packed in order")
  }

  // Each of these tries 100 universes twice and 100 circuits, and finds nothing.
  hopeless = List.filled_by(100, number => Group {
    ..group(number),
    universes: List.filled_by(100, at => at % 79),
    add: List.filled_by(200, at => Light {
      name: long_name(fixture_count + 200 * number + at),
      model: "PAR",
      channels: 449,
      watts: 1,
      address: 1,
    }),
  })

  short = json.decode<Refusal>(repatch(api, "no room for any", Repatch { place: hopeless }, 409))
  if short.conflicts.size != 2 * 20_000 { panic("some of the lights weren't named") }

  // This lists as many universes as a request can.
  spread = List.filled_by(100, number => Group {
    ..group(number),
    universes: List.filled_by(100, at => 1000 + 100 * number + at),
    move: List.filled_by(100, at => long_name(100 * number + at)),
  })

  _ = repatch(api, "the sheet moved", Repatch { place: spread }, 200)
}

fn race_for_one_address(api: web.Client) {
  began = Clock.monotonic()
  statuses = tasks.map_index(32, number => {
    send(api, "PATCH", "/fixtures/new-{number}", `{"universe":900,"address":1}`).status
  })

  Console.print("32 moves at once: {(Clock.monotonic() - began).ms()} ms")
  if statuses.count(it => it == 200) != 1 or statuses.count(it => it == 409) != 31 {
    panic("the race didn't have just one winner")
  }
}

// Ann's "spot" takes the place of one fixture, so the sheet is still full.
fn rename_on_full_sheet(api: web.Client) {
  ann = join(api, "ann")
  _ = repatch(api, "one removed", Repatch { remove: [long_name(0)] }, 200)
  _ = repatch(
    ann,
    "one added",
    Repatch { add: [Fixture { ..packed_fixture(0), name: "spot" }] },
    200,
  )

  rename(ann, "spot", "ann-spot")
  rename(api, "ann-spot", long_name(0))
}

fn rename(api: web.Client, name: Str, to: Str) {
  expected = api.get_json<Sheet>("/sheet").fixtures
    .map(it => if it.name == name { Fixture { ..it, name: to } } else { it })
  began = Clock.monotonic()
  response = send(api, "POST", "/fixtures/{name}/rename", json.object().put("to", to).finish())
  Console.print("a rename: {response.status} in {(Clock.monotonic() - began).ms()} ms")
  check_status("a rename", response, 200)
  if expected.size != fixture_count { panic("the sheet wasn't full") }
  if api.get_json<Sheet>("/sheet").fixtures != expected { panic("more than a name changed") }
}

fn main() {
  api = client(house_token)
  var server = start("data")
  fill(api)
  try_largest_repatches(api)
  race_for_one_address(api)
  try_largest_placings(api)
  rename_on_full_sheet(api)

  saved = api.get_json<Sheet>("/sheet")
  if saved.fixtures.size != fixture_count { panic("the sheet isn't full") }
  kill(server)
  server = start("data")
  if api.get_json<Sheet>("/sheet") != saved { panic("the sheet didn't survive a kill") }
  stop(server)
}
