// Nine visitors use all of a day's keys, on a built server with the memory that README.md advises
// for eleven writers. Someone who has used none can then still preview and save.
import json
import tasks
import web
import ./built {
  Fixture, Group, Repatch, advised_mb, check_status, client, house_token, join, repatch, send,
  start, stop,
}

fn use_a_days_keys(visitor: web.Client, universe: Int) {
  add = List.filled_by(12, at => {
    name = "v{universe}-spot-{(at + 1).zero_pad(2)}"
    Fixture { name, model: "Spot", universe, address: at + 1, circuit: "a" }
  })

  check_status(
    "twelve lights",
    send(visitor, "POST", "/repatch", json.encode(Repatch { add })),
    200,
  )
  group = Group { universes: [universe], circuits: ["a"], move: add.map(light => light.name) }
  body = json.encode(Repatch { place: [group] })
  _ = tasks.map_index(8, task => {
    for key in task..20_000 by 8 {
      check_status("v{universe}'s k{key}", send(visitor, "POST", "/repatch", body, "k{key}"), 200)
    }
  })
}

fn main() {
  server = start("data", advised_mb(11))
  house = client(house_token)
  check_status("a circuit", send(house, "PUT", "/circuits/a", `{"limit_watts":2000}`), 201)
  bo = join(house, "bo")
  for number in 1..=9 { use_a_days_keys(join(house, "v{number}"), number) }

  light = Fixture { name: "bo-spot", model: "Spot", universe: 99, address: 1, circuit: "a" }
  for _ in 0..20 {
    _ = repatch(bo, "Bo's repatch", Repatch { add: [light] }, 200)
    check_status("Hal's removal", send(house, "DELETE", "/fixtures/bo-spot", ""), 204)
  }

  stop(server)
}
