// Nine visitors use all of a day's keys, on a built server with the memory that README.md advises
// for eleven writers. Someone who has used none can then still preview and save.
import ./built {
  Fixture, Repatch, advised_mb, check_status, client, house_token, join, repatch, send, start, stop,
}
import ./writers { bring_lights, circuit, keys_per_day }

fn main() {
  server = start("data", advised_mb(11))
  house = client(house_token)
  check_status("a circuit", send(house, "PUT", "/circuits/{circuit}", `{"limit_watts":2000}`), 201)
  bo = join(house, "bo")
  for number in 1..=9 {
    bring_lights(join(house, "v{number}"), number).use_keys(0, keys_per_day)
  }

  light = Fixture { name: "bo-spot", model: "Spot", universe: 99, address: 1, circuit }
  for _ in 0..20 {
    _ = repatch(bo, "Bo's repatch", Repatch { add: [light] }, 200)
    check_status("Hal's removal", send(house, "DELETE", "/fixtures/bo-spot", ""), 204)
  }

  stop(server)
}
