import ./sheet { Address, ChannelCount, Fixture, Universe, Watts }

// One circuit, "a1", which takes 1,000 W.
fn judged(fixtures: [Entry]) -> List<Conflict> {
  conflicts(fixtures, Map.of_pairs([("a1", Circuit { limit_watts: 1000 })]))
}

const par = Fixture {
  model: "PAR",
  channels: 1,
  watts: 0,
  universe: 1,
  address: 1,
  circuit: "a1",
  owner: "ann",
  locked: false,
}

fn placed(name: Str, universe: Universe, address: Address, channels: ChannelCount) -> Entry {
  (name, Fixture { ..par, universe, address, channels })
}

fn drawing(name: Str, address: Address, watts: Watts) -> Entry {
  (name, Fixture { ..par, address, watts })
}

fn overlap(first: Str, second: Str, first_address: Int, last_address: Int) -> Conflict {
  :overlap(Overlap { fixtures: [first, second], universe: 1, first_address, last_address })
}

expect judged([]).is_empty()

test "fixtures may touch, but not share an address" {
  expect judged([placed("b", 1, 11, 5), placed("a", 1, 1, 10)]).is_empty()
  expect judged([placed("b", 1, 10, 5), placed("a", 1, 1, 10)]) == [overlap("a", "b", 10, 10)]
  expect judged([placed("a", 1, 7, 1), placed("b", 1, 7, 1)]) == [overlap("a", "b", 7, 7)]
  expect judged([placed("a", 1, 1, 512), placed("b", 2, 1, 512)]).is_empty()
}

test "a wide fixture is named with each one that it covers" {
  fixtures = [placed("a", 1, 5, 2), placed("b", 1, 20, 2), placed("wide", 1, 1, 100)]
  expect judged(fixtures) == [overlap("wide", "a", 5, 6), overlap("wide", "b", 20, 21)]
}

test "a fixture may end at 512, and one that spills doesn't reach the next universe" {
  expect judged([placed("a", 1, 503, 10)]).is_empty()
  expect judged([placed("a", 1, 504, 10), placed("b", 2, 1, 1)])
    == [:past_end(PastEnd { fixture: "a", universe: 1, last_address: 513 })]
}

test "a circuit may be full, but not a watt over" {
  expect judged([drawing("a", 1, 600), drawing("b", 2, 400)]).is_empty()
  over = Overload { circuit: "a1", limit_watts: 1000, load_watts: 1001, fixtures: ["a", "b"] }
  expect judged([drawing("a", 1, 600), drawing("b", 2, 401)]) == [:overload(over)]
}

test "even a fixture that draws nothing needs a circuit that exists" {
  expect judged([("a", Fixture { ..par, circuit: "b2" })])
    == [:unknown_circuit(UnknownCircuit { fixture: "a", circuit: "b2" })]
}

// With few addresses, fixtures often meet.
data Spot { universe: Universe, address: Address, channels: ChannelCount }
  where 1 <= universe <= 2 and address <= 16 and channels <= 6

fn Spot.covers(self, universe: Int, address: Int) -> Bool {
  @universe == universe and @address <= address < @address + @channels
}

test "just the fixtures that share an address are named, with addresses that they do share" (
  spots: List<Spot>,
) {
  var fixtures = List<Entry>(), sharing = Set<Text>(), named = Set<Text>()
  for at, spot in spots {
    fixtures.push(placed("{at}", spot.universe, spot.address, spot.channels))
    for address in spot.address..spot.address + spot.channels {
      if spots.count(other => other.covers(spot.universe, address)) > 1 { sharing.add("{at}") }
    }
  }

  for found in judged(fixtures) {
    :overlap(shared) = found else panic("only overlaps are possible")
    for name in shared.fixtures {
      named.add(name)
      spot = spots[name.to_int() else panic("each name is a number")]
      expect spot.covers(shared.universe, shared.first_address)
      expect spot.covers(shared.universe, shared.last_address)
    }
  }

  expect named == sharing
}
