// Runs generated requests on the server and on a plain model, and compares them after each. The
// model is written from the spec, and calls none of the server's code.
import json { Json }
import server/scenarios { Reply, TestClient, kill, start }
import ./venue { house, join, set_limit, with_circuits }

// There are few of each thing, and the addresses are at the end of the universe, so that fixtures
// often meet, spill and overload.
type Person = hal | ann | bo | sam
type Label = a | b | c | d
type Wire = a1 | a2 | a3  // a3 doesn't exist until it's given a limit.
type Small = Int where 0 <= it <= 3

data Place { universe: Bool, slot: Small, wire: Wire }

type Item =
  | add(Label, Place, size: Small)
  | move(Label, Place)
  | swap(Label, Label)
  | lock(Label, Bool)
  | remove(Label)

type Items = List<Item> where it.size <= 3
type Step = repatch(Person, Items) | limit(Wire, Small) | crash
type Steps = List<Step> where it.size <= 16

data Light is Json {
  name: Text,
  channels: Int,
  watts: Int,
  universe: Int,
  address: Int,
  circuit: Text,
  owner: Text,
  locked: Bool,
}

data Limit is Json { name: Text, limit_watts: Int, load_watts: Int }
data Shown is Json { circuits: List<Limit>, fixtures: List<Light> }
data Model { lights: List<Light>, limits: Map<Text, Int> }

fn Model.load(self, circuit: Str) -> Int {
  @lights.filter(light => light.circuit == circuit).sum(light => light.watts)
}

// A conflict of any kind, as README.md and the replies have it.
data Fault is Json {
  kind: Text,
  fixture: Text? = none,
  fixtures: List<Text> = [],
  circuit: Text? = none,
  universe: Int? = none,
  first_address: Int? = none,
  last_address: Int? = none,
  limit_watts: Int? = none,
  load_watts: Int? = none,
}

data Refusal is Json { error: Text, message: Text, conflicts: List<Fault> }

fn Light.addresses(self) -> List<Int> { List.filled_by(@channels, offset => @address + offset) }

// All that's wrong with the sheet, with an overlap for every two lights that share an address.
fn Model.faults(self) -> List<Fault> {
  var found = List<Fault>()
  lights = @lights.sorted_by(light => light.name[..])
  for at, light in lights {
    Light { name, universe, circuit, .. } = light
    for other in lights[..at].filter(each => each.universe == universe) {
      both = light.addresses().filter(address => address <= 512 and other.addresses().has(address))
      if both.is_empty() { continue }
      (first_address, last_address) = (both.first(), both.last())
      found.push(Fault {
        kind: "overlap",
        fixtures: [other.name, name],
        universe,
        first_address,
        last_address,
      })
    }

    if light.addresses().has(513) {
      found.push(Fault {
        kind: "past_end",
        fixture: name,
        universe,
        last_address: light.addresses().last(),
      })
    }

    if not @limits.has(circuit) {
      found.push(Fault { kind: "unknown_circuit", fixture: name, circuit })
    }
  }

  for circuit, limit_watts in @limits {
    if @load(circuit) <= limit_watts { continue }
    fixtures = lights.filter(light => light.circuit == circuit).map(light => light.name)
    found.push(Fault {
      kind: "overload",
      circuit,
      limit_watts,
      load_watts: @load(circuit),
      fixtures,
    })
  }

  found
}

fn overlapping(faults: [Fault]) -> Set<Text> {
  Set.of(faults.filter(fault => fault.kind == "overlap").flat_map(fault => fault.fixtures))
}

// The reply has to list each fault once, in any order, and nothing else. NOTES.md lets it leave out
// some pairs of overlapping lights, so long as it names each light.
fn expect_refusal(reply: Reply, faults: [Fault]) {
  is_forbidden = faults.any(fault => fault.kind is "locked" | "not_yours" | "may_not_lock")
  expect reply.status() == if is_forbidden { 403 } else { 409 }
  refusal = json.decode_strict<Refusal>(reply.body)
  expect refusal.error == if is_forbidden { "forbidden" } else { "conflict" }

  named = refusal.conflicts.map(fault => Fault { ..fault, fixtures: fault.fixtures.sorted() })
  for fault in named {
    expect faults.has(fault) and named.count(each => each == fault) == 1
  }

  for fault in faults { expect fault.kind == "overlap" or named.has(fault) }
  expect overlapping(named) == overlapping(faults)
}

// Expects the reply to a request that would leave `next`, and takes that on if it's accepted.
fn Model.settle(edit self, reply: Reply, success: Int, next: Model, faults: [Fault]) {
  if not faults.is_empty() { return expect_refusal(reply, faults) }
  expect reply.status() == success
  self = next
}

fn Model.light(self, label: Label) -> Light? {
  @lights.first_where(light => light.name == label.name)
}

fn Light.at(self, place: Place) -> Light {
  Light {
    ..self,
    universe: Int(place.universe),
    address: 506 + 2 * place.slot,
    circuit: place.wire.name,
  }
}

fn Light.in_place_of(self, other: Light) -> Light {
  Light { ..self, universe: other.universe, address: other.address, circuit: other.circuit }
}

// One entry of a repatch. `was` is none if it adds a light, and `now` if it removes one.
data Wish { name: Text, was: Light?, now: Light? }

fn blank(label: Label, owner: Str) -> Light {
  Light {
    name: label.name,
    channels: 1,
    watts: 0,
    universe: 0,
    address: 1,
    circuit: "a1",
    owner,
    locked: false,
  }
}

fn Model.wishes(self, id: Str, item: Item) -> List<Wish> {
  match item {
    :add(label, place, size) => {
      now = Light { ..blank(label, id).at(place), channels: 1 + size, watts: 250 * size }
      [Wish { name: label.name, was: none, now }]
    }
    :move(label, place) => [@changing(label, light => light.at(place))]
    :swap(one, other) => [
      @changing(one, light => light.in_place_of(@light(other) else light)),
      @changing(other, light => light.in_place_of(@light(one) else light)),
    ]
    :lock(label, locked) => [@changing(label, light => Light { ..light, locked })]
    :remove(label) => [Wish { ..@changing(label, light => light), now: none }]
  }
}

// A light that isn't there is still asked for, which the server has to refuse.
fn Model.changing(self, label: Label, change: fn(Light) -> Light) -> Wish {
  was = @light(label) else blank(label, "nobody")
  Wish { name: label.name, was, now: change(was) }
}

fn denial(person: Person, wish: Wish) -> Text? {
  if person is :hal { return none }
  if wish.was is some(light) {
    if light.locked { return "locked" }
    if light.owner != person.name { return "not_yours" }
  }

  if wish.now?.locked == true { "may_not_lock" } else { none }
}

// Returns the sheet that the repatch would leave, and the reasons why it has to be refused.
fn Model.after(self, person: Person, wishes: [Wish]) -> (Model, List<Fault>) {
  var next = copy self, faults = List<Fault>()
  for wish in wishes {
    if wishes.count(other => other.name == wish.name) > 1 {
      _ = faults.push_unique(Fault { kind: "repeated", fixture: wish.name })
    }
  }

  if not faults.is_empty() { return (next, faults) }
  for wish in wishes {
    is_there = @lights.any(light => light.name == wish.name)
    if is_there != (wish.was is not none) {
      faults.push(Fault {
        kind: if is_there { "name_taken" } else { "unknown_fixture" },
        fixture: wish.name,
      })

      continue
    }

    if denial(person, wish) is some(kind) { faults.push(Fault { kind, fixture: wish.name }) }
    next.lights.retain(light => light.name != wish.name)
    if wish.now is some(light) { next.lights.push(light) }
  }

  faults.append(next.faults())
  (next, faults)
}

fn body_of(wishes: [Wish]) -> Text {
  var added = List<Text>(), changed = List<Text>(), removed = List<Text>()
  for wish in wishes {
    if wish.now is some(light) {
      fields = json.object()
        .put("name", light.name)
        .put("model", "PAR")
        .put("channels", light.channels)
        .put("watts", light.watts)
        .put("universe", light.universe)
        .put("address", light.address)
        .put("circuit", light.circuit)
        .put("locked", light.locked)
        .finish()
      if wish.was is none { added.push(fields) } else { changed.push(fields) }
    } else {
      removed.push(json.quote(wish.name))
    }
  }

  `{"add":[`
    + added.join(",")
    + `],"change":[`
    + changed.join(",")
    + `],"remove":[`
    + removed.join(",")
    + "]}"
}

fn Model.repatch(edit self, client: TestClient, person: Person, items: [Item]) {
  id = if person is :hal { "house:hal" } else { "{person.name}" }
  wishes = items.flat_map(item => @wishes(id, item))
  reply = client.post("/repatch", body_of(wishes))
  if person is :sam {
    expect reply.status() == 403
  } else {
    (next, faults) = @after(person, wishes)
    @settle(reply, 200, next, faults)
  }
}

fn Model.set_limit(edit self, circuit: Str, watts: Int) {
  var next = copy self
  next.limits[circuit] = watts
  success = if @limits.has(circuit) { 200 } else { 201 }
  @settle(set_limit(circuit, watts), success, next, next.faults())
}

fn Model.check(self, shown: Shown) {
  expect shown.fixtures == @lights.sorted_by(light => (light.universe, light.address))
  expect shown.circuits
    == @limits.map((name, limit_watts) => Limit { name, limit_watts, load_watts: @load(name) })
}

// Most requests would be refused on an empty sheet, so every run begins with three lights.
const opening: List<Step> = [
  :repatch(:ann, [
    :add(:a, Place { universe: false, slot: 0, wire: :a1 }, 1),
    :add(:b, Place { universe: false, slot: 1, wire: :a2 }, 1),
  ]),
  :repatch(:hal, [:add(:c, Place { universe: true, slot: 0, wire: :a1 }, 2)]),
]

test "the server agrees with a plain model of the sheet" (steps: Steps) with scenarios {
  with_circuits(() => {
    clients = [house(), join("ann", "visitor"), join("bo", "visitor"), join("sam", "stagehand")]
    var model = Model { lights: [], limits: Map.of_pairs([("a1", 1000), ("a2", 1000)]) }
    for step in opening + steps {
      match step {
        :repatch(person, items) => model.repatch(clients[Int(person)], person, items)
        :limit(wire, level) => model.set_limit(wire.name, 500 * level)
        :crash => {
          kill()
          start([])
        }
      }

      model.check(json.decode<Shown>(house().get("/sheet").body))
    }
  })
}
