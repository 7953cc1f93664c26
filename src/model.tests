// Runs generated requests on the server and on a plain model, and compares them after each. The
// model is written from the spec, and calls none of the server's code.
import json { Json }
import server/scenarios { TestClient, kill, start }
import ./venue { house, join, set_limit, with_circuits }

// There are few of each thing, and the addresses are at the end of the universe, so that fixtures
// often meet, spill and overload.
type Person = hal | ann | bo | sam
type Label = a | b | c | d
type Wire = a1 | a2 | a3  // a3 doesn't exist until it's given a limit.
type Small = Int where 0 <= it <= 3

data Place { universe: Bool, slot: Small, wire: Wire }

type Item =
  | add(Label, Place, size: Small)
  | move(Label, Place)
  | swap(Label, Label)
  | lock(Label, Bool)
  | remove(Label)

type Items = List<Item> where it.size <= 3
type Step = repatch(Person, Items) | limit(Wire, Small) | crash
type Steps = List<Step> where it.size <= 16

data Light is Json {
  name: Text,
  channels: Int,
  watts: Int,
  universe: Int,
  address: Int,
  circuit: Text,
  owner: Text,
  locked: Bool,
}

data Limit is Json { name: Text, limit_watts: Int, load_watts: Int }
data Shown is Json { circuits: List<Limit>, fixtures: List<Light> }
data Model { lights: List<Light>, limits: Map<Text, Int> }

fn Model.load(self, circuit: Str) -> Int {
  @lights.filter(light => light.circuit == circuit).sum(light => light.watts)
}

fn Model.is_safe(self) -> Bool {
  var used = Set<(Int, Int)>()
  for light in @lights {
    if not @limits.has(light.circuit) { return false }
    for address in light.address..light.address + light.channels {
      if address > 512 or used.has((light.universe, address)) { return false }
      used.add((light.universe, address))
    }
  }

  @limits.all((circuit, limit) => @load(circuit) <= limit)
}

fn Model.light(self, label: Label) -> Light? {
  @lights.first_where(light => light.name == label.name)
}

fn Light.at(self, place: Place) -> Light {
  Light {
    ..self,
    universe: Int(place.universe),
    address: 506 + 2 * place.slot,
    circuit: place.wire.name,
  }
}

fn Light.in_place_of(self, other: Light) -> Light {
  Light { ..self, universe: other.universe, address: other.address, circuit: other.circuit }
}

// One entry of a repatch. `was` is none if it adds a light, and `now` if it removes one.
data Wish { name: Text, was: Light?, now: Light? }

fn blank(label: Label, owner: Str) -> Light {
  Light {
    name: label.name,
    channels: 1,
    watts: 0,
    universe: 0,
    address: 1,
    circuit: "a1",
    owner,
    locked: false,
  }
}

fn Model.wishes(self, id: Str, item: Item) -> List<Wish> {
  match item {
    :add(label, place, size) => {
      now = Light { ..blank(label, id).at(place), channels: 1 + size, watts: 250 * size }
      [Wish { name: label.name, was: none, now }]
    }
    :move(label, place) => [@changing(label, light => light.at(place))]
    :swap(one, other) => [
      @changing(one, light => light.in_place_of(@light(other) else light)),
      @changing(other, light => light.in_place_of(@light(one) else light)),
    ]
    :lock(label, locked) => [@changing(label, light => Light { ..light, locked })]
    :remove(label) => [Wish { ..@changing(label, light => light), now: none }]
  }
}

// A light that isn't there is still asked for, which the server has to refuse.
fn Model.changing(self, label: Label, change: fn(Light) -> Light) -> Wish {
  was = @light(label) else blank(label, "nobody")
  Wish { name: label.name, was, now: change(was) }
}

// Returns the sheet that the repatch leaves, or none if it has to be refused.
fn Model.after(self, person: Person, wishes: [Wish]) -> Model? {
  if person is :sam { return none }
  var next = copy self
  for wish in wishes {
    if wishes.count(other => other.name == wish.name) > 1 { return none }
    if @lights.any(light => light.name == wish.name) != (wish.was is not none) { return none }
    for light in [wish.was, wish.now].filter_map(it => it) {
      if person is not :hal and (light.locked or light.owner != person.name) { return none }
    }

    next.lights.retain(light => light.name != wish.name)
    if wish.now is some(light) { next.lights.push(light) }
  }

  if next.is_safe() { next } else { none }
}

fn body_of(wishes: [Wish]) -> Text {
  var added = List<Text>(), changed = List<Text>(), removed = List<Text>()
  for wish in wishes {
    if wish.now is some(light) {
      fields = json.object()
        .put("name", light.name)
        .put("model", "PAR")
        .put("channels", light.channels)
        .put("watts", light.watts)
        .put("universe", light.universe)
        .put("address", light.address)
        .put("circuit", light.circuit)
        .put("locked", light.locked)
        .finish()
      if wish.was is none { added.push(fields) } else { changed.push(fields) }
    } else {
      removed.push(json.quote(wish.name))
    }
  }

  `{"add":[`
    + added.join(",")
    + `],"change":[`
    + changed.join(",")
    + `],"remove":[`
    + removed.join(",")
    + "]}"
}

fn Model.repatch(edit self, client: TestClient, person: Person, items: [Item]) {
  id = if person is :hal { "house:hal" } else { "{person.name}" }
  wishes = items.flat_map(item => @wishes(id, item))
  reply = client.post("/repatch", body_of(wishes))
  if @after(person, wishes) is some(next) {
    expect reply.status() == 200
    self = next
  } else if person is :sam {
    expect reply.status() == 403
  } else {
    expect reply.status() is 403 | 409 and reply.int_at("conflicts.size") > 0
  }
}

fn Model.set_limit(edit self, circuit: Str, watts: Int) {
  status = if @load(circuit) > watts { 409 } else if @limits.has(circuit) { 200 } else { 201 }
  expect set_limit(circuit, watts).status() == status
  if status != 409 { @limits[circuit] = watts }
}

fn Model.check(self, shown: Shown) {
  expect shown.fixtures == @lights.sorted_by(light => (light.universe, light.address))
  expect shown.circuits
    == @limits.map((name, limit_watts) => Limit { name, limit_watts, load_watts: @load(name) })
}

// Most requests would be refused on an empty sheet, so every run begins with three lights.
const opening: List<Step> = [
  :repatch(:ann, [
    :add(:a, Place { universe: false, slot: 0, wire: :a1 }, 1),
    :add(:b, Place { universe: false, slot: 1, wire: :a2 }, 1),
  ]),
  :repatch(:hal, [:add(:c, Place { universe: true, slot: 0, wire: :a1 }, 2)]),
]

test "the server agrees with a plain model of the sheet" (steps: Steps) with scenarios {
  with_circuits(() => {
    clients = [house(), join("ann", "visitor"), join("bo", "visitor"), join("sam", "stagehand")]
    var model = Model { lights: [], limits: Map.of_pairs([("a1", 1000), ("a2", 1000)]) }
    for step in opening + steps {
      match step {
        :repatch(person, items) => model.repatch(clients[Int(person)], person, items)
        :limit(wire, level) => model.set_limit(wire.name, 500 * level)
        :crash => {
          kill()
          start([])
        }
      }

      model.check(json.decode<Shown>(house().get("/sheet").body))
    }
  })
}
