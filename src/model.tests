// Runs generated requests on the server and on a plain model, and compares them after each. The
// model is written from the spec, and calls none of the server's code.
import json { Json }
import server/scenarios { Reply, TestClient, as_user }
import ./venue { Crash, house, join, restart_after, set_limit, with_circuits }

// There are few of each thing, and the addresses are at the end of the universe, so that fixtures
// often meet, spill and overload.
type Person = hal | ann | bo | sam
type Member = ann | bo | sam
type Label = a | b | c | d
type Wire = a1 | a2 | a3  // a3 doesn't exist until it's given a limit.
type Small = Int where 0 <= it <= 3

data Position { universe: Bool, slot: Small, wire: Wire }

type Maker = par | wash

// What a change sends. It leaves out each field that's none.
data Tweak {
  maker: Maker?,
  size: Small?,
  power: Small?,
  universe: Bool?,
  slot: Small?,
  wire: Wire?,
  locked: Bool?,
}

type Item =
  | add(Label, Position, size: Small, locked: Bool?)
  | move(Label, Position)
  | tweak(Label, Tweak)
  | swap(Label, Label)
  | lock(Label, Bool)
  | remove(Label)

type Items = List<Item> where it.size <= 3

// A new light in a group. With no label, it gets a name that's never been used. Some are so wide
// that a universe soon runs out of room.
data Arrival { label: Label?, size: Small, power: Small, wish: Small?, is_locked: Bool }

data Truss { universes: List<Bool>, wires: List<Wire>, moves: List<Label>, arrivals: List<Arrival> }
  where 1 <= universes.size <= 3 and 1 <= wires.size <= 3 and moves.size <= 2 and arrivals.size <= 4

type Trusses = List<Truss> where it.size <= 3

// What someone adds to a write, in the hope of holding it back.
type Hedge = query | if_match | if_none_match | if_unmodified_since

type Step =
  | repatch(Person, Items)
  | place(Person, Items, Trusses)
  | one_by_one(Person, Item)
  | rename(Person, Label, to: Label)
  | hedge(Person, Label, Hedge)
  | limit(Wire, Small)
  | unwire(Wire)
  | replace_token(Member)
  | revoke_token(Member)
  | crash(Crash)

type Steps = List<Step> where it.size <= 24

data Fixture is Json {
  name: Text,
  model: Text,
  channels: Int,
  watts: Int,
  universe: Int,
  address: Int,
  last_address: Int,
  circuit: Text,
  owner: Text,
  locked: Bool,
}

data Limit is Json { name: Text, limit_watts: Int, load_watts: Int }
data Shown is Json { circuits: List<Limit>, fixtures: List<Fixture> }

data Model { fixtures: List<Fixture>, limits: Map<Text, Int>, revoked: Set<Text> = Set() }

fn Model.load(self, circuit: Str) -> Int {
  @fixtures.filter(fixture => fixture.circuit == circuit).sum(fixture => fixture.watts)
}

// A conflict of any kind, as README.md and the replies have it.
data Fault is Json {
  kind: Text,
  fixture: Text? = none,
  fixtures: List<Text> = [],
  circuit: Text? = none,
  universe: Int? = none,
  first_address: Int? = none,
  last_address: Int? = none,
  limit_watts: Int? = none,
  load_watts: Int? = none,
}

data Refusal is Json { error: Text, message: Text, conflicts: List<Fault> }

fn Fixture.addresses(self) -> List<Int> { List.filled_by(@channels, offset => @address + offset) }

// All that's wrong with the sheet, with an overlap for every two fixtures that share an address.
fn Model.faults(self) -> List<Fault> {
  var found = List<Fault>()
  fixtures = @fixtures.sorted_by(fixture => fixture.name[..])
  for at, fixture in fixtures {
    Fixture { name, universe, circuit, .. } = fixture
    for other in fixtures[..at].filter(each => each.universe == universe) {
      both =
        fixture.addresses().filter(address => address <= 512 and other.addresses().has(address))
      if both.is_empty() { continue }
      (first_address, last_address) = (both.first(), both.last())
      found.push(Fault {
        kind: "overlap",
        fixtures: [other.name, name],
        universe,
        first_address,
        last_address,
      })
    }

    if fixture.addresses().has(513) {
      found.push(Fault {
        kind: "past_end",
        fixture: name,
        universe,
        last_address: fixture.addresses().last(),
      })
    }

    if not @limits.has(circuit) {
      found.push(Fault { kind: "unknown_circuit", fixture: name, circuit })
    }
  }

  for circuit, limit_watts in @limits {
    if @load(circuit) <= limit_watts { continue }
    names = fixtures.filter(fixture => fixture.circuit == circuit).map(fixture => fixture.name)
    found.push(Fault {
      kind: "overload",
      circuit,
      limit_watts,
      load_watts: @load(circuit),
      fixtures: names,
    })
  }

  found
}

// Each fixture that's in an overlap, with each address that it shares.
fn overlapping(faults: [Fault]) -> Set<(Text, Int)> {
  var shared = Set<(Text, Int)>()
  for fault in faults.filter(each => each.kind == "overlap") {
    (some(first), some(last)) =
      (fault.first_address, fault.last_address) else panic("an overlap has addresses")
    for name in fault.fixtures {
      for address in first..=last { shared.add((name, address)) }
    }
  }

  shared
}

fn Model.fixture(self, name: Str) -> Fixture? {
  @fixtures.first_where(fixture => fixture.name == name)
}

// The fields that a request sends for one fixture.
data Fields is Json {
  name: Text? = none,
  model: Text? = none,
  channels: Int? = none,
  watts: Int? = none,
  universe: Int? = none,
  address: Int? = none,
  circuit: Text? = none,
  locked: Bool? = none,
}

fn Fixture.given(self, fields: Fields) -> Fixture {
  (address, channels) = (fields.address else @address, fields.channels else @channels)
  Fixture {
    ..self,
    model: fields.model else @model,
    channels,
    watts: fields.watts else @watts,
    universe: fields.universe else @universe,
    address,
    last_address: address + channels - 1,
    circuit: fields.circuit else @circuit,
    locked: fields.locked else @locked,
  }
}

fn blank(name: Str, owner: Str) -> Fixture {
  Fixture {
    name,
    model: "",
    channels: 1,
    watts: 0,
    universe: 0,
    address: 1,
    last_address: 1,
    circuit: "",
    owner,
    locked: false,
  }
}

fn Position.fields(self) -> Fields {
  Fields { universe: Int(@universe), address: 506 + 2 * @slot, circuit: @wire.name }
}

fn Tweak.fields(self) -> Fields {
  Fields {
    model: @maker.map(maker => "{maker.name}"),
    channels: @size.map(size => 1 + size),
    watts: @power.map(power => 250 * power),
    universe: @universe.map(is_second => Int(is_second)),
    address: @slot.map(slot => 506 + 2 * slot),
    circuit: @wire.map(wire => "{wire.name}"),
    locked: @locked,
  }
}

fn Label.position_in(self, model: Model) -> Fields {
  fixture = model.fixture(@name) else return Fields {}
  Fields { universe: fixture.universe, address: fixture.address, circuit: fixture.circuit }
}

// One entry of a repatch, or one request to a route for a single fixture.
type Verb = add | change | remove
data Entry { verb: Verb, name: Text, fields: Fields = Fields {} }

fn changing(label: Label, fields: Fields) -> Entry {
  Entry { verb: :change, name: label.name, fields }
}

// A fixture that isn't there is still asked for, which the server has to refuse.
fn Item.entries(self, model: Model) -> List<Entry> {
  match self {
    :add(label, position, size, locked) => {
      fields = Fields {
        ..position.fields(),
        model: "par",
        channels: 1 + size,
        watts: 250 * size,
        locked,
      }

      [Entry { verb: :add, name: label.name, fields }]
    }
    :move(label, position) => [changing(label, position.fields())]
    :tweak(label, tweak) => [changing(label, tweak.fields())]
    :swap(one, other) => [
      changing(one, other.position_in(model)),
      changing(other, one.position_in(model)),
    ]
    :lock(label, locked) => [changing(label, Fields { locked })]
    :remove(label) => [Entry { verb: :remove, name: label.name }]
  }
}

fn Person.id(self) -> Text {
  if self is :hal { "house:hal" } else { "{@name}" }
}

fn denial(person: Person, was: Fixture?, now: Fixture?) -> Text? {
  if person is :hal { return none }
  if was is some(fixture) {
    if fixture.locked { return "locked" }
    if fixture.owner != person.name { return "not_yours" }
  }

  if now?.locked == true { "may_not_lock" } else { none }
}

data Group is Json {
  universes: List<Int>,
  circuits: List<Text>,
  move: List<Text>,
  add: List<Fields>,
}

// `names_used` counts the names that have been made up so far.
fn Truss.group(self, edit names_used: Int) -> Group {
  var add = List<Fields>()
  for arrival in @arrivals {
    names_used += 1
    add.push(Fields {
      name: if arrival.label is some(label) { "{label.name}" } else { "new-{names_used}" },
      model: "par",
      channels: [1, 3, 252, 505][arrival.size],
      watts: 250 * arrival.power,
      address: arrival.wish.map(slot => [1, 254, 508, 510][slot]),
      locked: if arrival.is_locked { true } else { none },
    })
  }

  Group {
    universes: @universes.map(is_second => Int(is_second)),
    circuits: @wires.map(wire => "{wire.name}"),
    move: @moves.map(label => "{label.name}"),
    add,
  }
}

// The group's lights in order, as the entries that they'd be if they had places.
fn Group.entries(self) -> List<Entry> {
  @move.map(name => Entry { verb: :change, name })
    + @add.map(fields => Entry { verb: :add, name: fields.name else panic("it has one"), fields })
}

// A light that's being placed. While it is, an address of 0 or a circuit of "" means that it has
// none, so it can stand on the model's sheet and take just what it's been given.
data Light { name: Text, group: Group, wish: Int? }

fn Model.is_free(self, universe: Int, first: Int, channels: Int) -> Bool {
  last = first + channels - 1
  last <= 512 and not @fixtures.any(fixture => {
    fixture.address != 0
      and fixture.universe == universe
      and fixture.address <= last
      and first <= fixture.last_address
  })
}

fn Model.give(edit self, name: Str, fields: Fields) {
  edit fixture = @fixtures.first_where(each => each.name == name) else panic("it's on the sheet")
  fixture = fixture.given(fields)
}

fn Model.take_address(edit self, light: Light, addresses: [Int]) {
  fixture = @fixture(light.name) else panic("it's on the sheet")
  if fixture.address != 0 { return }
  for universe in light.group.universes {
    for address in addresses {
      if @is_free(universe, address, fixture.channels) {
        return @give(fixture.name, Fields { universe, address })
      }
    }
  }
}

// Follows the three steps in README.md, and returns what each light is left short of.
fn Model.place(edit self, queue: [Light]) -> List<Fault> {
  for light in queue { @give(light.name, Fields { address: 0, circuit: "" }) }
  for light in queue {
    if light.wish is some(address) { @take_address(light, [address]) }
  }

  for light in queue { @take_address(light, List.filled_by(512, at => at + 1)) }
  for watts in reverse 0..=750 {
    for light in queue.filter(each => @fixture(each.name)?.watts == watts) {
      circuit = light.group.circuits.first_where(name => {
        @limits.get(name) is some(limit) and @load(name) + watts <= limit
      })

      @give(light.name, Fields { circuit })
    }
  }

  var short = List<Fault>()
  for Fixture { name, address, circuit, .. } in @fixtures {
    if address == 0 { short.push(Fault { kind: "no_address", fixture: name }) }
    if circuit == "" { short.push(Fault { kind: "no_power", fixture: name }) }
  }

  @fixtures.retain(fixture => fixture.address != 0 and fixture.circuit != "")
  short
}

// Returns the sheet that the repatch would leave, and the reasons why it has to be refused.
fn Model.after(self, person: Person, plain: [Entry], groups: [Group] = []) -> (Model, List<Fault>) {
  var next = copy self, faults = List<Fault>(), queue = List<Light>()
  entries = plain + groups.flat_map(group => group.entries())
  for entry in entries {
    if entries.count(other => other.name == entry.name) > 1 {
      _ = faults.push_unique(Fault { kind: "repeated", fixture: entry.name })
    }
  }

  if not faults.is_empty() { return (next, faults) }
  for entry in entries {
    was = @fixture(entry.name)
    is_there = was is not none
    if is_there == (entry.verb is :add) {
      faults.push(Fault {
        kind: if is_there { "name_taken" } else { "unknown_fixture" },
        fixture: entry.name,
      })

      continue
    }

    changed = (was else blank(entry.name, person.id())).given(entry.fields)
    now = if entry.verb is :remove { none } else { some(changed) }
    if denial(person, was, now) is some(kind) { faults.push(Fault { kind, fixture: entry.name }) }
    next.fixtures.retain(fixture => fixture.name != entry.name)
    if now is some(fixture) { next.fixtures.push(fixture) }
    if groups.first_where(each => each.entries().has(entry)) is some(group) {
      queue.push(Light { name: entry.name, group, wish: entry.fields.address else was?.address })
    }
  }

  for circuit in groups.flat_map(group => group.circuits) {
    if not @limits.has(circuit) {
      _ = faults.push_unique(Fault { kind: "no_such_circuit", circuit })
    }
  }

  faults.append(next.place(queue))
  faults.append(next.faults())
  (next, faults)
}

fn Entry.named_fields(self) -> Fields { Fields { ..@fields, name: @name } }

data Repatch is Json {
  add: List<Fields>,
  change: List<Fields>,
  remove: List<Text>,
  place: List<Group>?,
}

data Placed is Json { name: Text, universe: Int, address: Int, last_address: Int, circuit: Text }
data Summary is Json { added: Int, changed: Int, removed: Int, placed: List<Placed>? }

fn Model.placed(self, name: Str) -> Placed {
  Fixture { universe, address, last_address, circuit, .. } =
    @fixture(name) else panic("it was placed")
  Placed { name, universe, address, last_address, circuit }
}

// Returns the status that refuses everything this person sends to the fixtures, if there's one.
fn Model.barred(self, person: Person) -> Int? {
  if @revoked.has(person.name) { 401 } else if person is :sam { 403 } else { none }
}

// What a request has to get. Only `accepted` changes the model, and `failed` has no conflicts.
type Verdict = accepted(status: Int) | refused(List<Fault>) | failed(status: Int)

fn is_forbidden(faults: [Fault]) -> Bool {
  faults.any(fault => fault.kind is "locked" | "not_yours" | "may_not_lock")
}

// A request that would leave `next` happens completely or not at all.
fn Model.settle(edit self, success: Int, next: Model, faults: [Fault]) -> Verdict {
  if not faults.is_empty() { return :refused(faults) }
  self = next
  :accepted(success)
}

fn Model.repatch(edit self, person: Person, entries: [Entry], groups: [Group]) -> Verdict {
  if @barred(person) is some(status) { return :failed(status) }
  (next, faults) = @after(person, entries, groups)
  @settle(200, next, faults)
}

// The reply to a repatch that the model has just accepted.
fn Model.summary(self, entries: [Entry], groups: [Group]) -> Summary {
  lights = groups.flat_map(group => group.entries())
  Summary {
    added: (entries + lights).count(entry => entry.verb is :add),
    changed: (entries + lights).count(entry => entry.verb is :change),
    removed: entries.count(entry => entry.verb is :remove),
    placed: if groups.is_empty() { none } else { lights.map(entry => @placed(entry.name)) },
  }
}

fn Model.patch_one(edit self, person: Person, entry: Entry) -> Verdict {
  if @barred(person) is some(status) { return :failed(status) }
  if entry.verb is not :add and @fixture(entry.name) is none { return :failed(404) }
  success = match entry.verb {
    :add => 201
    :change => 200
    :remove => 204
  }

  (next, faults) = @after(person, [entry])
  @settle(success, next, faults)
}

fn Model.rename(edit self, person: Person, name: Str, to: Str) -> Verdict {
  if @barred(person) is some(status) { return :failed(status) }
  if @fixture(name) is none { return :failed(404) }

  // It's refused as a change that sends no fields would be.
  var (next, faults) = @after(person, [Entry { verb: :change, name }])
  if @fixtures.any(other => other.name != name and other.name == to) {
    faults.push(Fault { kind: "name_taken", fixture: to })
  }

  for edit fixture in next.fixtures {
    if fixture.name == name { fixture.name = to }
  }

  @settle(200, next, faults)
}

// A write to a fixture that has a query or a condition fails, whatever it would have got without.
fn Model.hedged_write(self, person: Person) -> Verdict { :failed(@barred(person) else 400) }

fn Model.set_limit(edit self, circuit: Str, watts: Int) -> Verdict {
  var next = copy self
  next.limits[circuit] = watts
  @settle(if @limits.has(circuit) { 200 } else { 201 }, next, next.faults())
}

fn Model.remove_circuit(edit self, circuit: Str) -> Verdict {
  var next = copy self
  if next.limits.swap_remove(circuit) is none { return :failed(404) }
  @settle(204, next, next.faults())
}

fn Model.replace_token(edit self, member: Member) -> Verdict {
  _ = @revoked.swap_remove(member.name)
  :accepted(200)
}

fn Model.revoke_token(edit self, member: Member) -> Verdict {
  @revoked.add(member.name)
  :accepted(204)
}

fn Model.sheet(self) -> Shown {
  limits = @limits.map((name, limit_watts) => Limit { name, limit_watts, load_watts: @load(name) })
  Shown {
    circuits: limits.sorted_by(limit => limit.name[..]),
    fixtures: @fixtures.sorted_by(fixture => (fixture.universe, fixture.address)),
  }
}

fn Model.crew(self) -> List<Listed> {
  Member.all.map(member => {
    role = if member is :sam { "stagehand" } else { "visitor" }
    Listed { name: member.name, role, has_token: not @revoked.has(member.name) }
  })
}

data Listed is Json { name: Text, role: Text, has_token: Bool }
data Crew is Json { crew: List<Listed> }

// Returns whether the request was accepted.
fn expect_verdict(reply: Reply, verdict: Verdict) -> Bool {
  match verdict {
    :accepted(status) | :failed(status) => expect reply.status() == status
    :refused(faults) => expect_refusal(reply, faults)
  }

  verdict is :accepted(_)
}

// The reply has to list each fault once, in any order, and nothing else. README.md lets it leave
// out some overlapping pairs, so long as it names each fixture at each address that it shares.
fn expect_refusal(reply: Reply, faults: [Fault]) {
  refusal = json.decode_strict<Refusal>(reply.body)
  expect reply.status() == if is_forbidden(faults) { 403 } else { 409 }
  expect refusal.error == if is_forbidden(faults) { "forbidden" } else { "conflict" }

  named = refusal.conflicts.map(fault => Fault { ..fault, fixtures: fault.fixtures.sorted() })
  for fault in named {
    expect faults.has(fault) and named.count(each => each == fault) == 1
  }

  for fault in faults { expect fault.kind == "overlap" or named.has(fault) }
  expect overlapping(named) == overlapping(faults)
}

// `clients` has the last token that each person was given, and `replaced` all the earlier ones.
data Run {
  model: Model,
  clients: List<TestClient>,
  replaced: List<TestClient> = [],
  names_used: Int = 0,
}

fn Run.client(self, person: Person) -> TestClient { @clients[Int(person)] }

fn Run.take_step(edit self, step: Step) {
  match step {
    :repatch(person, items) => @repatch(person, items, [])
    :place(person, items, trusses) => @repatch(person, items, trusses)
    :one_by_one(person, item) => for entry in item.entries(@model) { @patch_one(person, entry) }
    :rename(person, label, to) => @rename(person, label.name, to.name)
    :hedge(person, label, hedge) => @hedge(person, label.name, hedge)
    :limit(wire, level) => {
      watts = 500 * level
      _ = expect_verdict(set_limit(wire.name, watts), @model.set_limit(wire.name, watts))
    }
    :unwire(wire) => {
      _ = expect_verdict(house().delete("/circuits/{wire.name}"), @model.remove_circuit(wire.name))
    }
    :replace_token(member) => @replace_token(member)
    :revoke_token(member) => {
      _ = expect_verdict(house().delete("/crew/{member.name}/token"), @model.revoke_token(member))
    }
    :crash(crash) => restart_after(crash)
  }
}

// Each repatch is previewed first.
fn Run.repatch(edit self, person: Person, items: [Item], trusses: [Truss]) {
  entries = items.flat_map(item => item.entries(@model))
  groups = trusses.map(truss => truss.group(edit @names_used))
  body = json.encode(Repatch {
    add: entries.filter(entry => entry.verb is :add).map(entry => entry.named_fields()),
    change: entries.filter(entry => entry.verb is :change).map(entry => entry.named_fields()),
    remove: entries.filter(entry => entry.verb is :remove).map(entry => entry.name),
    place: if groups.is_empty() { none } else { groups },
  })

  previewed = @client(person).post("/repatch/preview", body)
  @check_sheet()
  reply = @client(person).post("/repatch", body)
  expect previewed.status() == reply.status() and previewed.body == reply.body
  if expect_verdict(reply, @model.repatch(person, entries, groups)) {
    expect json.decode_strict<Summary>(reply.body) == @model.summary(entries, groups)
  }
}

fn Run.patch_one(edit self, person: Person, entry: Entry) {
  client = @client(person)
  reply = match entry.verb {
    :add => client.post("/fixtures", json.encode(entry.named_fields()))
    :change => client.patch("/fixtures/{entry.name}", json.encode(entry.fields))
    :remove => client.delete("/fixtures/{entry.name}")
  }

  if expect_verdict(reply, @model.patch_one(person, entry)) and entry.verb is not :remove {
    expect json.decode_strict<Fixture>(reply.body) == @model.fixture(entry.name)
  }
}

fn Run.rename(edit self, person: Person, name: Str, to: Str) {
  reply = venue.rename(@client(person), name, to)
  if expect_verdict(reply, @model.rename(person, name, to)) {
    expect json.decode_strict<Fixture>(reply.body) == @model.fixture(to)
  }
}

fn Run.hedge(self, person: Person, name: Str, hedge: Hedge) {
  reply = if hedge is :query {
    @client(person).delete("/fixtures/{name}?dry_run=1")
  } else {
    @client(person).with_header(hedge.name.replace("_", "-"), "*").delete("/fixtures/{name}")
  }

  _ = expect_verdict(reply, @model.hedged_write(person))
}

fn Run.replace_token(edit self, member: Member) {
  reply = house().post("/crew/{member.name}/token", "")
  _ = expect_verdict(reply, @model.replace_token(member))
  person = Person.from_name(member.name) else panic("each member is a person")
  @replaced.push(@client(person))
  @clients[Int(person)] = as_user(member.name).with_login(reply)
}

fn Run.check_sheet(self) {
  expect json.decode_strict<Shown>(house().get("/sheet").body) == @model.sheet()
  for label in Label.all {
    reply = house().get("/fixtures/{label.name}")
    if @model.fixture(label.name) is some(fixture) {
      expect json.decode_strict<Fixture>(reply.body) == fixture
    } else {
      expect reply.status() == 404
    }
  }
}

fn Run.check_crew(self) {
  expect json.decode_strict<Crew>(house().get("/crew").body).crew == @model.crew()
  for client in @replaced { expect client.get("/sheet").status() == 401 }
  for client in @clients {
    expect client.get("/sheet").status() == if @model.revoked.has(client.name) { 401 } else { 200 }
  }
}

fn compare_with_model(steps: [Step]) {
  with_circuits(() => {
    var run = Run {
      model: Model { fixtures: [], limits: Map.of_pairs([("a1", 1000), ("a2", 1000)]) },
      clients: [house(), join("ann", "visitor"), join("bo", "visitor"), join("sam", "stagehand")],
    }

    for step in opening + steps {
      run.take_step(step)
      run.check_sheet()
      run.check_crew()
    }
  })
}

// Most requests would be refused on an empty sheet, so every run begins with three fixtures.
const opening: List<Step> = [
  :repatch(:ann, [
    :add(:a, Position { universe: false, slot: 0, wire: :a1 }, 1, none),
    :add(:b, Position { universe: false, slot: 1, wire: :a2 }, 1, false),
  ]),
  :repatch(:hal, [:add(:c, Position { universe: true, slot: 0, wire: :a1 }, 2, none)]),
]

test "the server agrees with a plain model of the sheet and the crew" (steps: Steps)
    with scenarios {
  compare_with_model(steps)
}

// Few of the placings above succeed, so these leave out most of the reasons for a refusal.
test "the server finds the same places as the model" (trusses: [Truss; 3]) with scenarios {
  fair = trusses.map(truss => Truss {
    ..truss,
    moves: truss.moves.first_items(1),
    arrivals: truss.arrivals.map(arrival => Arrival { ..arrival, label: none }),
  })

  one_by_one = fair.map(truss => Step.place(:ann, [], [truss]))
  compare_with_model([Step.limit(:a3, 3), :place(:hal, [], fair)] + one_by_one)
}
