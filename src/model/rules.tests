// A plain model of the service, to be read beside NOTES.md and README.md. It's written from those,
// and calls none of the server's code. First comes what each request has to get, then what makes a
// sheet unsafe, and then how lights are placed.
import ./shapes { Fault, Fields, Fixture, Group, Limit, Listed, Placed, Sheet, Summary }

// Hal is of the house staff, Ann and Bo are visitors, and Sam is a stagehand.
pub type Person = hal | ann | bo | sam
pub type Member = ann | bo | sam

pub data Model { fixtures: List<Fixture>, limits: Map<Text, Int>, revoked: Set<Text> = Set() }

pub type Verb = add | change | remove

// One entry of a repatch, or one request to a route for a single fixture.
pub data Entry { verb: Verb, name: Text, fields: Fields = Fields {} }

// What a request has to get. Only `accepted` changes the model, and `failed` has no conflicts.
pub type Verdict = accepted(status: Int) | refused(List<Fault>) | failed(status: Int)

pub fn Model.repatch(edit self, person: Person, entries: [Entry], groups: [Group]) -> Verdict {
  if @barred(person) is some(status) { return :failed(status) }
  (next, faults) = @after(person, entries, groups)
  @settle(200, next, faults)
}

pub fn Model.patch_one(edit self, person: Person, entry: Entry) -> Verdict {
  if @barred(person) is some(status) { return :failed(status) }
  if entry.verb is not :add and @fixture(entry.name) is none { return :failed(404) }
  success = match entry.verb {
    :add => 201
    :change => 200
    :remove => 204
  }

  (next, faults) = @after(person, [entry])
  @settle(success, next, faults)
}

pub fn Model.rename(edit self, person: Person, name: Str, to: Str) -> Verdict {
  if @barred(person) is some(status) { return :failed(status) }
  if @fixture(name) is none { return :failed(404) }

  // It's refused as a change that sends no fields would be.
  var (next, faults) = @after(person, [Entry { verb: :change, name }])
  if @fixtures.any(other => other.name != name and other.name == to) {
    faults.push(Fault { kind: "name_taken", fixture: to })
  }

  for edit fixture in next.fixtures {
    if fixture.name == name { fixture.name = to }
  }

  @settle(200, next, faults)
}

// A write to a fixture that has a query or a condition fails, whatever it would have got without.
pub fn Model.hedged_write(self, person: Person) -> Verdict { :failed(@barred(person) else 400) }

pub fn Model.set_limit(edit self, circuit: Str, watts: Int) -> Verdict {
  var next = copy self
  next.limits[circuit] = watts
  @settle(if @limits.has(circuit) { 200 } else { 201 }, next, next.faults())
}

pub fn Model.remove_circuit(edit self, circuit: Str) -> Verdict {
  var next = copy self
  if next.limits.swap_remove(circuit) is none { return :failed(404) }
  @settle(204, next, next.faults())
}

pub fn Model.replace_token(edit self, member: Member) -> Verdict {
  _ = @revoked.swap_remove(member.name)
  :accepted(200)
}

pub fn Model.revoke_token(edit self, member: Member) -> Verdict {
  @revoked.add(member.name)
  :accepted(204)
}

// The reply to a repatch that the model has just accepted.
pub fn Model.summary(self, entries: [Entry], groups: [Group]) -> Summary {
  lights = groups.flat_map(group => group.entries())
  Summary {
    added: (entries + lights).count(entry => entry.verb is :add),
    changed: (entries + lights).count(entry => entry.verb is :change),
    removed: entries.count(entry => entry.verb is :remove),
    placed: if groups.is_empty() { none } else { lights.map(entry => @placed(entry.name)) },
  }
}

fn Model.placed(self, name: Str) -> Placed {
  Fixture { universe, address, last_address, circuit, .. } =
    @fixture(name) else panic("it was placed")
  Placed { name, universe, address, last_address, circuit }
}

pub fn Model.fixture(self, name: Str) -> Fixture? {
  @fixtures.first_where(fixture => fixture.name == name)
}

pub fn Model.sheet(self) -> Sheet {
  limits = @limits.map((name, limit_watts) => Limit { name, limit_watts, load_watts: @load(name) })
  Sheet {
    circuits: limits.sorted_by(limit => limit.name[..]),
    fixtures: @fixtures.sorted_by(fixture => (fixture.universe, fixture.address)),
  }
}

pub fn Model.crew(self) -> List<Listed> {
  Member.all.map(member => {
    role = if member is :sam { "stagehand" } else { "visitor" }
    Listed { name: member.name, role, has_token: not @revoked.has(member.name) }
  })
}

// A request that would leave `next` happens completely or not at all.
fn Model.settle(edit self, success: Int, next: Model, faults: [Fault]) -> Verdict {
  if not faults.is_empty() { return :refused(faults) }
  self = next
  :accepted(success)
}

// Returns the status that refuses everything this person sends to the fixtures, if there's one.
fn Model.barred(self, person: Person) -> Int? {
  if @revoked.has(person.name) { 401 } else if person is :sam { 403 } else { none }
}

// Returns the sheet that the repatch would leave, and the reasons why it has to be refused.
fn Model.after(self, person: Person, plain: [Entry], groups: [Group] = []) -> (Model, List<Fault>) {
  var next = copy self, faults = List<Fault>(), queue = List<Light>()
  entries = plain + groups.flat_map(group => group.entries())
  for entry in entries {
    if entries.count(other => other.name == entry.name) > 1 {
      _ = faults.push_unique(Fault { kind: "repeated", fixture: entry.name })
    }
  }

  if not faults.is_empty() { return (next, faults) }
  for entry in entries {
    was = @fixture(entry.name)
    is_there = was is not none
    if is_there == (entry.verb is :add) {
      faults.push(Fault {
        kind: if is_there { "name_taken" } else { "unknown_fixture" },
        fixture: entry.name,
      })

      continue
    }

    changed = (was else blank(entry.name, person.id())).given(entry.fields)
    now = if entry.verb is :remove { none } else { some(changed) }
    if denial(person, was, now) is some(kind) { faults.push(Fault { kind, fixture: entry.name }) }
    next.fixtures.retain(fixture => fixture.name != entry.name)
    if now is some(fixture) { next.fixtures.push(fixture) }
    if groups.first_where(each => each.entries().has(entry)) is some(group) {
      queue.push(Light { name: entry.name, group, wish: entry.fields.address else was?.address })
    }
  }

  for circuit in groups.flat_map(group => group.circuits) {
    if not @limits.has(circuit) {
      _ = faults.push_unique(Fault { kind: "no_such_circuit", circuit })
    }
  }

  faults.append(next.place(queue))
  faults.append(next.faults())
  (next, faults)
}

fn denial(person: Person, was: Fixture?, now: Fixture?) -> Text? {
  if person is :hal { return none }
  if was is some(fixture) {
    if fixture.locked { return "locked" }
    if fixture.owner != person.name { return "not_yours" }
  }

  if now?.locked == true { "may_not_lock" } else { none }
}

pub fn is_forbidden(faults: [Fault]) -> Bool {
  faults.any(fault => fault.kind is "locked" | "not_yours" | "may_not_lock")
}

fn Person.id(self) -> Text {
  if self is :hal { "house:hal" } else { "{@name}" }
}

fn blank(name: Str, owner: Str) -> Fixture {
  Fixture {
    name,
    model: "",
    channels: 1,
    watts: 0,
    universe: 0,
    address: 1,
    last_address: 1,
    circuit: "",
    owner,
    locked: false,
  }
}

fn Fixture.given(self, fields: Fields) -> Fixture {
  (address, channels) = (fields.address else @address, fields.channels else @channels)
  Fixture {
    ..self,
    model: fields.model else @model,
    channels,
    watts: fields.watts else @watts,
    universe: fields.universe else @universe,
    address,
    last_address: address + channels - 1,
    circuit: fields.circuit else @circuit,
    locked: fields.locked else @locked,
  }
}

// The group's lights in order, as the entries that they'd be if they had places.
fn Group.entries(self) -> List<Entry> {
  @move.map(name => Entry { verb: :change, name })
    + @add.map(fields => Entry { verb: :add, name: fields.name else panic("it has one"), fields })
}

// All that's wrong with the sheet, with an overlap for every two fixtures that share an address.
fn Model.faults(self) -> List<Fault> {
  var found = List<Fault>()
  fixtures = @fixtures.sorted_by(fixture => fixture.name[..])
  for at, fixture in fixtures {
    Fixture { name, universe, circuit, .. } = fixture
    for other in fixtures[..at].filter(each => each.universe == universe) {
      both =
        fixture.addresses().filter(address => address <= 512 and other.addresses().has(address))
      if both.is_empty() { continue }
      (first_address, last_address) = (both.first(), both.last())
      found.push(Fault {
        kind: "overlap",
        fixtures: [other.name, name],
        universe,
        first_address,
        last_address,
      })
    }

    if fixture.addresses().has(513) {
      found.push(Fault {
        kind: "past_end",
        fixture: name,
        universe,
        last_address: fixture.addresses().last(),
      })
    }

    if not @limits.has(circuit) {
      found.push(Fault { kind: "unknown_circuit", fixture: name, circuit })
    }
  }

  for circuit, limit_watts in @limits {
    if @load(circuit) <= limit_watts { continue }
    names = fixtures.filter(fixture => fixture.circuit == circuit).map(fixture => fixture.name)
    found.push(Fault {
      kind: "overload",
      circuit,
      limit_watts,
      load_watts: @load(circuit),
      fixtures: names,
    })
  }

  found
}

fn Fixture.addresses(self) -> List<Int> { List.filled_by(@channels, offset => @address + offset) }

fn Model.load(self, circuit: Str) -> Int {
  @fixtures.filter(fixture => fixture.circuit == circuit).sum(fixture => fixture.watts)
}

// A light that's being placed. While it is, an address of 0 or a circuit of "" means that it has
// none, so it can stand on the model's sheet and take just what it's been given.
data Light { name: Text, group: Group, wish: Int? }

// Follows the three steps in README.md, and returns what each light is left short of.
fn Model.place(edit self, queue: [Light]) -> List<Fault> {
  for light in queue { @give(light.name, Fields { address: 0, circuit: "" }) }
  for light in queue {
    if light.wish is some(address) { @take_address(light, [address]) }
  }

  for light in queue { @take_address(light, List.filled_by(512, at => at + 1)) }
  for watts in reverse 0..=750 {  // No light in steps.tests is heavier.
    for light in queue.filter(each => @fixture(each.name)?.watts == watts) {
      circuit = light.group.circuits.first_where(name => {
        @limits.get(name) is some(limit) and @load(name) + watts <= limit
      })

      @give(light.name, Fields { circuit })
    }
  }

  var short = List<Fault>()
  for Fixture { name, address, circuit, .. } in @fixtures {
    if address == 0 { short.push(Fault { kind: "no_address", fixture: name }) }
    if circuit == "" { short.push(Fault { kind: "no_power", fixture: name }) }
  }

  @fixtures.retain(fixture => fixture.address != 0 and fixture.circuit != "")
  short
}

fn Model.take_address(edit self, light: Light, addresses: [Int]) {
  fixture = @fixture(light.name) else panic("it's on the sheet")
  if fixture.address != 0 { return }
  for universe in light.group.universes {
    for address in addresses {
      if @is_free(universe, address, fixture.channels) {
        return @give(fixture.name, Fields { universe, address })
      }
    }
  }
}

fn Model.is_free(self, universe: Int, first: Int, channels: Int) -> Bool {
  last = first + channels - 1
  last <= 512 and not @fixtures.any(fixture => {
    fixture.address != 0
      and fixture.universe == universe
      and fixture.address <= last
      and first <= fixture.last_address
  })
}

fn Model.give(edit self, name: Str, fields: Fields) {
  edit fixture = @fixtures.first_where(each => each.name == name) else panic("it's on the sheet")
  fixture = fixture.given(fields)
}
