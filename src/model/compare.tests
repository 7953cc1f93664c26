// Sends the generated steps of steps.tests to the server, and after each one compares it with the
// model in rules.tests.
import json
import server/scenarios { Reply, TestClient, as_user }
import ../venue { house, join, restart_after, set_limit, with_circuits }
import ./rules { Entry, Member, Model, Person, Verdict, is_forbidden }
import ./shapes { Crew, Fault, Fields, Fixture, Refusal, Repatch, Sheet, Summary }
import ./steps { Arrival, Hedge, Item, Label, Step, Steps, Truss, opening }

test "the server agrees with a plain model of the sheet and the crew" (taken: Steps)
    with scenarios {
  compare_with_model(taken)
}

// Few of the placings above succeed, so these leave out most of the reasons for a refusal.
test "the server finds the same places as the model" (trusses: [Truss; 3]) with scenarios {
  fair = trusses.map(truss => Truss {
    ..truss,
    moves: truss.moves.first_items(1),
    arrivals: truss.arrivals.map(arrival => Arrival { ..arrival, label: none }),
  })

  one_by_one = fair.map(truss => Step.place(:ann, [], [truss]))
  compare_with_model([Step.limit(:a3, 3), :place(:hal, [], fair)] + one_by_one)
}

fn compare_with_model(taken: [Step]) {
  with_circuits(() => {
    var run = Run {
      model: Model { fixtures: [], limits: Map.of_pairs([("a1", 1000), ("a2", 1000)]) },
      clients: [house(), join("ann", "visitor"), join("bo", "visitor"), join("sam", "stagehand")],
    }

    for step in opening + taken {
      run.take_step(step)
      run.check_sheet()
      run.check_crew()
    }
  })
}

// `clients` has the last token that each person was given, and `replaced` all the earlier ones.
data Run {
  model: Model,
  clients: List<TestClient>,
  replaced: List<TestClient> = [],
  names_used: Int = 0,
}

fn Run.client(self, person: Person) -> TestClient { @clients[Int(person)] }

fn Run.take_step(edit self, step: Step) {
  match step {
    :repatch(person, items) => @repatch(person, items, [])
    :place(person, items, trusses) => @repatch(person, items, trusses)
    :one_by_one(person, item) => for entry in item.entries(@model) { @patch_one(person, entry) }
    :rename(person, label, to) => @rename(person, label.name, to.name)
    :hedge(person, label, hedge) => @hedge(person, label.name, hedge)
    :limit(wire, level) => {
      watts = 500 * level
      _ = expect_verdict(set_limit(wire.name, watts), @model.set_limit(wire.name, watts))
    }
    :unwire(wire) => {
      _ = expect_verdict(house().delete("/circuits/{wire.name}"), @model.remove_circuit(wire.name))
    }
    :replace_token(member) => @replace_token(member)
    :revoke_token(member) => {
      _ = expect_verdict(house().delete("/crew/{member.name}/token"), @model.revoke_token(member))
    }
    :crash(crash) => restart_after(crash)
  }
}

// Each repatch is previewed first.
fn Run.repatch(edit self, person: Person, items: [Item], trusses: [Truss]) {
  entries = items.flat_map(item => item.entries(@model))
  groups = trusses.map(truss => truss.group(edit @names_used))
  body = json.encode(Repatch {
    add: entries.filter(entry => entry.verb is :add).map(entry => entry.named_fields()),
    change: entries.filter(entry => entry.verb is :change).map(entry => entry.named_fields()),
    remove: entries.filter(entry => entry.verb is :remove).map(entry => entry.name),
    place: if groups.is_empty() { none } else { groups },
  })

  previewed = @client(person).post("/repatch/preview", body)
  @check_sheet()
  reply = @client(person).post("/repatch", body)
  expect previewed.status() == reply.status() and previewed.body == reply.body
  if expect_verdict(reply, @model.repatch(person, entries, groups)) {
    expect json.decode_strict<Summary>(reply.body) == @model.summary(entries, groups)
  }
}

fn Entry.named_fields(self) -> Fields { Fields { ..@fields, name: @name } }

fn Run.patch_one(edit self, person: Person, entry: Entry) {
  client = @client(person)
  reply = match entry.verb {
    :add => client.post("/fixtures", json.encode(entry.named_fields()))
    :change => client.patch("/fixtures/{entry.name}", json.encode(entry.fields))
    :remove => client.delete("/fixtures/{entry.name}")
  }

  if expect_verdict(reply, @model.patch_one(person, entry)) and entry.verb is not :remove {
    expect json.decode_strict<Fixture>(reply.body) == @model.fixture(entry.name)
  }
}

fn Run.rename(edit self, person: Person, name: Str, to: Str) {
  reply = venue.rename(@client(person), name, to)
  if expect_verdict(reply, @model.rename(person, name, to)) {
    expect json.decode_strict<Fixture>(reply.body) == @model.fixture(to)
  }
}

fn Run.hedge(self, person: Person, name: Str, hedge: Hedge) {
  reply = if hedge is :query {
    @client(person).delete("/fixtures/{name}?dry_run=1")
  } else {
    @client(person).with_header(hedge.name.replace("_", "-"), "*").delete("/fixtures/{name}")
  }

  _ = expect_verdict(reply, @model.hedged_write(person))
}

fn Run.replace_token(edit self, member: Member) {
  reply = house().post("/crew/{member.name}/token", "")
  _ = expect_verdict(reply, @model.replace_token(member))
  person = Person.from_name(member.name) else panic("each member is a person")
  @replaced.push(@client(person))
  @clients[Int(person)] = as_user(member.name).with_login(reply)
}

fn Run.check_sheet(self) {
  expect json.decode_strict<Sheet>(house().get("/sheet").body) == @model.sheet()
  for label in Label.all {
    reply = house().get("/fixtures/{label.name}")
    if @model.fixture(label.name) is some(fixture) {
      expect json.decode_strict<Fixture>(reply.body) == fixture
    } else {
      expect reply.status() == 404
    }
  }
}

fn Run.check_crew(self) {
  expect json.decode_strict<Crew>(house().get("/crew").body).crew == @model.crew()
  for client in @replaced { expect client.get("/sheet").status() == 401 }
  for client in @clients {
    expect client.get("/sheet").status() == if @model.revoked.has(client.name) { 401 } else { 200 }
  }
}

// Returns whether the request was accepted.
fn expect_verdict(reply: Reply, verdict: Verdict) -> Bool {
  match verdict {
    :accepted(status) | :failed(status) => expect reply.status() == status
    :refused(faults) => expect_refusal(reply, faults)
  }

  verdict is :accepted(_)
}

// The reply has to list each fault once, in any order, and nothing else. README.md lets it leave
// out some overlapping pairs, so long as it names each fixture at each address that it shares.
fn expect_refusal(reply: Reply, faults: [Fault]) {
  refusal = json.decode_strict<Refusal>(reply.body)
  expect reply.status() == if is_forbidden(faults) { 403 } else { 409 }
  expect refusal.error == if is_forbidden(faults) { "forbidden" } else { "conflict" }

  named = refusal.conflicts.map(fault => Fault { ..fault, fixtures: fault.fixtures.sorted() })
  for fault in named {
    expect faults.has(fault) and named.count(each => each == fault) == 1
  }

  for fault in faults { expect fault.kind == "overlap" or named.has(fault) }
  expect overlapping(named) == overlapping(faults)
}

// Each fixture that's in an overlap, with each address that it shares.
fn overlapping(faults: [Fault]) -> Set<(Text, Int)> {
  var shared = Set<(Text, Int)>()
  for fault in faults.filter(each => each.kind == "overlap") {
    (some(first), some(last)) =
      (fault.first_address, fault.last_address) else panic("an overlap has addresses")
    for name in fault.fixtures {
      for address in first..=last { shared.add((name, address)) }
    }
  }

  shared
}
