// What it means for a refusal to name the conflicts on a sheet: each one is true, and none is left
// out. These are the claims' terms, and share no helper or constant with the code that they judge.
import ./conflict { Conflict, Overlap, Overload, PastEnd, UnknownCircuit }
import ./sheet { Circuit, Entry, Fixture }

spec fn end_of(fixture: Fixture) -> Int { fixture.address + fixture.channels - 1 }

pub spec fn are_apart(a: Fixture, b: Fixture) -> Bool {
  a.universe != b.universe or end_of(a) < b.address or end_of(b) < a.address
}

pub spec fn have_distinct_names(fixtures: [Entry]) -> Bool {
  every i in 0..fixtures.size {
    every j in 0..i { fixtures[j].0 != fixtures[i].0 }
  }
}

// Whether it names these two fixtures, with all the addresses that they share and no others.
pub spec fn is_overlap_of(it: Overlap, a: Entry, b: Entry) -> Bool {
  a.0 != b.0
    and it.fixtures == [a.0, b.0]
    and it.universe == a.1.universe == b.1.universe
    and it.first_address == max(a.1.address, b.1.address)
    and it.last_address == min(min(end_of(a.1), end_of(b.1)), 512)
    and it.first_address <= it.last_address
}

pub spec fn is_true_overlap(it: Overlap, fixtures: [Entry]) -> Bool {
  any a in fixtures {
    any b in fixtures { is_overlap_of(it, a, b) }
  }
}

pub spec fn is_true_spill(it: PastEnd, fixtures: [Entry]) -> Bool {
  it.last_address > 512 and any (name, fixture) in fixtures {
    name == it.fixture and fixture.universe == it.universe and end_of(fixture) == it.last_address
  }
}

pub spec fn is_true_unknown(
  it: UnknownCircuit,
  fixtures: [Entry],
  circuits: SpecMap<Text, Circuit>,
) -> Bool {
  not circuits.has(it.circuit)
    and any (name, fixture) in fixtures { name == it.fixture and fixture.circuit == it.circuit }
}

pub spec fn names_on(fixtures: [Entry], circuit: Str) -> [Text] {
  fixtures.filter(entry => entry.1.circuit == circuit).map(entry => entry.0)
}

pub spec fn is_true_overload(
  it: Overload,
  fixtures: [Entry],
  circuits: SpecMap<Text, Circuit>,
) -> Bool {
  circuits.get(it.circuit) is some(circuit)
    and it.limit_watts == circuit.limit_watts
    and it.load_watts == sheet.load_on(fixtures, it.circuit)
    and it.load_watts > it.limit_watts
    and it.fixtures == names_on(fixtures, it.circuit)
}

// Whether the sheet has this fault, just as the conflict describes it.
pub spec fn is_true_of(
  conflict: Conflict,
  fixtures: [Entry],
  circuits: SpecMap<Text, Circuit>,
) -> Bool {
  match conflict {
    :overlap(it) => is_true_overlap(it, fixtures)
    :past_end(it) => is_true_spill(it, fixtures)
    :unknown_circuit(it) => is_true_unknown(it, fixtures, circuits)
    :overload(it) => is_true_overload(it, fixtures, circuits)
    else => false
  }
}

spec fn is_on(fixture: Fixture, address: Int) -> Bool {
  fixture.address <= address <= end_of(fixture) and address <= 512
}

// Whether `a` is named in an overlap at each address that it shares with `b`.
pub spec fn is_named_where_shared(found: [Conflict], a: Entry, b: Entry) -> Bool {
  every address: Int {
    if a.1.universe == b.1.universe and is_on(a.1, address) and is_on(b.1, address) {
      any conflict in found {
        conflict is :overlap(it)
          and it.fixtures.has(a.0)
          and it.first_address <= address <= it.last_address
      }
    }
  }
}

// So where just two fixtures share an address, they're named together. Where three or more do, this
// asks for each of them, but not for each pair.
pub spec fn has_each_overlap(found: [Conflict], fixtures: [Entry]) -> Bool {
  every a in fixtures {
    every b in fixtures { a.0 == b.0 or is_named_where_shared(found, a, b) }
  }
}

pub spec fn has_each_spill(found: [Conflict], fixtures: [Entry]) -> Bool {
  every (name, fixture) in fixtures {
    end_of(fixture) <= 512
      or any conflict in found { conflict is :past_end(it) and it.fixture == name }
  }
}

pub spec fn has_each_unknown(
  found: [Conflict],
  fixtures: [Entry],
  circuits: SpecMap<Text, Circuit>,
) -> Bool {
  every (name, fixture) in fixtures {
    circuits.has(fixture.circuit)
      or any conflict in found { conflict is :unknown_circuit(it) and it.fixture == name }
  }
}

pub spec fn has_each_overload(
  found: [Conflict],
  fixtures: [Entry],
  circuits: SpecMap<Text, Circuit>,
) -> Bool {
  every name: Text {
    if circuits.get(name) is some(circuit) and sheet.load_on(fixtures, name) > circuit.limit_watts {
      any conflict in found { conflict is :overload(it) and it.circuit == name }
    }
  }
}

pub spec fn has_each(
  found: [Conflict],
  fixtures: [Entry],
  circuits: SpecMap<Text, Circuit>,
) -> Bool {
  has_each_overlap(found, fixtures)
    and has_each_spill(found, fixtures)
    and has_each_unknown(found, fixtures, circuits)
    and has_each_overload(found, fixtures, circuits)
}
