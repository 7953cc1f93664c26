// Decides whether a whole sheet is safe. It doesn't know what changed or in which order, so a
// repatch can only be judged by the sheet that it would leave behind.
import ./conflict { Conflict, Overlap, Overload, PastEnd, UnknownCircuit }
import ./faults { are_apart }
import ./sheet { Circuit, Entry, Fixture, universe_size }

// The claims' terms. They share no helper or constant with the code that they judge.
pub spec fn are_all_apart(fixtures: [Entry]) -> Bool {
  every i in 0..fixtures.size {
    every j in 0..i { are_apart(fixtures[j].1, fixtures[i].1) }
  }
}

pub spec fn all_fit(fixtures: [Entry]) -> Bool {
  every (_, fixture) in fixtures { fixture.address + fixture.channels - 1 <= 512 }
}

spec fn all_have_circuits(fixtures: [Entry], circuits: Map<Text, Circuit>) -> Bool {
  every (_, fixture) in fixtures { circuits.has(fixture.circuit) }
}

spec fn are_within_limits(fixtures: [Entry], circuits: Map<Text, Circuit>) -> Bool {
  every name, circuit in circuits { sheet.load_on(fixtures, name) <= circuit.limit_watts }
}

// Returns all that's wrong with the sheet, which is nothing if it's safe.
pub fn conflicts(fixtures: [Entry], circuits: Map<Text, Circuit>) -> List<Conflict> {
  proved require faults.have_distinct_names(fixtures)
  claim every conflict in result { faults.is_true_of(conflict, fixtures, SpecMap.of(circuits)) }
  claim faults.has_each(result, fixtures, SpecMap.of(circuits))
  claim result.is_empty()
    == (are_all_apart(fixtures)
      and all_fit(fixtures)
      and all_have_circuits(fixtures, circuits)
      and are_within_limits(fixtures, circuits))

  in_order = sheet.in_address_order(fixtures)

  // Sorting doesn't change which fixtures there are, or whether every two are apart.
  proof permutation_all_pairs(in_order, fixtures, (a, b) => are_apart(a.1, b.1))
  proof permutation_has_same_items(in_order, fixtures)
  overlaps(in_order)
    + spills(fixtures)
    + unknown_circuits(fixtures, circuits)
    + overloads(fixtures, circuits)
}

// Compares each fixture with the earlier one that reaches furthest into its universe. That names
// every fixture that shares an address, without listing each pair in a pile of thousands.
fn overlaps(in_order: [Entry]) -> List<Conflict> {
  proved require sheet.is_in_address_order(in_order)
  proved require faults.have_distinct_names(in_order)
  claim result.is_empty() == are_all_apart(in_order)
  claim every conflict in result {
    conflict is :overlap(it) and faults.is_true_overlap(it, in_order)
  }

  claim faults.has_each_overlap(result, in_order)

  if in_order.is_empty() { return [] }
  var found = List<Conflict>(), furthest = 0
  for at in 1..in_order.size {
    // Until there's an overlap, each fixture reaches further than the one before it.
    invariant if found.is_empty() {
      furthest == at - 1 and are_all_apart(in_order[..at])
    } else {
      not are_all_apart(in_order)
    }

    // No earlier fixture reaches further than `furthest` does.
    invariant 0 <= furthest < at
    invariant every i in 0..at {
      (earlier, reach) = (in_order[i].1, in_order[furthest].1)
      earlier.universe < reach.universe
        or (earlier.universe == reach.universe and earlier.last_address() <= reach.last_address())
    }

    // Any two earlier fixtures are named wherever they overlap. So if the next one shares an
    // address with one that isn't `furthest`, that shares it with `furthest` too, and is named
    // already.
    invariant every i in 0..at {
      every j in 0..at {
        i == j or faults.is_named_where_shared(found, in_order[i], in_order[j])
      }
    }

    (name, fixture) = in_order[at]
    (other_name, other) = in_order[furthest]
    is_same_universe = fixture.universe == other.universe
    if is_same_universe and fixture.address <= other.last_address() {
      found.push(:overlap(Overlap {
        fixtures: [other_name, name],
        universe: fixture.universe,
        first_address: fixture.address,
        last_address: min(min(fixture.last_address(), other.last_address()), universe_size),
      }))
    }

    if not is_same_universe or fixture.last_address() > other.last_address() { furthest = at }
  }

  found
}

fn spills(fixtures: [Entry]) -> List<Conflict> {
  claim result.is_empty() == all_fit(fixtures)
  claim every conflict in result {
    conflict is :past_end(it) and faults.is_true_spill(it, fixtures)
  }

  claim faults.has_each_spill(result, fixtures)

  var found = List<Conflict>()
  for (name, fixture) in fixtures {
    last_address = fixture.last_address()
    if last_address > universe_size {
      found.push(:past_end(PastEnd { fixture: name, universe: fixture.universe, last_address }))
    }
  }

  found
}

fn unknown_circuits(fixtures: [Entry], circuits: Map<Text, Circuit>) -> List<Conflict> {
  claim result.is_empty() == all_have_circuits(fixtures, circuits)
  claim every conflict in result {
    conflict is :unknown_circuit(it) and faults.is_true_unknown(it, fixtures, SpecMap.of(circuits))
  }

  claim faults.has_each_unknown(result, fixtures, SpecMap.of(circuits))

  var found = List<Conflict>()
  for (name, fixture) in fixtures {
    if not circuits.has(fixture.circuit) {
      found.push(:unknown_circuit(UnknownCircuit { fixture: name, circuit: fixture.circuit }))
    }
  }

  found
}

fn overloads(fixtures: [Entry], circuits: Map<Text, Circuit>) -> List<Conflict> {
  claim result.is_empty() == are_within_limits(fixtures, circuits)
  claim every conflict in result {
    conflict is :overload(it) and faults.is_true_overload(it, fixtures, SpecMap.of(circuits))
  }

  claim faults.has_each_overload(result, fixtures, SpecMap.of(circuits))

  loads = sheet.loads(fixtures)
  var names_on = Map<Text, List<Text>>(), found = List<Conflict>()
  for at, (name, fixture) in fixtures {
    invariant every circuit: Text {
      (names_on.get(circuit) else []) == faults.names_on(fixtures[..at], circuit)
    }

    names_on.get_or_insert(fixture.circuit, []).push(name)
  }

  for circuit, Circuit { limit_watts } in circuits {
    load_watts = loads.get(circuit) else 0
    if load_watts > limit_watts {
      names = names_on.get(circuit) else panic("a circuit with a load has fixtures")
      found.push(:overload(Overload { circuit, limit_watts, load_watts, fixtures: names }))
    }
  }

  found
}
