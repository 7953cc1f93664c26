// Decides whether a whole sheet is safe. It doesn't know what changed or in which order, so a
// repatch can only be judged by the sheet that it would leave behind.
import ./conflict { Conflict, Overlap, Overload, PastEnd, UnknownCircuit }
import ./sheet { Circuit, Entry, universe_size }

// Returns all that's wrong with the sheet, which is nothing if it's safe.
pub fn conflicts(fixtures: [Entry], circuits: Map<Text, Circuit>) -> List<Conflict> {
  overlaps(sheet.in_address_order(fixtures))
    + spills(fixtures)
    + unknown_circuits(fixtures, circuits)
    + overloads(fixtures, circuits)
}

// Compares each fixture with the earlier one that reaches furthest into its universe. That names
// every fixture that shares an address, without listing each pair in a pile of thousands.
fn overlaps(in_order: [Entry]) -> List<Conflict> {
  var found = List<Conflict>(), furthest = 0
  for at in 1..in_order.size {
    (name, fixture) = in_order[at]
    (other_name, other) = in_order[furthest]
    is_same_universe = fixture.universe == other.universe
    if is_same_universe and fixture.address <= other.last_address() {
      found.push(:overlap(Overlap {
        fixtures: [other_name, name],
        universe: fixture.universe,
        first_address: fixture.address,
        last_address: min(min(fixture.last_address(), other.last_address()), universe_size),
      }))
    }

    if not is_same_universe or fixture.last_address() > other.last_address() { furthest = at }
  }

  found
}

fn spills(fixtures: [Entry]) -> List<Conflict> {
  var found = List<Conflict>()
  for (name, fixture) in fixtures {
    last_address = fixture.last_address()
    if last_address > universe_size {
      found.push(:past_end(PastEnd { fixture: name, universe: fixture.universe, last_address }))
    }
  }

  found
}

fn unknown_circuits(fixtures: [Entry], circuits: Map<Text, Circuit>) -> List<Conflict> {
  var found = List<Conflict>()
  for (name, fixture) in fixtures {
    if not circuits.has(fixture.circuit) {
      found.push(:unknown_circuit(UnknownCircuit { fixture: name, circuit: fixture.circuit }))
    }
  }

  found
}

fn overloads(fixtures: [Entry], circuits: Map<Text, Circuit>) -> List<Conflict> {
  loads = sheet.loads(fixtures)
  var names_on = Map<Text, List<Text>>(), found = List<Conflict>()
  for (name, fixture) in fixtures { names_on.get_or_insert(fixture.circuit, []).push(name) }
  for circuit, Circuit { limit_watts } in circuits {
    load_watts = loads.get(circuit) else 0
    if load_watts > limit_watts {
      names = names_on.get(circuit) else panic("a circuit with a load has fixtures")
      found.push(:overload(Overload { circuit, limit_watts, load_watts, fixtures: names }))
    }
  }

  found
}
