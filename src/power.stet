// Finds circuits for lights, around the load that's on a sheet.
import ./sheet { Circuit, Entry, Name, Watts }

// What one light asks for. Its circuits are in order of preference.
pub data Need { circuits: [Name], watts: Watts }

// The watts that the first `count` lights add to the circuit.
spec fn added_to(circuit: Str, needs: [Need], chosen: [Name?], count: Int) -> Int {
  claim result >= 0

  if count <= 0 or count > needs.size or count > chosen.size { return 0 }
  added_to(circuit, needs, chosen, count - 1)
    + share_of(circuit, needs[count - 1], chosen[count - 1])
}

spec fn share_of(circuit: Str, need: Need, chosen: Name?) -> Int {
  if chosen is some(name) and name == circuit { need.watts } else { 0 }
}

spec fn total_on(circuit: Str, fixtures: [Entry], needs: [Need], chosen: [Name?]) -> Int {
  sheet.load_on(fixtures, circuit) + added_to(circuit, needs, chosen, needs.size)
}

spec fn can_carry(circuits: Map<Text, Circuit>, name: Str, watts: Int) -> Bool {
  circuits.get(name) is some(circuit) and watts <= circuit.limit_watts
}

// Whether the light has one of its circuits, which is within its limit with all the lights on it,
// or else would overload each of them.
spec fn is_well_served(
  at: Int,
  fixtures: [Entry],
  circuits: Map<Text, Circuit>,
  needs: [Need],
  chosen: [Name?],
) -> Bool {
  0 <= at < needs.size == chosen.size
    and if chosen[at] is some(name) {
      needs[at].circuits.has(name)
        and can_carry(circuits, name, total_on(name, fixtures, needs, chosen))
    } else {
      every name in needs[at].circuits {
        not can_carry(circuits, name, total_on(name, fixtures, needs, chosen) + needs[at].watts)
      }
    }
}

// Returns each light's circuit, or none if it would overload each of those that exist.
pub fn find(fixtures: [Entry], circuits: Map<Text, Circuit>, needs: [Need]) -> List<Name?> {
  claim result.size == needs.size
  claim every at in 0..needs.size { is_well_served(at, fixtures, circuits, needs, result) }

  var spare = spare_watts(fixtures, circuits), chosen = List<Name?>.filled(needs.size, none)
  order = heaviest_first(needs)
  prove every name: Text { added_to(name, needs, chosen, needs.size) == 0 } by {
    nothing_chosen(name, needs, chosen, needs.size)
  }

  for done, at in order {
    // Loads only grow, so a light that found no circuit would still find none at the end.
    invariant chosen.size == needs.size
    invariant every name: Text {
      shows_spare(spare, circuits, name, total_on(name, fixtures, needs, chosen))
    }

    invariant every i in done..order.size { chosen[order[i]] is none }
    invariant every i in 0..done { is_well_served(order[i], fixtures, circuits, needs, chosen) }

    spec before = chosen
    chosen[at] = take_first(edit spare, needs[at])
    prove every name: Text {
      added_to(name, needs, chosen, needs.size)
        == added_to(name, needs, before, needs.size) + share_of(name, needs[at], chosen[at])
    } by {
      one_chosen(name, needs, before, chosen, at, needs.size)
    }
  }

  chosen
}

spec fn shows_spare(
  spare: Map<Text, Int>,
  circuits: Map<Text, Circuit>,
  name: Str,
  load: Int,
) -> Bool {
  if circuits.get(name) is some(circuit) {
    spare.get(name) is some(left) and left == circuit.limit_watts - load
  } else {
    not spare.has(name)
  }
}

// A circuit that's overloaded already has less than 0.
fn spare_watts(fixtures: [Entry], circuits: Map<Text, Circuit>) -> Map<Text, Int> {
  claim every name: Text {
    shows_spare(result, circuits, name, sheet.load_on(fixtures, name))
  }

  loads = sheet.loads(fixtures)
  var spare = Map<Text, Int>()
  for name, circuit in circuits { spare[name] = circuit.limit_watts - (loads.get(name) else 0) }
  spare
}

// Returns the lights' positions. The sort is stable, so ties stay in order.
fn heaviest_first(needs: [Need]) -> List<Int> {
  claim every at in 0..needs.size { result.has(at) }
  claim every i in 0..result.size {
    0 <= result[i] < needs.size and every j in 0..i { result[j] != result[i] }
  }

  var order = List.filled_by(needs.size, at => at)
  order.sort_by_int(at => -needs[at].watts)
  order
}

fn take_first(edit spare: Map<Text, Int>, need: Need) -> Name? {
  name = try need.circuits.first_where(each => spare.get(each) is some(left) and need.watts <= left)
  spare[name] -= need.watts
  name
}

proof fn nothing_chosen(circuit: Str, needs: [Need], chosen: [Name?], count: Int) {
  require every each in chosen { each is none }
  claim added_to(circuit, needs, chosen, count) == 0

  if count > 0 { nothing_chosen(circuit, needs, chosen, count - 1) }
}

// Giving one more light a circuit adds just its watts, to just that circuit.
proof fn one_chosen(
  circuit: Str,
  needs: [Need],
  before: [Name?],
  after: [Name?],
  at: Int,
  count: Int,
) {
  require 0 <= at < needs.size == before.size and after.size == before.size and count <= needs.size
  require before[at] is none and every i in 0..needs.size { i == at or after[i] == before[i] }
  claim added_to(circuit, needs, after, count)
    == added_to(circuit, needs, before, count)
      + (if at < count { share_of(circuit, needs[at], after[at]) } else { 0 })

  if count > 0 { one_chosen(circuit, needs, before, after, at, count - 1) }
}
