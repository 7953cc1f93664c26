// Finds circuits for lights, around the load that's on a sheet.
import ./sheet { Circuit, Entry, Name, Watts }

// What one light asks for. Its circuits are in order of preference.
pub data Need { circuits: [Name], watts: Watts }

// Returns each light's circuit, or none if it would overload each of those that exist.
pub fn find(fixtures: [Entry], circuits: Map<Text, Circuit>, needs: [Need]) -> List<Name?> {
  var spare = spare_watts(fixtures, circuits), chosen = List<Name?>.filled(needs.size, none)
  for at in heaviest_first(needs) { chosen[at] = take_first(edit spare, needs[at]) }
  chosen
}

// A circuit that's overloaded already has less than 0.
fn spare_watts(fixtures: [Entry], circuits: Map<Text, Circuit>) -> Map<Text, Int> {
  loads = sheet.loads(fixtures)
  var spare = Map<Text, Int>()
  for name, circuit in circuits { spare[name] = circuit.limit_watts - (loads.get(name) else 0) }
  spare
}

// Returns the lights' positions. The sort is stable, so ties stay in order.
fn heaviest_first(needs: [Need]) -> List<Int> {
  var order = List.filled_by(needs.size, at => at)
  order.sort_by_int(at => -needs[at].watts)
  order
}

fn take_first(edit spare: Map<Text, Int>, need: Need) -> Name? {
  name = try need.circuits.first_where(each => spare.get(each) is some(left) and need.watts <= left)
  spare[name] -= need.watts
  name
}
