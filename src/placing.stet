// Puts lights on a draft of the sheet, at the first places that their groups allow. It only
// proposes: `plan.apply` then judges the draft as it does any other.
import json { Json }
import ./addresses { Start }
import ./conflict { Conflict, Named, NoSuchCircuit }
import ./power
import ./sheet { Address, ChannelCount, Fixture, Model, Name, Universe, Watts }
import ./state { Circuits, Fixtures }

type UniverseList = List<Universe> where 1 <= it.size <= 100, "must list 1 to 100 universes"
type CircuitList = List<Name> where 1 <= it.size <= 100, "must list 1 to 100 circuits"

// Lights that may use the same universes and circuits, which are in order of preference.
pub data Group is Json {
  universes: UniverseList,
  circuits: CircuitList,
  move: List<Name> = [],
  add: List<NewLight> = [],
}

// Its `address` is only a wish.
pub data NewLight {
  name: Name,
  model: Model,
  channels: ChannelCount,
  watts: Watts,
  address: Address? = none,
  locked: Bool = false,
}

pub NewLight is Json { null_is_none = false }

// A new fixture, or one that's been lifted off the sheet. `group` is its group's position.
pub data Light {
  name: Text,
  group: Size,
  model: Model,
  channels: ChannelCount,
  watts: Watts,
  wish: Address?,
  owner: Text,
  locked: Bool,
}

pub fn Light.added(name: Str, group: Size, new: NewLight, owner: Str) -> Light {
  NewLight { model, channels, watts, address, locked, .. } = new
  Light { name, group, model, channels, watts, wish: address, owner, locked }
}

pub fn Light.lifted(name: Str, group: Size, fixture: Fixture) -> Light {
  Fixture { model, channels, watts, address, owner, locked, .. } = fixture
  Light { name, group, model, channels, watts, wish: address, owner, locked }
}

fn Light.at(self, start: Start, circuit: Name) -> Fixture {
  Light { model, channels, watts, owner, locked, .. } = self
  Start { universe, address } = start
  Fixture { model, channels, watts, universe, address, circuit, owner, locked }
}

pub spec fn is_in_group(fixture: Fixture, groups: [Group], at: Int) -> Bool {
  groups.get(at) is some(group)
    and group.universes.has(fixture.universe)
    and group.circuits.has(fixture.circuit)
}

// Whether the light became this fixture, or else has no place and is named for that.
spec fn Light.is_settled(self, now: Fixture?, groups: [Group], found: [Conflict]) -> Bool {
  it = now else return names_as_short(found, @name)
  is_in_group(it, groups, @group)
    and (it.model, it.channels, it.watts) == (@model, @channels, @watts)
    and (it.owner, it.locked) == (@owner, @locked)
}

pub spec fn have_distinct_names(lights: [Light]) -> Bool {
  every i in 0..lights.size {
    every j in 0..i { lights[j].name != lights[i].name }
  }
}

spec fn is_left_off(conflict: Conflict, lights: [Light], draft: Fixtures) -> Bool {
  conflict is :no_address(it) | :no_power(it)
    and draft.row(it.fixture) is none
    and any light in lights { light.name == it.fixture }
}

pub spec fn names_as_short(found: [Conflict], name: Str) -> Bool {
  any conflict in found {
    conflict is :no_address(it) | :no_power(it) and it.fixture == name
  }
}

// Returns a conflict for each address or circuit that it can't find. A light that lacks either
// stays off the draft, so that the judge doesn't blame it for anything else.
pub fn place(
  edit draft: Fixtures,
  circuits: Circuits,
  groups: [Group],
  lights: [Light],
) -> List<Conflict> {
  proved require have_distinct_names(lights)
  proved require every light in lights { draft.row(light.name) is none }
  claim every name: Text {
    draft.row(name) == (old draft).row(name) or any light in lights { light.name == name }
  }

  claim every light in lights { light.is_settled(draft.row(light.name), groups, result) }
  claim every conflict in result { is_left_off(conflict, lights, draft) }
  claim if lights.is_empty() { result.is_empty() and identical(draft, old draft) }

  if lights.is_empty() { return [] }
  others = draft.all().to_list()
  starts = addresses.find(others, lights.map(light => addresses.Need {
    universes: groups[light.group].universes,
    channels: light.channels,
    wish: light.wish,
  }))

  chosen = power.find(
    others,
    circuits.all().to_map(),
    lights.map(light => power.Need { circuits: groups[light.group].circuits, watts: light.watts }),
  )

  var no_address = List<Conflict>(), no_power = List<Conflict>()
  for at, light in lights {
    invariant every name: Text {
      draft.row(name) == (old draft).row(name) or any i in 0..at { lights[i].name == name }
    }

    invariant every i in 0..at {
      lights[i].is_settled(draft.row(lights[i].name), groups, no_address)
        or lights[i].is_settled(draft.row(lights[i].name), groups, no_power)
    }

    invariant every conflict in no_address { is_left_off(conflict, lights[..at], draft) }
    invariant every conflict in no_power { is_left_off(conflict, lights[..at], draft) }

    if starts[at] is none { no_address.push(:no_address(Named { fixture: light.name })) }
    if chosen[at] is none { no_power.push(:no_power(Named { fixture: light.name })) }
    if starts[at] is some(start) and chosen[at] is some(circuit) {
      draft.put(light.name, light.at(start, circuit))
    }
  }

  no_address + no_power
}

pub spec fn is_missing_circuit(conflict: Conflict, circuits: Circuits, groups: [Group]) -> Bool {
  conflict is :no_such_circuit(it) and circuits.row(it.circuit) is none and any group in groups {
    any name in group.circuits { name == it.circuit }
  }
}

// Returns one conflict for each name that isn't a circuit's, however many groups list it.
pub fn missing_circuits(circuits: Circuits, groups: [Group]) -> List<Conflict> {
  claim every conflict: Conflict {
    result.has(conflict) == is_missing_circuit(conflict, circuits, groups)
  }

  claim if groups.is_empty() { result.is_empty() }

  missing = groups.flat_map(group => group.circuits.filter(name => not circuits.has(name)))
  Set.of(missing).map(name => Conflict.no_such_circuit(NoSuchCircuit { circuit: name }))
}
