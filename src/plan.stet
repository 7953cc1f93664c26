// Changes to the fixtures. Every route that makes one goes through `apply`, so a change to one
// fixture is just a small repatch.
import json { Json }
import server/saved_state { Tx }
import ./access
import ./conflict { Conflict, Named }
import ./sheet { Address, ChannelCount, Fixture, Model, Name, Universe, Watts }
import ./state { Fixtures, State }

pub data NewFixture is Json {
  name: Name,
  model: Model,
  channels: ChannelCount,
  watts: Watts,
  universe: Universe,
  address: Address,
  circuit: Name,
}

pub type Action = add(NewFixture)

// What to do with each fixture, by its name.
pub type Plan = Map<Text, Action>

pub fn of_one(name: Str, take action: Action) -> Plan { Map.of_pairs([(name, action)]) }

// Carries out the whole plan, or changes nothing and returns the conflicts.
pub fn apply(edit current: State, tx: Tx, plan: Plan) -> List<Conflict> {
  access.require_patcher(tx)
  var draft = copy current.fixtures, found = List<Conflict>()
  for name, action in plan {
    if take_step(edit draft, tx, name, action) is some(refusal) { found.push(refusal) }
  }

  found.append(state.conflicts(draft, current.circuits))
  if found.is_empty() { current.fixtures = draft }
  found
}

fn take_step(edit draft: Fixtures, tx: Tx, name: Str, action: Action) -> Conflict? {
  :add(new) = action
  if draft.has(name) { return :name_taken(Named { fixture: name }) }
  draft.insert(name, new.owned_by(tx.user_id))
  none
}

fn NewFixture.owned_by(self, owner: Str) -> Fixture {
  Fixture {
    model: @model,
    channels: @channels,
    watts: @watts,
    universe: @universe,
    address: @address,
    circuit: @circuit,
    owner,
    locked: false,
  }
}
