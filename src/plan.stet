// Changes to the fixtures. Every route that makes one goes through `apply`, so a change to one
// fixture is just a small repatch.
import json { Json }
import server/saved_state { Tx }
import ./access
import ./conflict { Conflict, Named }
import ./sheet { Address, ChannelCount, Fixture, Model, Name, Universe, Watts }
import ./state { Fixtures, State }

pub data NewFixture is Json {
  name: Name,
  model: Model,
  channels: ChannelCount,
  watts: Watts,
  universe: Universe,
  address: Address,
  circuit: Name,
  locked: Bool = false,
}

// A field that's left out stays as it is. The owner isn't here, so it never changes.
pub data Edits {
  model: Model? = none,
  channels: ChannelCount? = none,
  watts: Watts? = none,
  universe: Universe? = none,
  address: Address? = none,
  circuit: Name? = none,
  locked: Bool? = none,
}

pub Edits is Json { null_is_none = false }

pub type Action = add(NewFixture) | change(Edits) | remove

// What to do with each fixture, by its name.
pub type Plan = Map<Text, Action>

pub fn of_one(name: Str, take action: Action) -> Plan { Map.of_pairs([(name, action)]) }

// Carries out the whole plan, or changes nothing and returns the conflicts.
pub fn apply(edit current: State, tx: Tx, plan: Plan) -> List<Conflict> {
  access.require_patcher(tx)
  var draft = copy current.fixtures, found = List<Conflict>()
  for name, action in plan {
    if take_step(edit draft, tx, name, action) is some(refusal) { found.push(refusal) }
  }

  found.append(state.conflicts(draft, current.circuits))
  if found.is_empty() { current.fixtures = draft }
  found
}

// A step that the caller may not take still goes into the draft. Otherwise a swap with a locked
// fixture would also be blamed for an overlap that it wouldn't cause.
fn take_step(edit draft: Fixtures, tx: Tx, name: Str, action: Action) -> Conflict? {
  was = draft.get(name)
  now: Fixture? = match (action, was) {
    (:add(new), none) => new.owned_by(tx.user_id)
    (:change(edits), some(fixture)) => edits.applied_to(fixture)
    (:remove, some(_)) => none
    (:add(_), some(_)) => return :name_taken(Named { fixture: name })
    (:change(_) | :remove, none) => return :unknown_fixture(Named { fixture: name })
  }

  if now is some(fixture) { draft.put(name, fixture) } else { draft.remove(name) }
  access.denial(tx, name, was, now)
}

fn NewFixture.owned_by(self, owner: Str) -> Fixture {
  Fixture {
    model: @model,
    channels: @channels,
    watts: @watts,
    universe: @universe,
    address: @address,
    circuit: @circuit,
    owner,
    locked: @locked,
  }
}

fn Edits.applied_to(self, fixture: Fixture) -> Fixture {
  Fixture {
    model: @model else fixture.model,
    channels: @channels else fixture.channels,
    watts: @watts else fixture.watts,
    universe: @universe else fixture.universe,
    address: @address else fixture.address,
    circuit: @circuit else fixture.circuit,
    owner: fixture.owner,
    locked: @locked else fixture.locked,
  }
}
