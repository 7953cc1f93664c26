// What a request can ask to have done with a fixture.
import json { Json }
import ./placing { NewLight }
import ./sheet { Address, ChannelCount, Fixture, Model, Name, Universe, Watts }

pub data NewFixture is Json {
  name: Name,
  model: Model,
  channels: ChannelCount,
  watts: Watts,
  universe: Universe,
  address: Address,
  circuit: Name,
  locked: Bool = false,
}

pub fn NewFixture.owned_by(self, owner: Str) -> Fixture {
  Fixture {
    model: @model,
    channels: @channels,
    watts: @watts,
    universe: @universe,
    address: @address,
    circuit: @circuit,
    owner,
    locked: @locked,
  }
}

// A field that's left out stays as it is. The owner isn't here, so it never changes.
pub data Edits {
  model: Model? = none,
  channels: ChannelCount? = none,
  watts: Watts? = none,
  universe: Universe? = none,
  address: Address? = none,
  circuit: Name? = none,
  locked: Bool? = none,
}

pub Edits is Json { null_is_none = false }

pub fn Edits.applied_to(self, fixture: Fixture) -> Fixture {
  Fixture {
    model: @model else fixture.model,
    channels: @channels else fixture.channels,
    watts: @watts else fixture.watts,
    universe: @universe else fixture.universe,
    address: @address else fixture.address,
    circuit: @circuit else fixture.circuit,
    owner: fixture.owner,
    locked: @locked else fixture.locked,
  }
}

// The last two leave it to the service to find a place. `group` is their group's position.
pub type Action =
  | add(NewFixture)
  | change(Edits)
  | remove
  | move(group: Size)
  | place(NewLight, group: Size)

// What to do with each fixture, by its name. Lights are placed in the order that they have here.
pub type Plan = Map<Text, Action>
