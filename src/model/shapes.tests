// The JSON that the service takes and sends, written out from README.md. The model uses these in
// place of the server's own types, so that a slip in one of those can't change both.
import json { Json }

// The fields that a request sends for one fixture.
pub data Fields is Json {
  name: Text? = none,
  model: Text? = none,
  channels: Int? = none,
  watts: Int? = none,
  universe: Int? = none,
  address: Int? = none,
  circuit: Text? = none,
  locked: Bool? = none,
}

pub data Group is Json {
  universes: List<Int>,
  circuits: List<Text>,
  move: List<Text>,
  add: List<Fields>,
}

pub data Repatch is Json {
  add: List<Fields>,
  change: List<Fields>,
  remove: List<Text>,
  place: List<Group>?,
}

pub data Fixture is Json {
  name: Text,
  model: Text,
  channels: Int,
  watts: Int,
  universe: Int,
  address: Int,
  last_address: Int,
  circuit: Text,
  owner: Text,
  locked: Bool,
}

pub data Limit is Json { name: Text, limit_watts: Int, load_watts: Int }
pub data Sheet is Json { circuits: List<Limit>, fixtures: List<Fixture> }

pub data Placed is Json {
  name: Text,
  universe: Int,
  address: Int,
  last_address: Int,
  circuit: Text,
}

pub data Summary is Json { added: Int, changed: Int, removed: Int, placed: List<Placed>? }

// A conflict of any kind, as README.md and the replies have it.
pub data Fault is Json {
  kind: Text,
  fixture: Text? = none,
  fixtures: List<Text> = [],
  circuit: Text? = none,
  universe: Int? = none,
  first_address: Int? = none,
  last_address: Int? = none,
  limit_watts: Int? = none,
  load_watts: Int? = none,
}

pub data Refusal is Json { error: Text, message: Text, conflicts: List<Fault> }

pub data Listed is Json { name: Text, role: Text, has_token: Bool }
pub data Crew is Json { crew: List<Listed> }
