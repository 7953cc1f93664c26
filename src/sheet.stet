// What a patch sheet is made of.

// Names go in paths. They have no capitals, so that two can't differ only in case.
pub type Name = Text
  where is_name(it), "must be 1 to 64 lower-case letters, digits, hyphens or underscores"

fn is_name(text: Str) -> Bool {
  1 <= text.size <= 64 and text.bytes.all(byte => byte is 'a'..='z' | '0'..='9' | '-' | '_')
}

pub type Watts = Int where 0 <= it <= 1_000_000

pub data Circuit { limit_watts: Watts }

pub const universe_size = 512

// This covers the numbering of both Art-Net, which starts at 0, and sACN, which ends at 63,999.
pub type Universe = Int where 0 <= it <= 65_535
pub type Address = Int where 1 <= it <= universe_size
pub type ChannelCount = Int where 1 <= it <= universe_size

pub type Model = Text
  where not it.is_blank() and it.char_count() <= 100, "must be 1 to 100 characters"

// A fixture describes its own type, by `model`, `channels` and `watts`. With a shared catalog, an
// edit to a type would be a way to alter the locked rig.
pub data Fixture {
  model: Model,
  channels: ChannelCount,
  watts: Watts,
  universe: Universe,
  address: Address,
  circuit: Name,
  owner: Text,
  locked: Bool,
}

// A fixture with its name.
pub type Entry = (Text, Fixture)

// This is past the end of the universe if the fixture doesn't fit there.
pub fn Fixture.last_address(self) -> Int { @address + @channels - 1 }

// Sorts by universe, and then by address.
pub fn in_address_order(fixtures: [Entry]) -> List<Entry> {
  var sorted = copy fixtures
  sorted.sort_by_int(((_, fixture)) => fixture.universe * universe_size + fixture.address)
  sorted
}

// The watts that each circuit carries. A circuit with no fixtures is left out.
pub fn loads(fixtures: [Entry]) -> Map<Text, Int> {
  var totals = Map<Text, Int>()
  for (_, fixture) in fixtures { totals.get_or_insert(fixture.circuit, 0) += fixture.watts }
  totals
}
