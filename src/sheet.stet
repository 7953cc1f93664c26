// What a patch sheet is made of.

// Names go in paths. They have no capitals, so that two can't differ only in case.
pub type Name = Text
  where is_name(it), "must be 1 to 64 lower-case letters, digits, hyphens or underscores"

fn is_name(text: Str) -> Bool {
  1 <= text.size <= 64 and text.bytes.all(byte => byte is 'a'..='z' | '0'..='9' | '-' | '_')
}

pub type Watts = Int where 0 <= it <= 1_000_000

pub data Circuit { limit_watts: Watts }

pub const universe_size = 512

// This covers the numbering of both Art-Net, which starts at 0, and sACN, which ends at 63,999.
pub type Universe = Int where 0 <= it <= 65_535
pub type Address = Int where 1 <= it <= universe_size
pub type ChannelCount = Int where 1 <= it <= universe_size

pub type Model = Text
  where not it.is_blank() and it.char_count() <= 100, "must be 1 to 100 characters"

// A fixture describes its own type, by `model`, `channels` and `watts`. With a shared catalog, an
// edit to a type would be a way to alter the locked rig.
pub data Fixture {
  model: Model,
  channels: ChannelCount,
  watts: Watts,
  universe: Universe,
  address: Address,
  circuit: Name,
  owner: Text,
  locked: Bool,
}

// A fixture with its name.
pub type Entry = (Text, Fixture)

// This is past the end of the universe if the fixture doesn't fit there.
pub fn Fixture.last_address(self) -> Int { @address + @channels - 1 }

pub spec fn is_in_address_order(fixtures: [Entry]) -> Bool {
  every i in 0..fixtures.size {
    every j in 0..i {
      (earlier, later) = (fixtures[j].1, fixtures[i].1)
      earlier.universe < later.universe
        or (earlier.universe == later.universe and earlier.address <= later.address)
    }
  }
}

pub fn in_address_order(fixtures: [Entry]) -> List<Entry> {
  claim is_permutation(result, fixtures)
  claim is_in_address_order(result)

  var sorted = copy fixtures
  sorted.sort_by_int(((_, fixture)) => fixture.universe * universe_size + fixture.address)
  sorted
}

pub spec fn load_on(fixtures: [Entry], circuit: Str) -> Int {
  fixtures.sum(((_, fixture)) => if fixture.circuit == circuit { fixture.watts } else { 0 })
}

// The watts that each circuit carries. A circuit with no fixtures is left out.
pub fn loads(fixtures: [Entry]) -> Map<Text, Int> {
  claim every circuit: Text { (result.get(circuit) else 0) == load_on(fixtures, circuit) }

  var totals = Map<Text, Int>()
  for at, (_, fixture) in fixtures {
    invariant every circuit: Text {
      (totals.get(circuit) else 0) == load_on(fixtures[..at], circuit)
    }

    totals.get_or_insert(fixture.circuit, 0) += fixture.watts
  }

  totals
}
