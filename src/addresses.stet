// Finds addresses for lights, around the fixtures that are on a sheet.
import ./sheet { Address, ChannelCount, Entry, Universe, universe_size }

// What one light asks for. Its universes are in order of preference.
pub data Need { universes: [Universe], channels: ChannelCount, wish: Address? }

pub data Start { universe: Universe, address: Address }

// Whether the run stays inside its universe, and no fixture has any of it.
spec fn is_clear_of(fixtures: [Entry], universe: Int, address: Int, channels: Int) -> Bool {
  address + channels - 1 <= 512 and every (_, it) in fixtures {
    it.universe != universe or are_apart(it.address, it.channels, address, channels)
  }
}

// Whether none of the run has been given to a light.
spec fn is_unused(
  needs: [Need],
  starts: [Start?],
  universe: Int,
  address: Int,
  channels: Int,
) -> Bool {
  every i in 0..needs.size {
    stays_off(needs[i], starts.get(i) else none, universe, address, channels)
  }
}

spec fn stays_off(need: Need, start: Start?, universe: Int, address: Int, channels: Int) -> Bool {
  if start is some(it) and it.universe == universe {
    are_apart(it.address, need.channels, address, channels)
  }
}

spec fn are_apart(address: Int, channels: Int, other_address: Int, other_channels: Int) -> Bool {
  address + channels <= other_address or other_address + other_channels <= address
}

// Whether each light that has a run is in one of its universes, and shares no address with a
// fixture or another light.
pub spec fn are_safe(fixtures: [Entry], needs: [Need], starts: [Start?]) -> Bool {
  starts.size == needs.size and every i in 0..needs.size {
    if starts[i] is some(it) {
      needs[i].universes.has(it.universe)
        and is_clear_of(fixtures, it.universe, it.address, needs[i].channels)
        and every j in 0..needs.size {
          i == j or stays_off(needs[j], starts[j], it.universe, it.address, needs[i].channels)
        }
    }
  }
}

// Whether the fixtures and the lights leave no room for this one, in any of its universes.
spec fn has_no_room(need: Need, fixtures: [Entry], needs: [Need], starts: [Start?]) -> Bool {
  every universe in need.universes {
    every address in 1..=512 {
      not (is_clear_of(fixtures, universe, address, need.channels)
        and is_unused(needs, starts, universe, address, need.channels))
    }
  }
}

// Returns where each light's run starts, or none if there's no room for it. The sheet may have
// overlaps and spills of its own.
pub fn find(fixtures: [Entry], needs: [Need]) -> List<Start?> {
  claim are_safe(fixtures, needs, result)
  claim every i in 0..needs.size {
    if result[i] is none { has_no_room(needs[i], fixtures, needs, result) }
  }

  var spaces = free_spaces(fixtures, needs), starts = List<Start?>.filled(needs.size, none)

  // Wishes go first, since readdressing a light means climbing to it.
  for at, need in needs {
    // `spaces` keeps up with each run that's taken, so a run that it shows as free is safe to give.
    invariant are_safe(fixtures, needs, starts) and shows_free(spaces, fixtures, needs, starts)
    invariant every i in at..needs.size { starts[i] is none }

    starts[at] = take_first(edit spaces, need, :wished)
  }

  for at, need in needs {
    invariant are_safe(fixtures, needs, starts) and shows_free(spaces, fixtures, needs, starts)
    invariant every i in 0..at {
      if starts[i] is none { has_no_room(needs[i], fixtures, needs, starts) }
    }

    if starts[at] is none { starts[at] = take_first(edit spaces, need, :lowest) }
  }

  starts
}

type Spaces = Map<Int, Space>

spec fn is_free(spaces: Spaces, universe: Int, address: Address, channels: ChannelCount) -> Bool {
  spaces.get(universe) is some(space) and space.is_free(address, channels)
}

// Whether `spaces` has each light's universes, and just the runs that are free in them.
spec fn shows_free(spaces: Spaces, fixtures: [Entry], needs: [Need], starts: [Start?]) -> Bool {
  (every need in needs {
    every universe in need.universes { spaces.has(universe) }
  })
    and every universe: Int, address: Address, channels: ChannelCount {
      is_free(spaces, universe, address, channels)
        == (spaces.has(universe)
          and is_clear_of(fixtures, universe, address, channels)
          and is_unused(needs, starts, universe, address, channels))
    }
}

// What's free in each universe that a light lists.
fn free_spaces(fixtures: [Entry], needs: [Need]) -> Spaces {
  claim every need in needs {
    every universe in need.universes { result.has(universe) }
  }

  claim every universe: Int, address: Address, channels: ChannelCount {
    is_free(result, universe, address, channels)
      == (result.has(universe) and is_clear_of(fixtures, universe, address, channels))
  }

  var spaces = Spaces()
  for need in needs {
    for universe in need.universes {
      if not spaces.has(universe) { spaces[universe] = Space.new() }
    }
  }

  spec listed = spaces
  for at, (_, fixture) in fixtures {
    invariant every universe: Int { spaces.has(universe) == listed.has(universe) }
    invariant every universe: Int, address: Address, channels: ChannelCount {
      is_free(spaces, universe, address, channels)
        == (spaces.has(universe) and is_clear_of(fixtures[..at], universe, address, channels))
    }

    if edit spaces.get(fixture.universe) is some(space) {
      space.occupy(fixture.address, fixture.channels)
    }
  }

  spaces
}

type Pass = wished | lowest

// Takes a run in the first of the light's universes that has one for it.
fn take_first(edit spaces: Spaces, need: Need, pass: Pass) -> Start? {
  claim every universe: Int { spaces.has(universe) == (old spaces).has(universe) }
  claim every universe: Int, address: Address, channels: ChannelCount {
    is_free(spaces, universe, address, channels)
      == (is_free(old spaces, universe, address, channels)
        and stays_off(need, result, universe, address, channels))
  }

  claim if result is some(it) {
    need.universes.has(it.universe) and is_free(old spaces, it.universe, it.address, need.channels)
  }

  claim if result is none and pass is :lowest {
    every universe in need.universes {
      every address: Address { not is_free(old spaces, universe, address, need.channels) }
    }
  }

  for universe in need.universes {
    edit space = spaces[universe]
    found = match pass {
      :wished => space.if_free(try need.wish, need.channels)
      :lowest => space.lowest_free(need.channels)
    }

    address = found else continue
    space.occupy(address, need.channels)
    return Start { universe, address }
  }

  none
}

// The free addresses of one universe. `runs[address - 1]` is how many are free in a row from there.
// A request may try 100 universes for each of 20,000 lights, so a try that fails mustn't search.
type Space { runs: [u16; universe_size], longest: Int }
  claim every at in 0..universe_size { @runs[at] <= @longest }

spec fn Space.is_free(self, address: Address, channels: ChannelCount) -> Bool {
  channels <= @runs[address - 1]
}

fn Space.new() -> Space {
  claim every address: Address, channels: ChannelCount {
    result.is_free(address, channels) == (address + channels - 1 <= 512)
  }

  var runs = [u16(0); universe_size]
  for at in 0..universe_size { runs[at] = u16(universe_size - at) }
  Space { runs, longest: universe_size }
}

fn Space.if_free(self, address: Address, channels: ChannelCount) -> Address? {
  if channels <= @runs[address - 1] { address } else { none }
}

fn Space.lowest_free(self, channels: ChannelCount) -> Address? {
  claim if result is some(found) { @is_free(found, channels) }
  claim every address: Address {
    if @is_free(address, channels) { result is some(found) and found <= address }
  }

  if channels > @longest { return none }
  1 + try @runs.find_where(run => channels <= run)
}

// The run may be partly taken already, or go past the end.
fn Space.occupy(edit self, address: Address, channels: ChannelCount) {
  claim every other: Address, size: ChannelCount {
    @is_free(other, size)
      == ((old self).is_free(other, size) and are_apart(address, channels, other, size))
  }

  first = address - 1
  var longest = u16(0)
  for at in 0..universe_size {
    if at < first + channels { @runs[at] = min(@runs[at], u16(max(first - at, 0))) }
    longest = max(longest, @runs[at])
  }

  @longest = longest
}
