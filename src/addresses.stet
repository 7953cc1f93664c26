// Finds addresses for lights, around the fixtures that are on a sheet.
import ./sheet { Address, ChannelCount, Entry, Universe, universe_size }

// What one light asks for. Its universes are in order of preference.
pub data Need { universes: [Universe], channels: ChannelCount, wish: Address? }

pub data Start { universe: Universe, address: Address }

// Returns where each light's run starts, or none if there's no room for it. The sheet may have
// overlaps and spills of its own.
pub fn find(fixtures: [Entry], needs: [Need]) -> List<Start?> {
  var spaces = free_spaces(fixtures, needs), starts = List<Start?>.filled(needs.size, none)

  // Wishes go first, since readdressing a light means climbing to it.
  for at, need in needs { starts[at] = take_first(edit spaces, need, :wished) }
  for at, need in needs {
    if starts[at] is none { starts[at] = take_first(edit spaces, need, :lowest) }
  }

  starts
}

type Spaces = Map<Int, Space>

// What's free in each universe that a light lists.
fn free_spaces(fixtures: [Entry], needs: [Need]) -> Spaces {
  var spaces = Spaces()
  for need in needs {
    for universe in need.universes {
      if not spaces.has(universe) { spaces[universe] = Space.new() }
    }
  }

  for (_, fixture) in fixtures {
    if edit spaces.get(fixture.universe) is some(space) {
      space.occupy(fixture.address, fixture.channels)
    }
  }

  spaces
}

type Pass = wished | lowest

// Takes a run in the first of the light's universes that has one for it.
fn take_first(edit spaces: Spaces, need: Need, pass: Pass) -> Start? {
  for universe in need.universes {
    edit space = spaces[universe]
    found = match pass {
      :wished => space.if_free(try need.wish, need.channels)
      :lowest => space.lowest_free(need.channels)
    }

    address = found else continue
    space.occupy(address, need.channels)
    return Start { universe, address }
  }

  none
}

// The free addresses of one universe. `runs[address - 1]` is how many are free in a row from there.
// A request may try 100 universes for each of 20,000 lights, so a try that fails mustn't search.
type Space { runs: [u16; universe_size], longest: Int }

fn Space.new() -> Space {
  var runs = [u16(0); universe_size]
  for at in 0..universe_size { runs[at] = u16(universe_size - at) }
  Space { runs, longest: universe_size }
}

fn Space.if_free(self, address: Address, channels: ChannelCount) -> Address? {
  if channels <= @runs[address - 1] { address } else { none }
}

fn Space.lowest_free(self, channels: ChannelCount) -> Address? {
  if channels > @longest { return none }
  1 + try @runs.find_where(run => channels <= run)
}

// The run may be partly taken already, or go past the end.
fn Space.occupy(edit self, address: Address, channels: ChannelCount) {
  first = address - 1
  var longest = u16(0)
  for at in 0..universe_size {
    if at < first + channels { @runs[at] = min(@runs[at], u16(max(first - at, 0))) }
    longest = max(longest, @runs[at])
  }

  @longest = longest
}
