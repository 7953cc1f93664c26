import ./sheet { Fixture }

fn fixture(universe: Universe, address: Address, channels: ChannelCount) -> Entry {
  (
    "{universe}-{address}",
    Fixture {
      model: "PAR",
      channels,
      watts: 0,
      universe,
      address,
      circuit: "a",
      owner: "ann",
      locked: false,
    },
  )
}

// Each light is its channels and its wish, and each answer is "universe/address".
fn starts(fixtures: [Entry], universes: [Universe], lights: [(ChannelCount, Address?)]) -> Text {
  needs = lights.map(((channels, wish)) => Need { universes, channels, wish })
  find(fixtures, needs)
    .map(start => if start is some(it) { "{it.universe}/{it.address}" } else { "none" })
    .join(" ")
}

test "a light takes the lowest gap that holds it, and may fill it exactly" {
  rig = [fixture(1, 11, 10), fixture(1, 31, 10)]
  expect starts(rig, [1], [(12, none), (10, none), (10, none)]) == "1/41 1/1 1/21"
  expect starts(rig, [1], [(473, none), (472, none), (11, none)]) == "none 1/41 none"
}

test "universes are tried as they're listed, and not by their numbers" {
  expect starts([], [7, 0, 7], [(512, none), (511, none), (2, none), (1, none)])
    == "7/1 0/1 none 0/512"
}

test "a wish comes before an earlier light that has none, and before a better universe" {
  rig = [fixture(1, 11, 10)]
  expect starts(rig, [1, 2], [(5, none), (5, 1), (5, 18), (5, 20)]) == "1/6 1/1 2/18 1/21"
}

test "a wish is met only if its whole run fits" {
  expect starts([], [1], [(5, 509), (5, 508)]) == "1/1 1/508"
}

test "fixtures that overlap or spill still take their addresses, in just their own universe" {
  rig = [fixture(1, 1, 100), fixture(1, 5, 2), fixture(1, 103, 512)]
  expect starts(rig, [1, 2], [(3, none), (2, 7), (2, none)]) == "2/1 2/7 1/101"
}
