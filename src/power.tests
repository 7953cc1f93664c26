import ./sheet { Fixture }

// Circuits "a" and "b" each have a limit of 2,000 W, and "a" carries `load` already.
fn chosen(load: Watts, circuits: [Name], lights: [Watts]) -> Text {
  rig = Fixture {
    model: "PAR",
    channels: 1,
    watts: load,
    universe: 1,
    address: 1,
    circuit: "a",
    owner: "ann",
    locked: false,
  }

  limits = Map.of(["a", "b"], name => ("{name}", Circuit { limit_watts: 2000 }))
  find([("rig", rig)], limits, lights.map(watts => Need { circuits, watts }))
    .map(circuit => "{circuit else "none"}")
    .join(" ")
}

test "the heaviest light chooses first, and may fill a circuit exactly" {
  expect chosen(1000, ["a", "b"], [600, 1000, 1400]) == "b a b"
  expect chosen(1000, ["a"], [900, 200, 1001]) == "a none none"
}

test "lights of the same weight choose in order" {
  expect chosen(1000, ["b", "a"], [1000, 1000, 1000, 1000]) == "b b a none"
  expect chosen(1999, ["a"], List<Watts>.filled(1000, 1)) == "a" + " none".repeat(999)
}

test "a circuit that doesn't exist is skipped" { expect chosen(0, ["zz", "b"], [0, 5]) == "b b" }

test "a light of 0 watts fits on a full circuit, but not on an overloaded one" {
  expect chosen(2000, ["a", "b"], [0]) == "a"
  expect chosen(2001, ["a", "b"], [0]) == "b"
}
