// Each limit in NOTES.md, tried from both sides. retries.tests tries the limits on keys, and the
// scripts in test/ try the quotas.
import server/scenarios
import ./bodies { group, light, placing, repatch_of, spot }
import ./replies { sheet_text }
import ./venue { house, join, with_circuits }

with scenarios

test "the least and the greatest values are accepted" {
  body = each(
    spot("a", 1, watts: 0, channels: 512, universe: 0),
    spot("z".repeat(64), 512, watts: 1_000_000, channels: 1, universe: 65_535),
    spot("az-09_", 1, model: "S"),
    spot("a", 1, model: "💡".repeat(100)),
  )

  with_circuits(() => {
    expect house().put("/circuits/a1", `{"limit_watts":1000000}`).status() == 200
    expect join("ann", "visitor").post("/fixtures", body).status() == 201
  })
}

test "a bad name, model or wattage is a bad request, alone or in a repatch" {
  bodies = ["", "a".repeat(65), "A", "a/b", "a:b", "é"].map(name => spot(name, 1))
    + ["", " ", "m".repeat(101)].map(model => spot("a", 1, model: model))
    + [spot("a", 1, "A1"), spot("a", 1, watts: 1_000_001)]

  with_circuits(() => {
    before = sheet_text()
    for body in bodies {
      expect house().post("/fixtures", body).status() == 400
      expect house().post("/repatch", repatch_of(add: [body])).status() == 400
    }

    expect sheet_text() == before
  })
}

test "a repatch may have 20,000 entries in its three lists together" {
  (removed, status) = each((19_998, 409), (19_999, 400))
  names = List<Text>.filled(removed, "a")
  body = repatch_of(add: [spot("a", 1)], change: [`{"name":"a"}`], remove: names)
  with_circuits(() => { expect house().post("/repatch", body).status() == status })
}

test "the lights in a repatch's groups count toward its 20,000 entries" {
  (moved, status) = each((19_998, 409), (19_999, 400))
  moves = group([1], ["a1"], move: List<Str>.filled(moved, "a"))
  body = repatch_of(remove: ["a"], place: [moves, group([1], ["a1"], add: [light("a", 1, 0)])])
  with_circuits(() => { expect house().post("/repatch", body).status() == status })
}

test "a repatch may have 100 groups, each with 100 universes and 100 circuits" {
  (count, status) = each((100, 200), (101, 400))
  widest = group(List.filled_by(100, at => at), List<Str>.filled(100, "a1"))
  with_circuits(() => {
    expect house().post("/repatch", placing(List.filled(count, widest))).status() == status
  })
}

test "a repatch may have 8 MiB, and any other body 64 KiB" {
  (path, body, limit, status) =
    each(("/repatch", "\{}", 8 << 20, 200), ("/fixtures", spot("a", 1)[..], 64 << 10, 201))
  with_circuits(() => {
    padded = body + " ".repeat(limit - body.size)
    expect house().post(path, padded + " ").status() == 413
    expect house().post(path, padded).status() == status
  })
}
