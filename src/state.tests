// These tests break each rule in `State.rules` on purpose. The routes never do, so nothing else
// would notice if a rule were weakened or removed.

// Returns whether the rules let this caller make this edit, on a sheet where Ann, a visitor, has
// one fixture that's locked, "rig", and one that isn't, "spare".
fn is_allowed(id: Str, rank: Int, make_edit: fn(edit State)) -> Bool {
  var before = State {}
  before.crew.put("ann", CrewMember { role: :visitor, token_hash: "ann's" })
  before.fixtures.put("rig", light("ann", true))
  before.fixtures.put("spare", light("ann", false))
  var after = copy before, tx = saved_state.fake_tx(id, Moment.epoch(), rank)
  make_edit(edit after)
  saved_state.run_rules(before, after, edit tx)
  tx.broken_rule is none
}

fn add_circuits(edit state: State, count: Int) {
  for number in 0..count { state.circuits.put("{number}", Circuit { limit_watts: 100 }) }
}

fn light(owner: Str, locked: Bool) -> Fixture {
  Fixture {
    model: "PAR",
    channels: 1,
    watts: 0,
    universe: 1,
    address: 1,
    circuit: "a1",
    owner,
    locked,
  }
}

fn add_fixtures(edit state: State, owner: Str, count: Int) {
  for number in 0..count { state.fixtures.put("{number}", light(owner, false)) }
}

test "only house staff change circuits" {
  expect is_allowed("house:hal", access.house_rank, state => add_circuits(edit state, 1))
  expect not is_allowed("ann", each(0, 1), state => add_circuits(edit state, 1))
}

test "there are at most 10,000 circuits" {
  expect is_allowed("house:hal", access.house_rank, state => add_circuits(edit state, 10_000))
  expect not is_allowed("house:hal", access.house_rank, state => add_circuits(edit state, 10_001))
}

test "only house staff hand out tokens" {
  member = CrewMember { role: :visitor, token_hash: "abc" }
  expect is_allowed("house:hal", access.house_rank, state => state.crew.put("bo", member))
  expect not is_allowed("ann", each(0, 1), state => state.crew.put("bo", member))
}

fn may_house(make_edit: fn(edit State)) -> Bool {
  is_allowed("house:hal", access.house_rank, make_edit)
}

test "house staff can replace or revoke a member's token, but can't change their role or drop them" {
  token_hash = each(some("ann's"), some("new"), none)
  expect may_house(state => state.crew.put("ann", CrewMember { role: :visitor, token_hash }))
  expect not may_house(state => state.crew.put("ann", CrewMember { role: :stagehand, token_hash }))
  expect not may_house(state => state.crew.remove("ann"))
}

test "a crew member can't be named as house staff are" {
  member = CrewMember { role: :visitor, token_hash: none }
  expect may_house(state => state.crew.put("hal", member))
  expect not may_house(state => state.crew.put("house:hal", member))
}

test "a stagehand changes no fixture" {
  expect is_allowed("ann", access.visitor_rank, state => add_fixtures(edit state, "ann", 1))
  expect not is_allowed("ann", access.stagehand_rank, state => add_fixtures(edit state, "ann", 1))
}

test "there are at most 10,000 fixtures" {
  expect is_allowed("ann", access.visitor_rank, state => add_fixtures(edit state, "ann", 9_998))
  expect not is_allowed("ann", access.visitor_rank, state => add_fixtures(edit state, "ann", 9_999))
}

test "only house staff touch the locked rig" {
  (name, row) = each(
    ("rig", some(Fixture { ..light("ann", true), address: 2 })),
    ("rig", some(light("ann", false))),
    ("rig", none),
    ("spare", some(light("ann", true))),
  )

  expect is_allowed("house:hal", access.house_rank, state => set_row(edit state, name, row))
  expect not is_allowed("ann", access.visitor_rank, state => set_row(edit state, name, row))
}

fn set_row(edit state: State, name: Str, row: Fixture?) {
  if row is some(fixture) { state.fixtures.put(name, fixture) } else { state.fixtures.remove(name) }
}

test "a visitor changes only their own fixtures" {
  (rank, bos) = (access.visitor_rank, light("bo", false))
  expect is_allowed("ann", rank, state => state.fixtures.remove("spare"))
  expect not is_allowed("bo", rank, state => state.fixtures.remove("spare"))
  expect not is_allowed(each("ann", "bo"), rank, state => state.fixtures.put("spare", bos))
  expect not is_allowed("ann", rank, state => state.fixtures.put("new", bos))
}

test "even house staff can't take over a fixture, give one away or add one for someone else" {
  expect may_house(state => state.fixtures.put("new", light("house:hal", false)))
  expect not may_house(state => state.fixtures.put("new", light("ann", false)))

  (name, owner) = (each("rig", "spare"), each("house:hal", "bo"))
  expect may_house(state => state.fixtures.put(name, Fixture { ..light("ann", true), address: 2 }))
  expect not may_house(state => state.fixtures.put(name, light(owner, true)))
}

// Takes Ann's "spare" off the sheet, and puts this fixture there under each of these names.
fn replace_spare(edit state: State, names: [Str], fixture: Fixture) {
  state.fixtures.remove("spare")
  for name in names { state.fixtures.put(name, fixture) }
}

test "a fixture keeps its owner under a new name, which only they or house staff can give it" {
  (id, rank, allowed) = each(
    ("ann", access.visitor_rank, true),
    ("house:hal", access.house_rank, true),
    ("bo", access.visitor_rank, false),
    ("ann", access.stagehand_rank, false),
  )

  expect is_allowed(id, rank, state => replace_spare(edit state, ["new"], light("ann", false)))
    == allowed
}

test "house staff can't pass off a fixture that they add for someone else as a renamed one" {
  spare = light("ann", false)
  expect not may_house(state => replace_spare(edit state, ["new"], light("bo", false)))
  expect not may_house(state => replace_spare(edit state, ["new"], Fixture { ..spare, address: 2 }))
  expect not may_house(state => replace_spare(edit state, ["new", "twin"], spare))
  expect not may_house(state => {
    state.fixtures.put("spare", Fixture { ..spare, address: 2 })
    state.fixtures.put("new", spare)
  })
}
