// Gives a fixture a new name. The light stays as it is, so there's no new sheet to judge.
import error
import server/saved_state { Tx }
import ./access
import ./actions { Edits }
import ./conflict { Conflict, Named }
import ./plan_meaning
import ./sheet { Fixture }
import ./state { Circuits, Fixtures }

// Whether the fixture called `name` is now called `to`, which no other was, and nothing else
// differs.
spec fn differs_only_by_rename(before: Fixtures, after: Fixtures, name: Text, to: Text) -> Bool {
  before.row(name) is not none and (to == name or before.row(to) is none) and every each: Text {
    after.row(each)
      == if each == to { before.row(name) } else if each == name { none } else { before.row(each) }
  }
}

// Whether the rename has to get this conflict: the one that a change would, or `name_taken`.
spec fn is_rename_conflict(
  conflict: Conflict,
  tx: Tx,
  before: Fixtures,
  name: Text,
  to: Text,
) -> Bool {
  plan_meaning.is_step_conflict(conflict, name, :change(Edits {}), tx, before.row(name))
    or (conflict is :name_taken(it)
      and it.fixture == to
      and to != name
      and before.row(to) is not none)
}

// How many times this very light is on the sheet, in the same place and under any name.
spec fn times_patched(fixtures: Fixtures, light: Fixture) -> Int {
  fixtures.sum(each => if each == light { 1 } else { 0 })
}

// Renames the fixture, or changes nothing and returns the conflicts.
pub fn apply(edit fixtures: Fixtures, tx: Tx, name: Str, to: Str) -> List<Conflict> {
  claim fails == (access.is_by_stagehand(tx) or (old fixtures).row(name) is none)
  claim if succeeds and result.is_empty() {
    differs_only_by_rename(old fixtures, fixtures, name, to)
  } else {
    identical(fixtures, old fixtures)
  }

  claim every conflict: Conflict {
    if succeeds {
      result.has(conflict) == is_rename_conflict(conflict, tx, old fixtures, name, to)
    }
  }

  // However it ends, no light is lost, doubled or moved, and no circuit's load changes.
  claim every light: Fixture {
    times_patched(fixtures, light) == times_patched(old fixtures, light)
  }

  claim every circuit: Text {
    sheet.load_on(fixtures.entries(), circuit) == sheet.load_on((old fixtures).entries(), circuit)
  }

  claim every circuits: Circuits {
    if state.is_safe(old fixtures, circuits) { state.is_safe(fixtures, circuits) }
  }

  access.require_patcher(tx)
  fixture = error.found(fixtures.get(name))
  var found = List<Conflict>()
  if access.denial(tx, name, fixture, fixture.locked) is some(reason) { found.push(reason) }
  if to == name { return found }

  if fixtures.has(to) { found.push(:name_taken(Named { fixture: to })) }
  if found.is_empty() {
    fixtures.remove(name)
    fixtures.insert(to, fixture)
  }

  found
}
