// Gives a fixture a new name. The light stays as it is, so there's no new sheet to judge.
import error
import server/saved_state { Tx }
import ./access
import ./conflict { Conflict, Named }
import ./state { Fixtures }

// Renames the fixture, or changes nothing and returns the conflicts.
pub fn apply(edit fixtures: Fixtures, tx: Tx, name: Str, to: Str) -> List<Conflict> {
  access.require_patcher(tx)
  fixture = error.found(fixtures.get(name))
  var found = List<Conflict>()
  if access.denial(tx, name, fixture, fixture.locked) is some(refusal) { found.push(refusal) }
  if to == name { return found }

  if fixtures.has(to) { found.push(:name_taken(Named { fixture: to })) }
  if found.is_empty() {
    fixtures.remove(name)
    fixtures.insert(to, fixture)
  }

  found
}
