// The route that adds, changes and removes many fixtures at once.
import format
import json { Json }
import server/http { Request, Response }
import server/verbs { Verbs }
import ./access { Patcher }
import ./conflict { Conflict, Named }
import ./plan { Action, Edits, NewFixture, Plan }
import ./sheet { Name }
import ./state { database }

// One request has room for a full sheet.
pub fn add_routes(edit router: http.Router<Text>) {
  router.with(http.Options { max_body: 8 << 20, cpu: 2s }, group => {
    group.write("POST /repatch", repatch)
  })
}

data Change is Json { name: Name, edits: format.Flat<Edits> }

data Repatch is Json {
  add: List<NewFixture> = [],
  change: List<Change> = [],
  remove: List<Name> = [],
} where add.size + change.size + remove.size <= 20_000, "can't have more than 20,000 fixtures"

data Counts is Json { added: Int, changed: Int, removed: Int }

fn repatch(patcher: Patcher, request: Request, asked: Repatch) -> Response {
  (steps, repeats) = asked.to_plan()
  if not repeats.is_empty() { return conflict.refusal(repeats) }
  counts = Counts { added: asked.add.size, changed: asked.change.size, removed: asked.remove.size }
  database.write(request, patcher.caller, (current, tx) => {
    found = plan.apply(edit current, tx, steps)
    if not found.is_empty() { return conflict.refusal(found) }
    http.json_of(200, counts)
  })
}

// Also returns a conflict for each fixture that's listed more than once. A repatch has no order, so
// there would be no telling which of its entries was meant.
fn Repatch.to_plan(self) -> (Plan, List<Conflict>) {
  var listed = List<(Text, Action)>()
  for new in @add { listed.push((new.name, :add(new))) }
  for change in @change { listed.push((change.name, :change(change.edits.value))) }
  for name in @remove { listed.push((name, :remove)) }

  var steps = Plan(), repeated = Set<Text>()
  for (name, action) in take listed {
    if steps.has(name) { repeated.add(name) } else { steps[name] = action }
  }

  (steps, repeated.map(name => Conflict.repeated(Named { fixture: name })))
}
