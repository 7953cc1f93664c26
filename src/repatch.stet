// The route that adds, changes and removes many fixtures at once.
import format
import json { Json }
import server/http { Request, Response }
import server/verbs { Verbs }
import ./access { Patcher }
import ./conflict { Conflict, Named }
import ./plan { Action, Edits, NewFixture, Plan }
import ./sheet { Name }
import ./state { database }

// One request has room for a full sheet.
pub fn add_routes(edit router: http.Router<Text>) {
  router.with(http.Options { max_body: 8 << 20, cpu: 2s }, group => {
    group.write("POST /repatch", repatch)
  })
}

data Change is Json { name: Name, edits: format.Flat<Edits> }

data Repatch is Json {
  add: List<NewFixture> = [],
  change: List<Change> = [],
  remove: List<Name> = [],
} where add.size + change.size + remove.size <= 20_000, "can't have more than 20,000 fixtures"

data Counts is Json { added: Int, changed: Int, removed: Int }

fn repatch(patcher: Patcher, request: Request, asked: Repatch) -> Response {
  claim before plan.apply(_, _, planned) { asked.is_planned_by(planned) }
  claim if succeeds and asked.to_plan().1 is [_, ..] {
    conflict.is_refusal(result, asked.to_plan().1)
  }

  (steps, repeats) = asked.to_plan()
  if not repeats.is_empty() { return conflict.refusal(repeats) }
  counts = Counts { added: asked.add.size, changed: asked.change.size, removed: asked.remove.size }
  database.write(request, patcher.caller, (current, tx) => {
    claim if succeeds {
      last plan.apply returned named and conflict.reports(result, named, 200)
    }

    found = plan.apply(edit current, tx, steps)
    if not found.is_empty() { return conflict.refusal(found) }
    http.json_of(200, counts)
  })
}

spec fn Repatch.times_listed(self, name: Text) -> Int {
  @add.count(new => new.name == name)
    + @change.count(change => change.name == name)
    + @remove.count(each => each == name)
}

// Whether the plan has every entry that was sent, as it was sent, and no others.
spec fn Repatch.is_planned_by(self, steps: Plan) -> Bool {
  (every new in @add { steps.get(new.name) == Action.add(new) })
    and (every change in @change { steps.get(change.name) == Action.change(change.edits.value) })
    and (every name in @remove { steps.get(name) == Action.remove })
    and every name: Text { steps.has(name) == (@times_listed(name) > 0) }
}

// Also returns a conflict for each fixture that's listed more than once. A repatch has no order, so
// there would be no telling which of its entries was meant.
fn Repatch.to_plan(self) -> (Plan, List<Conflict>) {
  claim if result.1.is_empty() { @is_planned_by(result.0) }
  claim every conflict in result.1 { conflict is :repeated(_) }
  claim every name: Text {
    result.1.has(:repeated(Named { fixture: name })) == (@times_listed(name) > 1)
  }

  listed = @add.map(new => (new.name, Action.add(new)))
    + @change.map(change => (change.name, Action.change(change.edits.value)))
    + @remove.map(name => (name, Action.remove))

  spec entries = listed
  prove every name: Text {
    entries.count(entry => entry.0 == name) == @times_listed(name)
  }

  prove every new in @add { entries.has((new.name, :add(new))) }
  prove every change in @change { entries.has((change.name, :change(change.edits.value))) }
  prove every name in @remove { entries.has((name, :remove)) }

  var steps = Plan(), repeated = Set<Text>()
  for at, (name, action) in take listed {
    invariant every other: Text {
      times = entries[..at].count(entry => entry.0 == other)
      steps.has(other) == (times > 0) and repeated.has(other) == (times > 1)
    }

    invariant if repeated.is_empty() {
      every (other, asked) in entries[..at] { steps.get(other) == asked }
    }

    if steps.has(name) { repeated.add(name) } else { steps[name] = action }
  }

  (steps, repeated.map(name => Conflict.repeated(Named { fixture: name })))
}
