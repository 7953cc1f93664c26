// The route that adds, changes, removes and places many fixtures at once.
import format
import json { Json }
import server/http { Request, Response }
import server/saved_state { Tx }
import server/verbs { Verbs }
import ./access { Patcher }
import ./actions { Action, Edits, NewFixture, Plan }
import ./conflict { Conflict, Named }
import ./placing { Group }
import ./plan
import ./sheet { Fixture, Name }
import ./state { Fixtures, State, database }

// One request has room for a full sheet.
pub const options = http.Options { max_body: 8 << 20, cpu: 2s }

pub fn add_routes(edit router: http.Router<Text>) {
  router.with(options, group => group.write("POST /repatch", repatch))
}

pub data Change is Json { name: Name, edits: format.Flat<Edits> }

type Groups = List<Group> where it.size <= 100, "can't have more than 100 groups"

pub data Repatch is Json {
  add: List<NewFixture> = [],
  change: List<Change> = [],
  remove: List<Name> = [],
  place: Groups = [],
}
  where add.size + change.size + remove.size + light_count(place) <= 20_000,
    "can't have more than 20,000 fixtures"

fn light_count(groups: [Group]) -> Int { groups.sum(group => group.move.size + group.add.size) }

// `placed` is left out if the repatch has no groups.
data Summary is Json { added: Int, changed: Int, removed: Int, placed: List<Placed>? }
data Placed is Json { name: Text, universe: Int, address: Int, last_address: Int, circuit: Text }

fn repatch(patcher: Patcher, request: Request, asked: Repatch) -> Response {
  claim before plan.apply(_, _, planned, groups) {
    asked.is_planned_by(planned) and groups == asked.place
  }

  claim if succeeds and asked.to_plan().1 is [_, ..] {
    conflict.is_refusal_reply(result, asked.to_plan().1)
  }

  asked.with_plan(steps => {
    database.write(request, patcher.caller, (current, tx) => {
      claim if succeeds {
        last plan.apply returned named and conflict.reports(result, named, 200)
      }

      asked.carry_out(edit current, tx, steps)
    })
  })
}

// A preview runs these two as well, so that it can't say anything else. A check that doesn't need
// the sheet goes in the first, and one that does in the second.

// Refuses the request, or gives its plan to `start_change`.
pub fn Repatch.with_plan<E>(self, start_change: fn(Plan) -> Response fails E) -> Response {
  (steps, repeats) = @to_plan()
  if not repeats.is_empty() { return conflict.refusal(repeats) }
  start_change(steps)
}

pub fn Repatch.carry_out(self, edit current: State, tx: Tx, steps: Plan) -> Response {
  found = plan.apply(edit current, tx, steps, @place)
  if not found.is_empty() { return conflict.refusal(found) }
  http.json_of(200, @summary(steps, current.fixtures))
}

// The places are read back from the sheet that the repatch left.
fn Repatch.summary(self, steps: Plan, fixtures: Fixtures) -> Summary {
  placed = steps.filter_map((name, action) => {
    if action is :move(_) | :place(_, _) { place_of(fixtures, name) } else { none }
  })

  Summary {
    added: @add.size + @place.sum(group => group.add.size),
    changed: @change.size + @place.sum(group => group.move.size),
    removed: @remove.size,
    placed: if @place.is_empty() { none } else { placed },
  }
}

fn place_of(fixtures: Fixtures, name: Str) -> Placed {
  fixture = fixtures.get(name) else panic("a light that was placed is on the sheet")
  Fixture { universe, address, circuit, .. } = fixture
  Placed { name, universe, address, last_address: fixture.last_address(), circuit }
}

spec fn Repatch.times_listed(self, name: Text) -> Int {
  @add.count(new => new.name == name)
    + @change.count(change => change.name == name)
    + @remove.count(each => each == name)
    + times_placed(@place, name)
}

spec fn times_placed(groups: [Group], name: Text) -> Int {
  groups.sum(
    group => group.move.count(each => each == name) + group.add.count(new => new.name == name)
  )
}

// Whether the plan has every entry that was sent, as it was sent, and no others.
pub spec fn Repatch.is_planned_by(self, steps: Plan) -> Bool {
  (every new in @add { steps.get(new.name) == Action.add(new) })
    and (every change in @change { steps.get(change.name) == Action.change(change.edits.value) })
    and (every name in @remove { steps.get(name) == Action.remove })
    and (every at in 0..@place.size {
      (every name in @place[at].move { steps.get(name) == Action.move(at) })
        and every new in @place[at].add { steps.get(new.name) == Action.place(new, at) }
    })
    and every name: Text { steps.has(name) == (@times_listed(name) > 0) }
}

// Also returns a conflict for each fixture that's listed more than once. Its lists have no order,
// so there would be no telling which of its entries was meant.
pub fn Repatch.to_plan(self) -> (Plan, List<Conflict>) {
  claim if result.1.is_empty() { @is_planned_by(result.0) }
  claim every conflict in result.1 { conflict is :repeated(_) }
  claim every name: Text {
    result.1.has(:repeated(Named { fixture: name })) == (@times_listed(name) > 1)
  }

  listed = @add.map(new => (new.name, Action.add(new)))
    + @change.map(change => (change.name, Action.change(change.edits.value)))
    + @remove.map(name => (name, Action.remove))
    + placing_steps(@place)

  spec entries = listed
  prove every name: Text {
    entries.count(entry => entry.0 == name) == @times_listed(name)
  }

  prove every new in @add { entries.has((new.name, :add(new))) }
  prove every change in @change { entries.has((change.name, :change(change.edits.value))) }
  prove every name in @remove { entries.has((name, :remove)) }
  prove has_each_light(entries, @place)

  var steps = Plan(), repeated = Set<Text>()
  for at, (name, action) in take listed {
    invariant every other: Text {
      times = entries[..at].count(entry => entry.0 == other)
      steps.has(other) == (times > 0) and repeated.has(other) == (times > 1)
    }

    invariant if repeated.is_empty() {
      every (other, asked) in entries[..at] { steps.get(other) == asked }
    }

    if steps.has(name) { repeated.add(name) } else { steps[name] = action }
  }

  (steps, repeated.map(name => Conflict.repeated(Named { fixture: name })))
}

spec fn has_each_light(steps: [(Name, Action)], groups: [Group]) -> Bool {
  every at in 0..groups.size {
    (every name in groups[at].move { steps.has((name, :move(at))) })
      and every new in groups[at].add { steps.has((new.name, :place(new, at))) }
  }
}

// These are in the lights' order: group by group, with moves before adds.
fn placing_steps(groups: [Group]) -> List<(Name, Action)> {
  claim every name: Text {
    result.count(entry => entry.0 == name) == times_placed(groups, name)
  }

  claim has_each_light(result, groups)

  var steps = List<(Name, Action)>()
  for at, group in groups {
    invariant every name: Text {
      steps.count(entry => entry.0 == name) == times_placed(groups[..at], name)
    }

    steps.append(group.move.map(name => (name, Action.move(at))))
    steps.append(group.add.map(new => (new.name, Action.place(new, at))))
  }

  steps
}
