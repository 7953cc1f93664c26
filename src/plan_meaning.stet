// What it means to carry out a plan, or to refuse it. These are the terms of the claims in
// plan.stet, and call none of the code that they judge.
import server/saved_state { Tx }
import ./access
import ./actions { Action, Plan }
import ./conflict { Conflict }
import ./faults
import ./placing { Group }
import ./sheet { Fixture }
import ./state { Fixtures, State }

// Whether `now` is what the action asks for, if the fixture was `was`.
spec fn is_as_asked(
  action: Action?,
  groups: [Group],
  caller: Str,
  was: Fixture?,
  now: Fixture?,
) -> Bool {
  match action {
    none => now == was
    some(:remove) => was is not none and now is none
    some(:add(new)) => was is none
      and now is some(it)
      and it.owner == caller
      and (it.model, it.channels, it.watts) == (new.model, new.channels, new.watts)
      and (it.universe, it.address, it.circuit) == (new.universe, new.address, new.circuit)
      and it.locked == new.locked
    some(:change(edits)) => was is some(before)
      and now is some(it)
      and it.owner == before.owner
      and it.model == (edits.model else before.model)
      and it.channels == (edits.channels else before.channels)
      and it.watts == (edits.watts else before.watts)
      and it.universe == (edits.universe else before.universe)
      and it.address == (edits.address else before.address)
      and it.circuit == (edits.circuit else before.circuit)
      and it.locked == (edits.locked else before.locked)
    some(:move(group)) => was is some(before)
      and now is some(it)
      and placing.is_in_group(it, groups, group)
      and (it.model, it.channels, it.watts) == (before.model, before.channels, before.watts)
      and (it.owner, it.locked) == (before.owner, before.locked)
    some(:place(new, group)) => was is none
      and now is some(it)
      and placing.is_in_group(it, groups, group)
      and it.owner == caller
      and (it.model, it.channels, it.watts) == (new.model, new.channels, new.watts)
      and it.locked == new.locked
  }
}

pub spec fn is_fair_step(
  action: Action?,
  groups: [Group],
  tx: Tx,
  was: Fixture?,
  now: Fixture?,
) -> Bool {
  is_as_asked(action, groups, tx.user_id, was, now)
    and (action is none or access.may_change(tx, was, now))
}

// Whether the plan turns `before` into `after`, by steps that the caller may take.
pub spec fn leads_to(
  plan: Plan,
  groups: [Group],
  tx: Tx,
  before: Fixtures,
  after: Fixtures,
) -> Bool {
  every name: Text {
    is_fair_step(plan.get(name), groups, tx, before.row(name), after.row(name))
  }
}

// Whether this is the conflict that the action on `name` has to get, if the fixture was `was`.
pub spec fn is_step_conflict(
  conflict: Conflict,
  name: Str,
  action: Action,
  tx: Tx,
  was: Fixture?,
) -> Bool {
  is_visitor = not access.is_by_house(tx)
  match (conflict, action, was) {
    (:name_taken(it), :add(_) | :place(_, _), some(_)) => it.fixture == name
    (:unknown_fixture(it), :change(_) | :remove | :move(_), none) => it.fixture == name
    (:locked(it), :change(_) | :remove | :move(_), some(fixture)) =>
      it.fixture == name and is_visitor and fixture.locked
    (:not_yours(it), :change(_) | :remove | :move(_), some(fixture)) =>
      it.fixture == name and is_visitor and not fixture.locked and fixture.owner != tx.user_id
    (:may_not_lock(it), :add(new), none) => it.fixture == name and is_visitor and new.locked
    (:may_not_lock(it), :place(new, _), none) => it.fixture == name and is_visitor and new.locked
    (:may_not_lock(it), :change(edits), some(fixture)) => it.fixture == name
      and is_visitor
      and not fixture.locked
      and fixture.owner == tx.user_id
      and edits.locked == true
    else => false
  }
}

pub spec fn is_conflict_of_a_step(
  conflict: Conflict,
  plan: Plan,
  tx: Tx,
  before: Fixtures,
) -> Bool {
  any name, action in plan {
    is_step_conflict(conflict, name, action, tx, before.row(name))
  }
}

// Whether `now` is what the action would leave, whoever asked. Adding a fixture that's there, or
// changing one that isn't, would leave it as it was. A light that finds no place is left off.
pub spec fn would_leave(
  action: Action?,
  groups: [Group],
  caller: Str,
  was: Fixture?,
  now: Fixture?,
) -> Bool {
  if not is_possible(action, was) { return now == was }
  is_as_asked(action, groups, caller, was, now) or is_unplaced(action, was, now)
}

spec fn is_possible(action: Action?, was: Fixture?) -> Bool {
  (action is some(:add(_) | :place(_, _))) == (was is none)
}

pub spec fn is_unplaced(action: Action?, was: Fixture?, now: Fixture?) -> Bool {
  action is some(:move(_) | :place(_, _)) and is_possible(action, was) and now is none
}

// Whether the conflict is about a light that `after` has no place for.
spec fn is_shortfall(conflict: Conflict, plan: Plan, before: Fixtures, after: Fixtures) -> Bool {
  conflict is :no_address(it) | :no_power(it)
    and is_unplaced(plan.get(it.fixture), before.row(it.fixture), after.row(it.fixture))
}

// Whether `found` has each step that has to be refused, each missing circuit that a group lists,
// each light with no place, each fault of the sheet that the plan would leave, and nothing else.
pub spec fn names_the_conflicts(
  found: [Conflict],
  plan: Plan,
  groups: [Group],
  tx: Tx,
  before: State,
  after: Fixtures,
) -> Bool {
  (every name: Text {
    would_leave(plan.get(name), groups, tx.user_id, before.fixtures.row(name), after.row(name))
  })
    and (every conflict: Conflict {
      if is_conflict_of_a_step(conflict, plan, tx, before.fixtures) { found.has(conflict) }
    })
    and (every conflict: Conflict {
      if placing.is_missing_circuit(conflict, before.circuits, groups) { found.has(conflict) }
    })
    and (every name: Text {
      if is_unplaced(plan.get(name), before.fixtures.row(name), after.row(name)) {
        placing.names_as_short(found, name)
      }
    })
    and faults.has_each(found, after.entries(), before.circuits.contents())
    and every conflict in found {
      is_conflict_of_a_step(conflict, plan, tx, before.fixtures)
        or placing.is_missing_circuit(conflict, before.circuits, groups)
        or is_shortfall(conflict, plan, before.fixtures, after)
        or faults.is_true_of(conflict, after.entries(), before.circuits.contents())
    }
}
