// Changes to the fixtures. Every route that makes one, other than a rename, goes through `apply`,
// so a change to one fixture is just a small repatch.
import json { Json }
import server/saved_state { Tx }
import ./access
import ./conflict { Conflict, Named }
import ./faults
import ./placing { Group, Light, NewLight }
import ./sheet { Address, ChannelCount, Fixture, Model, Name, Universe, Watts }
import ./state { Fixtures, State }

pub data NewFixture is Json {
  name: Name,
  model: Model,
  channels: ChannelCount,
  watts: Watts,
  universe: Universe,
  address: Address,
  circuit: Name,
  locked: Bool = false,
}

// A field that's left out stays as it is. The owner isn't here, so it never changes.
pub data Edits {
  model: Model? = none,
  channels: ChannelCount? = none,
  watts: Watts? = none,
  universe: Universe? = none,
  address: Address? = none,
  circuit: Name? = none,
  locked: Bool? = none,
}

pub Edits is Json { null_is_none = false }

// The last two leave it to the service to find a place. `group` is their group's position.
pub type Action =
  | add(NewFixture)
  | change(Edits)
  | remove
  | move(group: Size)
  | place(NewLight, group: Size)

// What to do with each fixture, by its name. Lights are placed in the order that they have here.
pub type Plan = Map<Text, Action>

pub fn of_one(name: Str, take action: Action) -> Plan {
  claim result.size == 1 and result.get(name) == old action

  Map.of_pairs([(name, action)])
}

// Whether `now` is what the action asks for, if the fixture was `was`.
spec fn is_as_asked(
  action: Action?,
  groups: [Group],
  caller: Str,
  was: Fixture?,
  now: Fixture?,
) -> Bool {
  match action {
    none => now == was
    some(:remove) => was is not none and now is none
    some(:add(new)) => was is none
      and now is some(it)
      and it.owner == caller
      and (it.model, it.channels, it.watts) == (new.model, new.channels, new.watts)
      and (it.universe, it.address, it.circuit) == (new.universe, new.address, new.circuit)
      and it.locked == new.locked
    some(:change(edits)) => was is some(before)
      and now is some(it)
      and it.owner == before.owner
      and it.model == (edits.model else before.model)
      and it.channels == (edits.channels else before.channels)
      and it.watts == (edits.watts else before.watts)
      and it.universe == (edits.universe else before.universe)
      and it.address == (edits.address else before.address)
      and it.circuit == (edits.circuit else before.circuit)
      and it.locked == (edits.locked else before.locked)
    some(:move(group)) => was is some(before)
      and now is some(it)
      and placing.is_in_group(it, groups, group)
      and (it.model, it.channels, it.watts) == (before.model, before.channels, before.watts)
      and (it.owner, it.locked) == (before.owner, before.locked)
    some(:place(new, group)) => was is none
      and now is some(it)
      and placing.is_in_group(it, groups, group)
      and it.owner == caller
      and (it.model, it.channels, it.watts) == (new.model, new.channels, new.watts)
      and it.locked == new.locked
  }
}

spec fn is_fair_step(
  action: Action?,
  groups: [Group],
  tx: Tx,
  was: Fixture?,
  now: Fixture?,
) -> Bool {
  is_as_asked(action, groups, tx.user_id, was, now)
    and (action is none or access.may_change(tx, was, now))
}

// Whether the plan turns `before` into `after`, by steps that the caller may take.
spec fn leads_to(plan: Plan, groups: [Group], tx: Tx, before: Fixtures, after: Fixtures) -> Bool {
  every name: Text {
    is_fair_step(plan.get(name), groups, tx, before.row(name), after.row(name))
  }
}

// Whether this is the conflict that the action on `name` has to get, if the fixture was `was`.
pub spec fn is_step_conflict(
  conflict: Conflict,
  name: Str,
  action: Action,
  tx: Tx,
  was: Fixture?,
) -> Bool {
  is_visitor = not access.is_by_house(tx)
  match (conflict, action, was) {
    (:name_taken(it), :add(_) | :place(_, _), some(_)) => it.fixture == name
    (:unknown_fixture(it), :change(_) | :remove | :move(_), none) => it.fixture == name
    (:locked(it), :change(_) | :remove | :move(_), some(fixture)) =>
      it.fixture == name and is_visitor and fixture.locked
    (:not_yours(it), :change(_) | :remove | :move(_), some(fixture)) =>
      it.fixture == name and is_visitor and not fixture.locked and fixture.owner != tx.user_id
    (:may_not_lock(it), :add(new), none) => it.fixture == name and is_visitor and new.locked
    (:may_not_lock(it), :place(new, _), none) => it.fixture == name and is_visitor and new.locked
    (:may_not_lock(it), :change(edits), some(fixture)) => it.fixture == name
      and is_visitor
      and not fixture.locked
      and fixture.owner == tx.user_id
      and edits.locked == true
    else => false
  }
}

spec fn is_conflict_of_a_step(conflict: Conflict, plan: Plan, tx: Tx, before: Fixtures) -> Bool {
  any name, action in plan {
    is_step_conflict(conflict, name, action, tx, before.row(name))
  }
}

// Whether `now` is what the action would leave, whoever asked. Adding a fixture that's there, or
// changing one that isn't, would leave it as it was. A light that finds no place is left off.
spec fn would_leave(
  action: Action?,
  groups: [Group],
  caller: Str,
  was: Fixture?,
  now: Fixture?,
) -> Bool {
  if not is_possible(action, was) { return now == was }
  is_as_asked(action, groups, caller, was, now) or is_unplaced(action, was, now)
}

spec fn is_possible(action: Action?, was: Fixture?) -> Bool {
  (action is some(:add(_) | :place(_, _))) == (was is none)
}

spec fn is_unplaced(action: Action?, was: Fixture?, now: Fixture?) -> Bool {
  action is some(:move(_) | :place(_, _)) and is_possible(action, was) and now is none
}

// Whether the conflict is about a light that `after` has no place for.
spec fn is_shortfall(conflict: Conflict, plan: Plan, before: Fixtures, after: Fixtures) -> Bool {
  conflict is :no_address(it) | :no_power(it)
    and is_unplaced(plan.get(it.fixture), before.row(it.fixture), after.row(it.fixture))
}

// Whether `found` has each step that has to be refused, each missing circuit that a group lists,
// each light with no place, each fault of the sheet that the plan would leave, and nothing else.
spec fn names_the_conflicts(
  found: [Conflict],
  plan: Plan,
  groups: [Group],
  tx: Tx,
  before: State,
  after: Fixtures,
) -> Bool {
  (every name: Text {
    would_leave(plan.get(name), groups, tx.user_id, before.fixtures.row(name), after.row(name))
  })
    and (every conflict: Conflict {
      if is_conflict_of_a_step(conflict, plan, tx, before.fixtures) { found.has(conflict) }
    })
    and (every conflict: Conflict {
      if placing.is_missing_circuit(conflict, before.circuits, groups) { found.has(conflict) }
    })
    and (every name: Text {
      if is_unplaced(plan.get(name), before.fixtures.row(name), after.row(name)) {
        placing.names_as_short(found, name)
      }
    })
    and faults.has_each(found, after.entries(), before.circuits.contents())
    and every conflict in found {
      is_conflict_of_a_step(conflict, plan, tx, before.fixtures)
        or placing.is_missing_circuit(conflict, before.circuits, groups)
        or is_shortfall(conflict, plan, before.fixtures, after)
        or faults.is_true_of(conflict, after.entries(), before.circuits.contents())
    }
}

proof fn same_rows_same_entries(a: Fixtures, b: Fixtures) {
  require every name: Text { a.row(name) == b.row(name) }
  claim identical(a.entries(), b.entries())
}

// A step that can be taken is fair just if there's no reason to refuse it.
proof fn fair_unless_refused(
  name: Text,
  action: Action,
  groups: [Group],
  tx: Tx,
  was: Fixture?,
  now: Fixture?,
) {
  claim every conflict: Conflict {
    if is_step_conflict(conflict, name, action, tx, was) {
      not is_fair_step(action, groups, tx, was, now)
    }
  }

  claim if would_leave(action, groups, tx.user_id, was, now) and not is_unplaced(action, was, now) {
    is_fair_step(action, groups, tx, was, now)
      or any conflict: Conflict { is_step_conflict(conflict, name, action, tx, was) }
  }

  named = Named { fixture: name }
  prove if would_leave(action, groups, tx.user_id, was, now) and not is_unplaced(action, was, now) {
    is_fair_step(action, groups, tx, was, now)
      or is_step_conflict(:name_taken(named), name, action, tx, was)
      or is_step_conflict(:unknown_fixture(named), name, action, tx, was)
      or is_step_conflict(:locked(named), name, action, tx, was)
      or is_step_conflict(:not_yours(named), name, action, tx, was)
      or is_step_conflict(:may_not_lock(named), name, action, tx, was)
  }
}

// Carries out the whole plan, or changes nothing and returns the conflicts.
pub fn apply(edit current: State, tx: Tx, plan: Plan, groups: [Group] = []) -> List<Conflict> {
  claim fails == access.is_by_stagehand(tx)
  claim identical(current, State { ..old current, fixtures: current.fixtures })
  claim if succeeds and result.is_empty() {
    leads_to(plan, groups, tx, old current.fixtures, current.fixtures)
  } else {
    identical(current, old current)
  }

  claim if succeeds and result.is_empty() { state.is_safe(current.fixtures, current.circuits) }

  // Only the sheet that it would leave behind counts, so a swap is never refused on the way.
  // Placing takes the first fit, so it may miss a sheet that would be safe.
  claim every after: Fixtures {
    if succeeds
        and groups.is_empty()
        and leads_to(plan, groups, tx, old current.fixtures, after)
        and state.is_safe(after, current.circuits) {
      result.is_empty()
    }
  }

  // A refusal names all that's wrong with the plan, and nothing that isn't.
  claim if succeeds {
    any after: Fixtures {
      names_the_conflicts(result, plan, groups, tx, old current, after)
    }
  }

  access.require_patcher(tx)
  var draft = copy current.fixtures, found = List<Conflict>()
  for name, action in plan {
    // Only the fixtures that the loop has reached differ.
    invariant every other: Text {
      (asked, was) = (plan.get(other), current.fixtures.row(other))
      if _rest.has(other) {
        draft.row(other) == was
      } else {
        would_leave(asked, [], tx.user_id, was, draft.row(other))
      }
    }

    invariant every conflict in found {
      is_conflict_of_a_step(conflict, plan, tx, current.fixtures)
    }

    invariant every other, asked in plan {
      every conflict: Conflict {
        if not _rest.has(other)
            and is_step_conflict(conflict, other, asked, tx, current.fixtures.row(other)) {
          found.has(conflict)
        }
      }
    }

    if take_step(edit draft, tx, name, action) is some(reason) { found.push(reason) }
  }

  spec refusals = found
  prove every after: Fixtures {
    if leads_to(plan, groups, tx, current.fixtures, after) { refusals.is_empty() }
  } by {
    prove every name, action in plan {
      every conflict: Conflict {
        not is_step_conflict(conflict, name, action, tx, current.fixtures.row(name))
      }
    } by {
      fair_unless_refused(name, action, groups, tx, current.fixtures.row(name), after.row(name))
    }
  }

  lights = lights_of(plan, current.fixtures, tx.user_id)
  found.append(placing.missing_circuits(current.circuits, groups))
  found.append(placing.place(edit draft, current.circuits, groups, lights))

  // With no groups, the draft is the only sheet that the plan can lead to.
  prove every after: Fixtures {
    if groups.is_empty() and leads_to(plan, groups, tx, current.fixtures, after) {
      found.is_empty() and identical(after.entries(), draft.entries())
    }
  } by {
    prove lights.is_empty()
    same_rows_same_entries(after, draft)
  }

  found.append(state.conflicts(draft, current.circuits))
  prove names_the_conflicts(found, plan, groups, tx, current, draft)
  prove every name, action in plan {
    if found.is_empty() {
      is_fair_step(action, groups, tx, current.fixtures.row(name), draft.row(name))
    }
  } by {
    fair_unless_refused(name, action, groups, tx, current.fixtures.row(name), draft.row(name))
  }

  if found.is_empty() { current.fixtures = draft }
  found
}

// A step that the caller may not take still goes into the draft. Otherwise a swap with a locked
// fixture would also be blamed for an overlap that it wouldn't cause. A light that's to be
// placed stays off the draft for now.
fn take_step(edit draft: Fixtures, tx: Tx, name: Str, action: Action) -> Conflict? {
  claim every other: Text { other == name or draft.row(other) == (old draft).row(other) }
  claim would_leave(action, [], tx.user_id, (old draft).row(name), draft.row(name))
  claim every conflict: Conflict {
    (result == conflict) == is_step_conflict(conflict, name, action, tx, (old draft).row(name))
  }

  was = draft.get(name)
  now: Fixture? = match (action, was) {
    (:add(new), none) => new.owned_by(tx.user_id)
    (:change(edits), some(fixture)) => edits.applied_to(fixture)
    (:remove | :move(_), some(_)) | (:place(_, _), none) => none
    (:add(_) | :place(_, _), some(_)) => return :name_taken(Named { fixture: name })
    (:change(_) | :remove | :move(_), none) => return :unknown_fixture(Named { fixture: name })
  }

  if now is some(fixture) { draft.put(name, fixture) } else { draft.remove(name) }
  leaves_locked = if action is :place(new, _) { new.locked } else { now?.locked == true }
  access.denial(tx, name, was, leaves_locked)
}

fn lights_of(plan: Plan, fixtures: Fixtures, caller: Str) -> List<Light> {
  claim placing.have_distinct_names(result)
  claim every light in result {
    plan.get(light.name) is some(action) and light_of(fixtures, caller, light.name, action) == light
  }

  claim every name, action in plan {
    if light_of(fixtures, caller, name, action) is some(light) { result.has(light) }
  }

  plan.filter_map((name, action) => light_of(fixtures, caller, name, action))
}

// Returns the light that the action needs a place for. There's none if its name is taken or
// unknown.
fn light_of(fixtures: Fixtures, caller: Str, name: Str, action: Action) -> Light? {
  match action {
    :move(group) => Light.lifted(name, group, try fixtures.get(name))
    :place(new, group) if not fixtures.has(name) => Light.added(name, group, new, caller)
    :place(_, _) | :add(_) | :change(_) | :remove => none
  }
}

fn NewFixture.owned_by(self, owner: Str) -> Fixture {
  Fixture {
    model: @model,
    channels: @channels,
    watts: @watts,
    universe: @universe,
    address: @address,
    circuit: @circuit,
    owner,
    locked: @locked,
  }
}

fn Edits.applied_to(self, fixture: Fixture) -> Fixture {
  Fixture {
    model: @model else fixture.model,
    channels: @channels else fixture.channels,
    watts: @watts else fixture.watts,
    universe: @universe else fixture.universe,
    address: @address else fixture.address,
    circuit: @circuit else fixture.circuit,
    owner: fixture.owner,
    locked: @locked else fixture.locked,
  }
}
