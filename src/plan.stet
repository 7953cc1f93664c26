// Changes to the fixtures. Every route that makes one, other than a rename, goes through `apply`,
// so a change to one fixture is just a small repatch.
import server/saved_state { Tx }
import ./access
import ./actions { Action, Plan }
import ./conflict { Conflict, Named }
import ./placing { Group, Light }
import ./plan_lemmas
import ./plan_meaning {
  is_conflict_of_a_step, is_step_conflict, leads_to, names_the_conflicts, would_leave,
}
import ./sheet { Fixture }
import ./state { Fixtures, State }

pub fn of_one(name: Str, take action: Action) -> Plan {
  claim result.size == 1 and result.get(name) == old action

  Map.of_pairs([(name, action)])
}

// Carries out the whole plan, or changes nothing and returns the conflicts.
pub fn apply(edit current: State, tx: Tx, plan: Plan, groups: [Group] = []) -> List<Conflict> {
  claim fails == access.is_by_stagehand(tx)
  claim identical(current, State { ..old current, fixtures: current.fixtures })
  claim if succeeds and result.is_empty() {
    leads_to(plan, groups, tx, old current.fixtures, current.fixtures)
  } else {
    identical(current, old current)
  }

  claim if succeeds and result.is_empty() { state.is_safe(current.fixtures, current.circuits) }

  // Only the sheet that it would leave behind counts, so a swap is never refused on the way.
  // Placing takes the first fit, so it may miss a sheet that would be safe.
  claim every after: Fixtures {
    if succeeds
        and groups.is_empty()
        and leads_to(plan, groups, tx, old current.fixtures, after)
        and state.is_safe(after, current.circuits) {
      result.is_empty()
    }
  }

  // A refusal names all that's wrong with the plan, and nothing that isn't.
  claim if succeeds {
    any after: Fixtures {
      names_the_conflicts(result, plan, groups, tx, old current, after)
    }
  }

  access.require_patcher(tx)
  var draft = copy current.fixtures
  var found = take_steps(edit draft, tx, plan)
  lights = lights_of(plan, current.fixtures, tx.user_id)
  found.append(placing.missing_circuits(current.circuits, groups))
  found.append(placing.place(edit draft, current.circuits, groups, lights))
  found.append(state.conflicts(draft, current.circuits))

  // Every conflict has been found, and the other claims follow from that.
  proof plan_lemmas.done_if_no_conflict(found, plan, groups, tx, current, draft)
  proof plan_lemmas.no_conflict_if_safe(found, plan, groups, tx, current, draft)

  if found.is_empty() { current.fixtures = draft }
  found
}

// Takes every step on the draft, and returns the conflicts that the steps themselves have.
fn take_steps(edit draft: Fixtures, tx: Tx, plan: Plan) -> List<Conflict> {
  claim every name: Text {
    would_leave(plan.get(name), [], tx.user_id, (old draft).row(name), draft.row(name))
  }

  claim every conflict: Conflict {
    result.has(conflict) == is_conflict_of_a_step(conflict, plan, tx, old draft)
  }

  var found = List<Conflict>()
  for name, action in plan {
    // Only the fixtures that the loop has reached differ.
    invariant every other: Text {
      (asked, was) = (plan.get(other), (old draft).row(other))
      if _rest.has(other) {
        draft.row(other) == was
      } else {
        would_leave(asked, [], tx.user_id, was, draft.row(other))
      }
    }

    if take_step(edit draft, tx, name, action) is some(reason) { found.push(reason) }
  }

  found
}

// A step that the caller may not take still goes into the draft. Otherwise a swap with a locked
// fixture would also be blamed for an overlap that it wouldn't cause. A light that's to be
// placed stays off the draft for now.
fn take_step(edit draft: Fixtures, tx: Tx, name: Str, action: Action) -> Conflict? {
  claim every other: Text { other == name or draft.row(other) == (old draft).row(other) }
  claim would_leave(action, [], tx.user_id, (old draft).row(name), draft.row(name))
  claim every conflict: Conflict {
    (result == conflict) == is_step_conflict(conflict, name, action, tx, (old draft).row(name))
  }

  was = draft.get(name)
  now: Fixture? = match (action, was) {
    (:add(new), none) => new.owned_by(tx.user_id)
    (:change(edits), some(fixture)) => edits.applied_to(fixture)
    (:remove | :move(_), some(_)) | (:place(_, _), none) => none
    (:add(_) | :place(_, _), some(_)) => return :name_taken(Named { fixture: name })
    (:change(_) | :remove | :move(_), none) => return :unknown_fixture(Named { fixture: name })
  }

  if now is some(fixture) { draft.put(name, fixture) } else { draft.remove(name) }
  leaves_locked = if action is :place(new, _) { new.locked } else { now?.locked == true }
  access.denial(tx, name, was, leaves_locked)
}

fn lights_of(plan: Plan, fixtures: Fixtures, caller: Str) -> List<Light> {
  claim placing.have_distinct_names(result)
  claim every light in result {
    plan.get(light.name) is some(action) and light_of(fixtures, caller, light.name, action) == light
  }

  claim every name, action in plan {
    if light_of(fixtures, caller, name, action) is some(light) { result.has(light) }
  }

  plan.filter_map((name, action) => light_of(fixtures, caller, name, action))
}

// Returns the light that the action needs a place for. There's none if its name is taken or
// unknown.
fn light_of(fixtures: Fixtures, caller: Str, name: Str, action: Action) -> Light? {
  match action {
    :move(group) => Light.lifted(name, group, try fixtures.get(name))
    :place(new, group) if not fixtures.has(name) => Light.added(name, group, new, caller)
    :place(_, _) | :add(_) | :change(_) | :remove => none
  }
}
