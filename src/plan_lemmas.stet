// The reasons why `plan.apply` keeps its claims. They're only for the prover, and promise nothing
// more.
import server/saved_state { Tx }
import ./actions { Action, Plan }
import ./conflict { Conflict, Named }
import ./faults
import ./placing { Group }
import ./plan_meaning {
  is_fair_step, is_step_conflict, is_unplaced, leads_to, names_the_conflicts, would_leave,
}
import ./sheet { Fixture }
import ./state { Fixtures, State }

// If there's no conflict to name, the draft is just what was asked for.
pub proof fn done_if_no_conflict(
  found: [Conflict],
  plan: Plan,
  groups: [Group],
  tx: Tx,
  before: State,
  draft: Fixtures,
) {
  require names_the_conflicts(found, plan, groups, tx, before, draft)
  claim if found.is_empty() { leads_to(plan, groups, tx, before.fixtures, draft) }

  prove every name, action in plan {
    if found.is_empty() {
      is_fair_step(action, groups, tx, before.fixtures.row(name), draft.row(name))
    }
  } by {
    fair_unless_refused(name, action, groups, tx, before.fixtures.row(name), draft.row(name))
  }
}

// If a plan with no groups leads to a safe sheet, there's no conflict to name.
pub proof fn no_conflict_if_safe(
  found: [Conflict],
  plan: Plan,
  groups: [Group],
  tx: Tx,
  before: State,
  draft: Fixtures,
) {
  require names_the_conflicts(found, plan, groups, tx, before, draft)
  claim every after: Fixtures {
    if groups.is_empty()
        and leads_to(plan, groups, tx, before.fixtures, after)
        and state.is_safe(after, before.circuits) {
      found.is_empty()
    }
  } by {
    prove every name, action in plan {
      every conflict: Conflict {
        not is_step_conflict(conflict, name, action, tx, before.fixtures.row(name))
      }
    }

    // With no groups, the draft is the only sheet that the plan can lead to.
    same_rows_same_entries(after, draft)
    prove every conflict in found {
      not faults.is_true_of(conflict, after.entries(), before.circuits.contents())
    }
  }
}

proof fn same_rows_same_entries(a: Fixtures, b: Fixtures) {
  require every name: Text { a.row(name) == b.row(name) }
  claim identical(a.entries(), b.entries())
}

// A step that can be taken is fair just if there's no reason to refuse it.
proof fn fair_unless_refused(
  name: Text,
  action: Action,
  groups: [Group],
  tx: Tx,
  was: Fixture?,
  now: Fixture?,
) {
  claim every conflict: Conflict {
    if is_step_conflict(conflict, name, action, tx, was) {
      not is_fair_step(action, groups, tx, was, now)
    }
  }

  claim if would_leave(action, groups, tx.user_id, was, now) and not is_unplaced(action, was, now) {
    is_fair_step(action, groups, tx, was, now)
      or any conflict: Conflict { is_step_conflict(conflict, name, action, tx, was) }
  }

  named = Named { fixture: name }
  prove if would_leave(action, groups, tx.user_id, was, now) and not is_unplaced(action, was, now) {
    is_fair_step(action, groups, tx, was, now)
      or is_step_conflict(:name_taken(named), name, action, tx, was)
      or is_step_conflict(:unknown_fixture(named), name, action, tx, was)
      or is_step_conflict(:locked(named), name, action, tx, was)
      or is_step_conflict(:not_yours(named), name, action, tx, was)
      or is_step_conflict(:may_not_lock(named), name, action, tx, was)
  }
}
