// The reasons why `plan.apply` keeps its claims. They're only for the prover, and promise nothing
// more.
import server/saved_state { Tx }
import ./actions { Action }
import ./conflict { Conflict, Named }
import ./placing { Group }
import ./plan_meaning { is_fair_step, is_step_conflict, is_unplaced, would_leave }
import ./sheet { Fixture }
import ./state { Fixtures }

pub proof fn same_rows_same_entries(a: Fixtures, b: Fixtures) {
  require every name: Text { a.row(name) == b.row(name) }
  claim identical(a.entries(), b.entries())
}

// A step that can be taken is fair just if there's no reason to refuse it.
pub proof fn fair_unless_refused(
  name: Text,
  action: Action,
  groups: [Group],
  tx: Tx,
  was: Fixture?,
  now: Fixture?,
) {
  claim every conflict: Conflict {
    if is_step_conflict(conflict, name, action, tx, was) {
      not is_fair_step(action, groups, tx, was, now)
    }
  }

  claim if would_leave(action, groups, tx.user_id, was, now) and not is_unplaced(action, was, now) {
    is_fair_step(action, groups, tx, was, now)
      or any conflict: Conflict { is_step_conflict(conflict, name, action, tx, was) }
  }

  named = Named { fixture: name }
  prove if would_leave(action, groups, tx.user_id, was, now) and not is_unplaced(action, was, now) {
    is_fair_step(action, groups, tx, was, now)
      or is_step_conflict(:name_taken(named), name, action, tx, was)
      or is_step_conflict(:unknown_fixture(named), name, action, tx, was)
      or is_step_conflict(:locked(named), name, action, tx, was)
      or is_step_conflict(:not_yours(named), name, action, tx, was)
      or is_step_conflict(:may_not_lock(named), name, action, tx, was)
  }
}
