// Who may do what. Handlers don't test the caller themselves.
import error
import server/saved_state { Tx }

// The ranks that sign-in gives, which a change sees as `tx.role`.
pub const house_rank = 2

pub fn is_house(tx: Tx) -> Bool {
  claim result == (tx.role == 2)

  tx.role == house_rank
}

// A route that takes `Staff` has already tested this, but the proof of the rules only sees what's
// tested inside the change.
pub fn require_house(tx: Tx) {
  if not is_house(tx) { fail error.forbidden("only house staff may do this") }
}
