// Who may do what. Handlers don't test the caller themselves.
import error
import server/http { Request, SignedIn, Staff }
import server/saved_state { Tx }
import server/verbs
import ./conflict { Conflict, Named }
import ./plain_writes
import ./sheet { Fixture }

// The ranks that sign-in gives, which a change sees as `tx.role`.
pub const stagehand_rank = 0
pub const visitor_rank = 1
pub const house_rank = 2

// The claims' terms for the caller's role. They spell out the ranks, so that a slip in a constant
// above fails a proof, and doesn't change the claims along with the code.
pub spec fn is_by_house(tx: Tx) -> Bool { tx.role == 2 }
pub spec fn is_by_stagehand(tx: Tx) -> Bool { tx.role < 1 }

// The roles that house staff can hand out. Their own isn't one, so that nobody can make themselves
// a spare house token before they leave.
pub table CrewRole | rank: Int {
  stagehand        | stagehand_rank
  visitor          | visitor_rank
}

// What `admit` is given. The library reads its fields as it does a handler's inputs, so this is how
// `admit` gets to see the query and the headers.
pub data WholeRequest { request: Request }

// A route that writes takes one of these two callers. The library checks the token and the role,
// then calls `admit`, and only then reads the path and the body.

// A visitor, or one of the house staff.
pub check Patcher { pub caller: SignedIn<Text> }

pub Patcher is verbs.Caller<Text> {
  checks = ["no query or condition"]
  role = visitor_rank
  fn admit(take by: SignedIn<Text>, given: WholeRequest, edit _tx: verbs.NoDatabase) -> Patcher {
    plain_writes.require_plain(given.request)
    Patcher { caller: by }
  }
}

pub check HouseWriter { pub caller: Staff<Text> }

pub HouseWriter is verbs.Caller<Text> {
  checks = ["no query or condition"]
  fn admit(take by: Staff<Text>, given: WholeRequest, edit _tx: verbs.NoDatabase) -> HouseWriter {
    plain_writes.require_plain(given.request)
    HouseWriter { caller: by }
  }
}

pub fn is_house(tx: Tx) -> Bool {
  claim result == is_by_house(tx)

  tx.role == house_rank
}

// A route that takes `HouseWriter` or `Patcher` has already made these two tests, but the proof of
// the rules only sees what's tested inside the change.
pub fn require_house(tx: Tx) {
  if not is_house(tx) { fail error.forbidden("only house staff may do this") }
}

pub fn require_patcher(tx: Tx) {
  if tx.role < visitor_rank { fail error.forbidden("stagehands can only read") }
}

pub spec fn may_change(tx: Tx, was: Fixture?, now: Fixture?) -> Bool {
  is_theirs = was is none or (was?.owner == tx.user_id and was?.locked == false)
  is_by_house(tx) or (is_theirs and now?.locked != true)
}

// Returns why the caller may not take a step, or none if they may. `was` is none for a fixture
// that's being added.
pub fn denial(tx: Tx, name: Str, was: Fixture?, leaves_locked: Bool) -> Conflict? {
  claim every now: Fixture? {
    if (now?.locked == true) == leaves_locked { (result is none) == may_change(tx, was, now) }
  }

  if is_house(tx) { return none }
  if was is some(fixture) {
    if fixture.locked { return :locked(Named { fixture: name }) }
    if fixture.owner != tx.user_id { return :not_yours(Named { fixture: name }) }
  }

  if leaves_locked { return :may_not_lock(Named { fixture: name }) }
  none
}
