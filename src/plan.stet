// Changes to the fixtures. Every route that makes one goes through `apply`, so a change to one
// fixture is just a small repatch.
import json { Json }
import server/saved_state { Tx }
import ./access
import ./conflict { Conflict, Named }
import ./sheet { Address, ChannelCount, Fixture, Model, Name, Universe, Watts }
import ./state { Fixtures, State }

pub data NewFixture is Json {
  name: Name,
  model: Model,
  channels: ChannelCount,
  watts: Watts,
  universe: Universe,
  address: Address,
  circuit: Name,
  locked: Bool = false,
}

// A field that's left out stays as it is. The owner isn't here, so it never changes.
pub data Edits {
  model: Model? = none,
  channels: ChannelCount? = none,
  watts: Watts? = none,
  universe: Universe? = none,
  address: Address? = none,
  circuit: Name? = none,
  locked: Bool? = none,
}

pub Edits is Json { null_is_none = false }

pub type Action = add(NewFixture) | change(Edits) | remove

// What to do with each fixture, by its name.
pub type Plan = Map<Text, Action>

pub fn of_one(name: Str, take action: Action) -> Plan { Map.of_pairs([(name, action)]) }

// Whether `now` is what the action asks for, if the fixture was `was`.
spec fn is_as_asked(action: Action?, caller: Str, was: Fixture?, now: Fixture?) -> Bool {
  match action {
    none => now == was
    some(:remove) => was is not none and now is none
    some(:add(new)) => was is none
      and now is some(it)
      and it.owner == caller
      and (it.model, it.channels, it.watts) == (new.model, new.channels, new.watts)
      and (it.universe, it.address, it.circuit) == (new.universe, new.address, new.circuit)
      and it.locked == new.locked
    some(:change(edits)) => was is some(before)
      and now is some(it)
      and it.owner == before.owner
      and it.model == (edits.model else before.model)
      and it.channels == (edits.channels else before.channels)
      and it.watts == (edits.watts else before.watts)
      and it.universe == (edits.universe else before.universe)
      and it.address == (edits.address else before.address)
      and it.circuit == (edits.circuit else before.circuit)
      and it.locked == (edits.locked else before.locked)
  }
}

spec fn is_fair_step(action: Action?, tx: Tx, was: Fixture?, now: Fixture?) -> Bool {
  is_as_asked(action, tx.user_id, was, now) and (action is none or access.may_change(tx, was, now))
}

// Whether the plan turns `before` into `after`, by steps that the caller may take.
spec fn leads_to(plan: Plan, tx: Tx, before: Fixtures, after: Fixtures) -> Bool {
  every name: Text {
    is_fair_step(plan.get(name), tx, before.row(name), after.row(name))
  }
}

proof fn same_rows_same_entries(a: Fixtures, b: Fixtures) {
  require every name: Text { a.row(name) == b.row(name) }
  claim identical(a.entries(), b.entries())
}

// Carries out the whole plan, or changes nothing and returns the conflicts.
pub fn apply(edit current: State, tx: Tx, plan: Plan) -> List<Conflict> {
  claim fails == (tx.role < 1)
  claim if succeeds and result.is_empty() {
    leads_to(plan, tx, old current.fixtures, current.fixtures)
  } else {
    identical(current, old current)
  }

  // Only the sheet that it would leave behind counts, so a swap is never refused on the way.
  claim every after: Fixtures {
    if succeeds
        and leads_to(plan, tx, old current.fixtures, after)
        and state.is_safe(after, current.circuits) {
      result.is_empty()
    }
  }

  access.require_patcher(tx)
  var draft = copy current.fixtures, found = List<Conflict>()
  for name, action in plan {
    // Only the fixtures that the loop has reached differ, each by a fair step unless one is
    // refused.
    invariant every other: Text {
      (asked, was) = (plan.get(other), current.fixtures.row(other))
      if _rest.has(other) or asked is none {
        draft.row(other) == was
      } else {
        not found.is_empty() or is_fair_step(asked, tx, was, draft.row(other))
      }
    }

    invariant every after: Fixtures {
      if leads_to(plan, tx, current.fixtures, after) { found.is_empty() }
    }

    if take_step(edit draft, tx, name, action) is some(refusal) { found.push(refusal) }
  }

  // The draft is the only sheet that the plan can lead to.
  prove every after: Fixtures {
    if leads_to(plan, tx, current.fixtures, after) { identical(after.entries(), draft.entries()) }
  } by {
    same_rows_same_entries(after, draft)
  }

  found.append(state.conflicts(draft, current.circuits))
  if found.is_empty() { current.fixtures = draft }
  found
}

// A step that the caller may not take still goes into the draft. Otherwise a swap with a locked
// fixture would also be blamed for an overlap that it wouldn't cause.
fn take_step(edit draft: Fixtures, tx: Tx, name: Str, action: Action) -> Conflict? {
  claim every other: Text { other == name or draft.row(other) == (old draft).row(other) }
  claim if result is none {
    is_fair_step(action, tx, (old draft).row(name), draft.row(name))
  }

  claim every now: Fixture? {
    if is_fair_step(action, tx, (old draft).row(name), now) { result is none }
  }

  was = draft.get(name)
  now: Fixture? = match (action, was) {
    (:add(new), none) => new.owned_by(tx.user_id)
    (:change(edits), some(fixture)) => edits.applied_to(fixture)
    (:remove, some(_)) => none
    (:add(_), some(_)) => return :name_taken(Named { fixture: name })
    (:change(_) | :remove, none) => return :unknown_fixture(Named { fixture: name })
  }

  if now is some(fixture) { draft.put(name, fixture) } else { draft.remove(name) }
  access.denial(tx, name, was, now)
}

fn NewFixture.owned_by(self, owner: Str) -> Fixture {
  Fixture {
    model: @model,
    channels: @channels,
    watts: @watts,
    universe: @universe,
    address: @address,
    circuit: @circuit,
    owner,
    locked: @locked,
  }
}

fn Edits.applied_to(self, fixture: Fixture) -> Fixture {
  Fixture {
    model: @model else fixture.model,
    channels: @channels else fixture.channels,
    watts: @watts else fixture.watts,
    universe: @universe else fixture.universe,
    address: @address else fixture.address,
    circuit: @circuit else fixture.circuit,
    owner: fixture.owner,
    locked: @locked else fixture.locked,
  }
}
