// The stored data, and the rules that every change has to follow.
import error
import server/saved_state { Tx }
import server/store
import ./access { CrewRole }
import ./conflict { Conflict }
import ./faults
import ./judge
import ./sheet { Circuit, Fixture, Name }

pub type Circuits = store.Table<Text, Circuit>
pub type Fixtures = store.Table<Text, Fixture>

// A visitor or a stagehand. `token_hash` is none while their token is revoked.
pub data CrewMember { role: CrewRole, token_hash: Text? }
pub data CrewIndexes { token_hash: store.Index<Text> }

pub CrewIndexes is store.Indexes<Text, CrewMember> {
  fn add_keys(edit self, _name: Text, member: CrewMember) {
    if member.token_hash is some(hash) { @token_hash.add_unique(hash) }
  }
}

// Each table's key is its row's name.
pub type State {
  pub circuits: Circuits = store.Table(),
  pub fixtures: Fixtures = store.Table(),
  pub crew: store.Table<Text, CrewMember, store.InMemory, CrewIndexes> = store.Table(),
}

pub State is store.Tables

pub const database = saved_state.Database<State>.new()

// Whether the sheet that these two tables make keeps the first three rules in NOTES.md.
pub spec fn is_safe(fixtures: Fixtures, circuits: Circuits) -> Bool {
  judge.are_all_apart(fixtures.entries())
    and judge.all_fit(fixtures.entries())
    and (every (_, fixture) in fixtures.entries() { circuits.row(fixture.circuit) is not none })
    and every name: Text {
      if circuits.row(name) is some(circuit) {
        sheet.load_on(fixtures.entries(), name) <= circuit.limit_watts
      }
    }
}

pub proof fn a_new_sheet_is_safe() { claim is_safe(State {}.fixtures, State {}.circuits) }

spec fn uses_address(fixture: Fixture?, universe: Int, address: Int) -> Bool {
  fixture is some(it) and it.universe == universe and 0 <= address - it.address < it.channels
}

// What a safe sheet means at the lighting desk: no address controls two fixtures, and no fixture
// waits for an address that the desk can't send.
pub proof fn an_address_controls_one_fixture(
  saved: State,
  one: Text,
  other: Text,
  universe: Int,
  address: Int,
) {
  require is_safe(saved.fixtures, saved.circuits)
  require uses_address(saved.fixtures.row(one), universe, address)
  claim 1 <= address <= 512
  claim if uses_address(saved.fixtures.row(other), universe, address) { one == other }
}

// Returns all that's wrong with the sheet that these two tables make.
pub fn conflicts(fixtures: Fixtures, circuits: Circuits) -> List<Conflict> {
  claim result.is_empty() == is_safe(fixtures, circuits)
  claim every conflict in result {
    faults.is_true_of(conflict, fixtures.entries(), circuits.contents())
  }

  claim faults.has_each(result, fixtures.entries(), circuits.contents())

  judge.conflicts(fixtures.all().to_list(), circuits.all().to_map())
}

// Whether this very fixture has left a name that's now free, and is on the sheet no more often than
// it was.
fn comes_from_a_freed_name(fixture: Fixture?, before: Fixtures, after: Fixtures) -> Bool {
  has_left = not after.all_changes(before, (_, was, now) => was != fixture or now is not none)
  has_left and after.total_change(before, each => Int(each == fixture)) == 0
}

pub State is saved_state.Stored {
  // A token may be revoked while a request that used it is still on its way.
  fn check_caller(self, user: saved_state.AppUser, _now: Moment) {
    hash = user.key_hash else return
    if @crew.get(user.id)?.token_hash != some(hash) { fail error.new(401, code: "token_revoked") }
  }

  fn rules(before: State, after: State, edit tx: Tx) {
    State { circuits, fixtures, crew } = after  // A new table won't compile until it's listed here.
    is_house = access.is_house(tx)

    house_sets_limits = circuits.all_changes(before.circuits, (_, _, _) => is_house)
    kept_limits = tx.keeps_rule("only house staff change circuits", house_sets_limits)
    proved require kept_limits

    house_sets_crew = crew.all_changes(before.crew, (_, _, _) => is_house)
    kept_crew = tx.keeps_rule("only house staff hand out tokens", house_sets_crew)
    proved require kept_crew

    // Fixtures belong to a name, so a name that was freed could pass them to a stranger.
    crew_stay = crew.all_changes(before.crew, (_, was, now) => was is none or now is not none)
    kept_names = tx.keeps_rule("a crew member's name is never freed", crew_stay)
    proved require kept_names

    roles_are_fixed = crew.all_changes(before.crew, (_, was, now) => {
      was is none or now is none or was?.role == now?.role
    })

    kept_roles = tx.keeps_rule("a crew member's role never changes", roles_are_fixed)
    proved require kept_roles

    // House staff's ids have a colon, so a crew member with one could own their fixtures.
    names_are_plain = crew.all_changes(before.crew, (name, was, _) => {
      was is not none or Name.of(name) is not none
    })

    kept_plain = tx.keeps_rule("a crew member can't be named as house staff are", names_are_plain)
    proved require kept_plain

    stagehands_read =
      fixtures.all_changes(before.fixtures, (_, _, _) => tx.role >= access.visitor_rank)
    kept_reading = tx.keeps_rule("a stagehand changes no fixture", stagehands_read)
    proved require kept_reading

    // These two look at a fixture both as it was and as it's left, so a visitor can't lock or
    // unlock one, or give one away.
    rig_is_untouched = fixtures.all_changes(before.fixtures, (_, was, now) => {
      is_house or (was?.locked != true and now?.locked != true)
    })

    kept_rig = tx.keeps_rule("only house staff touch the locked rig", rig_is_untouched)
    proved require kept_rig

    only_own = fixtures.all_old_rows(before.fixtures, was => is_house or was.owner == tx.user_id)
      and fixtures.all_new_values(
        before.fixtures,
        now => now.owner,
        owner => is_house or owner == tx.user_id,
      )
    kept_only_own = tx.keeps_rule("a visitor changes only their own fixtures", only_own)
    proved require kept_only_own

    // The rule above lets house staff give a fixture any owner. This one binds them too. A fixture
    // that's only been renamed is a new row, but nobody has added it.
    owners_are_fixed = fixtures.all_changes(before.fixtures, (_, was, now) => {
      now is none
        or now?.owner == (was?.owner else tx.user_id)
        or (was is none and comes_from_a_freed_name(now, before.fixtures, fixtures))
    })

    kept_owners = tx.keeps_rule("a fixture's owner is whoever added it", owners_are_fixed)
    proved require kept_owners

    // A change that edits the sheet has just judged it, so this is proved and not run again.
    if not tx.skips_proof {
      proved require if is_safe(before.fixtures, before.circuits) { is_safe(fixtures, circuits) }
    }

    // Each change judges the whole sheet, so these two quotas also keep changes quick.
    tx.guard_rule(
      "there are at most 10,000 fixtures",
      fixtures.size() <= 10_000,
      message: "The sheet can't have more than 10,000 fixtures.",
    )
    tx.guard_rule(
      "there are at most 10,000 circuits",
      circuits.size() <= 10_000,
      message: "The sheet can't have more than 10,000 circuits.",
    )
  }
}
