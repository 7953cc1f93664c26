// The stored data, and the rules that every change has to follow.
import error
import server/saved_state { Tx }
import server/store
import ./access { CrewRole }
import ./conflict { Conflict }
import ./judge
import ./sheet { Circuit, Fixture }

pub type Circuits = store.Table<Text, Circuit>
pub type Fixtures = store.Table<Text, Fixture>

// A visitor or a stagehand. `token_hash` is none while their token is revoked.
pub data CrewMember { role: CrewRole, token_hash: Text? }
pub data CrewIndexes { token_hash: store.Index<Text> }

pub CrewIndexes is store.Indexes<Text, CrewMember> {
  fn add_keys(edit self, _name: Text, member: CrewMember) {
    if member.token_hash is some(hash) { @token_hash.add_unique(hash) }
  }
}

// Each table's key is its row's name.
pub type State {
  pub circuits: Circuits = store.Table(),
  pub fixtures: Fixtures = store.Table(),
  pub crew: store.Table<Text, CrewMember, store.InMemory, CrewIndexes> = store.Table(),
}

pub State is store.Tables

pub const database = saved_state.Database<State>.new()

// Returns all that's wrong with the sheet that these two tables make.
pub fn conflicts(fixtures: Fixtures, circuits: Circuits) -> List<Conflict> {
  judge.conflicts(fixtures.all().to_list(), circuits.all().to_map())
}

pub State is saved_state.Stored {
  // A token may be revoked while a request that used it is still on its way.
  fn check_caller(self, user: saved_state.AppUser, _now: Moment) {
    hash = user.key_hash else return
    if @crew.get(user.id)?.token_hash != some(hash) { fail error.new(401, code: "token_revoked") }
  }

  fn rules(before: State, after: State, edit tx: Tx) {
    State { circuits, fixtures, crew } = after  // A new table won't compile until it's listed here.
    is_house = access.is_house(tx)

    house_sets_limits = circuits.all_changes(before.circuits, (_, _, _) => is_house)
    kept_limits = tx.keeps_rule("only house staff change circuits", house_sets_limits)
    proved require kept_limits

    house_sets_crew = crew.all_changes(before.crew, (_, _, _) => is_house)
    kept_crew = tx.keeps_rule("only house staff hand out tokens", house_sets_crew)
    proved require kept_crew

    stagehands_read =
      fixtures.all_changes(before.fixtures, (_, _, _) => tx.role >= access.visitor_rank)
    kept_reading = tx.keeps_rule("a stagehand changes no fixture", stagehands_read)
    proved require kept_reading

    // These two look at a fixture both as it was and as it's left, so a visitor can't lock or
    // unlock one, or give one away.
    rig_is_untouched = fixtures.all_changes(before.fixtures, (_, was, now) => {
      is_house or (was?.locked != true and now?.locked != true)
    })

    kept_rig = tx.keeps_rule("only house staff touch the locked rig", rig_is_untouched)
    proved require kept_rig

    only_own = fixtures.all_old_rows(before.fixtures, was => is_house or was.owner == tx.user_id)
      and fixtures.all_new_values(before.fixtures, now => now.owner, owner => owner == tx.user_id)
    kept_only_own = tx.keeps_rule("a visitor changes only their own fixtures", only_own)
    proved require kept_only_own

    // Each change judges the whole sheet, so these two quotas also keep changes quick.
    tx.guard_rule(
      "there are at most 10,000 fixtures",
      fixtures.size() <= 10_000,
      message: "The sheet can't have more than 10,000 fixtures.",
    )
    tx.guard_rule(
      "there are at most 10,000 circuits",
      circuits.size() <= 10_000,
      message: "The sheet can't have more than 10,000 circuits.",
    )
  }
}
