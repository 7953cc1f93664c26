// The routes that read the sheet and patch fixtures.
import error
import json { Json }
import server/http { Request, Response, SignedIn }
import server/verbs { Verbs }
import ./access { Patcher }
import ./actions { Action, Edits, NewFixture }
import ./conflict
import ./plan
import ./renaming
import ./sheet { Fixture, Name }
import ./state { CrewMember, State, database }

pub fn add_routes(edit router: http.Router<Text>) {
  router.read("GET /sheet", show_sheet)
  router.read("GET /fixtures/:name", show)
  router.write("POST /fixtures", add)
  router.write("PATCH /fixtures/:name", change)
  router.write("DELETE /fixtures/:name", remove)
  router.write("POST /fixtures/:name/rename", rename)
}

data FixtureView is Json {
  name: Text,
  model: Text,
  channels: Int,
  watts: Int,
  universe: Int,
  address: Int,
  last_address: Int,
  circuit: Text,
  owner: Text,
  locked: Bool,
}

fn view_of(name: Str, fixture: Fixture) -> FixtureView {
  Fixture { model, channels, watts, universe, address, circuit, owner, locked } = fixture
  last_address = fixture.last_address()
  FixtureView {
    name,
    model,
    channels,
    watts,
    universe,
    address,
    last_address,
    circuit,
    owner,
    locked,
  }
}

fn find(current: State, name: Str) -> FixtureView {
  view_of(name, error.found(current.fixtures.get(name)))
}

data CircuitView is Json { name: Text, limit_watts: Int, load_watts: Int }
data SheetView is Json { circuits: List<CircuitView>, fixtures: List<FixtureView> }

// The sheet isn't sent in pages, since a repatch between two could show an address used twice.
fn show_sheet(_: SignedIn<Text>, request: Request) -> SheetView {
  database.read(request, current => sheet_view(current))
}

fn sheet_view(current: State) -> SheetView {
  entries = sheet.in_address_order(current.fixtures.all().to_list())
  loads = sheet.loads(entries)
  SheetView {
    circuits: current.circuits.all().to_list().map(((name, circuit)) => {
      CircuitView { name, limit_watts: circuit.limit_watts, load_watts: loads.get(name) else 0 }
    }),
    fixtures: entries.map(((name, fixture)) => view_of(name, fixture)),
  }
}

// Only house staff may see the crew. So who is on it, their roles and their tokens make no
// difference to the reads that everyone may make, or to the failure that one of those gets.
pub fn reads_hide_the_crew(
  edit current: State,
  asked: Str,
  name: Str,
  member: CrewMember?,
) -> ProofOnly<Bool> fails nothing {
  claim result

  before = (sheet_view(current), outcome(() => find(current, asked)))
  if member is some(row) { current.crew.put(name, row) } else { current.crew.remove(name) }
  after = (sheet_view(current), outcome(() => find(current, asked)))
  proof_only(identical(before, after))
}

type Outcome<T, E> = replied(T) | refused(E)

fn outcome<T, E>(reply: fn() -> T fails E) -> Outcome<T, E> {
  :replied(reply() catch failure { return :refused(failure) })
}

fn show(_: SignedIn<Text>, request: Request, name: Name) -> FixtureView {
  database.read(request, current => find(current, name))
}

fn add(patcher: Patcher, request: Request, new: NewFixture) -> Response {
  claim before plan.apply(_, _, steps, groups) {
    groups.is_empty() and steps.size == 1 and steps.get(new.name) == Action.add(new)
  }

  database.write(request, patcher.caller, (current, tx) => {
    claim if succeeds {
      last plan.apply returned named and conflict.reports(result, named, 201)
    }

    found = plan.apply(edit current, tx, plan.of_one(new.name, :add(new)))
    if not found.is_empty() { return conflict.refusal(found) }
    http.json_of(201, find(current, new.name))
  })
}

fn change(patcher: Patcher, request: Request, name: Name, edits: Edits) -> Response {
  claim before plan.apply(_, _, steps, groups) {
    groups.is_empty() and steps.size == 1 and steps.get(name) == Action.change(edits)
  }

  database.write(request, patcher.caller, (current, tx) => {
    claim if succeeds {
      last plan.apply returned named and conflict.reports(result, named, 200)
    }

    if not current.fixtures.has(name) { fail error.not_found() }
    found = plan.apply(edit current, tx, plan.of_one(name, :change(edits)))
    if not found.is_empty() { return conflict.refusal(found) }
    http.json_of(200, find(current, name))
  })
}

fn remove(patcher: Patcher, request: Request, name: Name) -> Response {
  claim before plan.apply(_, _, steps, groups) {
    groups.is_empty() and steps.size == 1 and steps.get(name) == Action.remove
  }

  database.write(request, patcher.caller, (current, tx) => {
    claim if succeeds {
      last plan.apply returned named and conflict.reports(result, named, 204)
    }

    if not current.fixtures.has(name) { fail error.not_found() }
    found = plan.apply(edit current, tx, plan.of_one(name, :remove))
    if not found.is_empty() { return conflict.refusal(found) }
    http.empty(204)
  })
}

data Rename is Json { to: Name }

fn rename(patcher: Patcher, request: Request, name: Name, asked: Rename) -> Response {
  claim before renaming.apply(_, _, from, to) { from == name and to == asked.to }

  database.write(request, patcher.caller, (current, tx) => {
    claim if succeeds {
      last renaming.apply returned named and conflict.reports(result, named, 200)
    }

    found = renaming.apply(edit current.fixtures, tx, name, asked.to)
    if not found.is_empty() { return conflict.refusal(found) }
    http.json_of(200, find(current, asked.to))
  })
}
