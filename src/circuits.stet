// The routes by which house staff enter circuits and their limits.
import error
import json { Json }
import server/http { Request, Response }
import server/verbs { Verbs }
import ./access { HouseWriter }
import ./conflict
import ./sheet { Circuit, Name, Watts }
import ./state { database }

pub fn add_routes(edit router: http.Router<Text>) {
  router.write("PUT /circuits/:name", put_circuit)
  router.write("DELETE /circuits/:name", remove_circuit)
}

data Limit is Json { limit_watts: Watts }
data LimitView is Json { name: Text, limit_watts: Watts }

fn put_circuit(staff: HouseWriter, request: Request, name: Name, limit: Limit) -> Response {
  database.write(request, staff.caller, (current, tx) => {
    access.require_house(tx)
    is_new = not current.circuits.has(name)
    var draft = copy current.circuits
    draft.put(name, Circuit { limit_watts: limit.limit_watts })
    found = state.conflicts(current.fixtures, draft)
    if not found.is_empty() { return conflict.refusal(found) }
    current.circuits = draft
    http.json_of(if is_new { 201 } else { 200 }, LimitView { name, limit_watts: limit.limit_watts })
  })
}

fn remove_circuit(staff: HouseWriter, request: Request, name: Name) -> Response {
  database.write(request, staff.caller, (current, tx) => {
    access.require_house(tx)
    if not current.circuits.has(name) { fail error.not_found() }
    var draft = copy current.circuits
    draft.remove(name)
    found = state.conflicts(current.fixtures, draft)
    if not found.is_empty() { return conflict.refusal(found) }
    current.circuits = draft
    http.empty(204)
  })
}
