// The reasons for refusing a change to the sheet, as a client is sent them.
import json { Json }
import server/http { Response }

pub type Conflict =
  | overlap(Overlap)
  | past_end(PastEnd)
  | overload(Overload)
  | unknown_circuit(UnknownCircuit)
  | no_address(Named)
  | no_power(Named)
  | no_such_circuit(NoSuchCircuit)
  | name_taken(Named)
  | unknown_fixture(Named)
  | repeated(Named)
  | locked(Named)
  | not_yours(Named)
  | may_not_lock(Named)

pub Conflict is Json { tag = :member("kind") }

// Both fixtures would use the addresses from `first_address` to `last_address`.
pub data Overlap { fixtures: List<Text>, universe: Int, first_address: Int, last_address: Int }
pub data PastEnd { fixture: Text, universe: Int, last_address: Int }

// `fixtures` is all that would be on the circuit.
pub data Overload { circuit: Text, limit_watts: Int, load_watts: Int, fixtures: List<Text> }
pub data UnknownCircuit { fixture: Text, circuit: Text }
pub data NoSuchCircuit { circuit: Text }
pub data Named { fixture: Text }

// This has the same `error` and `message` as every other failure's response.
data Refusal is Json { error: Text, message: Text, conflicts: List<Conflict> }

// Whether the response lists just these conflicts, with the status that README.md gives them.
pub spec fn is_refusal_reply(response: Response, conflicts: [Conflict]) -> Bool {
  is_forbidden = any it in conflicts { it is :locked(_) | :not_yours(_) | :may_not_lock(_) }
  response.status == (if is_forbidden { 403 } else { 409 })
    and response.bytes() is some(sent)
    and any body: Refusal { json.spells(sent, body) and body.conflicts == conflicts }
}

// Whether the response is a refusal if there are conflicts, and has the status `success` if not.
pub spec fn reports(response: Response, conflicts: [Conflict], success: Int) -> Bool {
  if conflicts.is_empty() {
    response.status == success
  } else {
    is_refusal_reply(response, conflicts)
  }
}

pub fn refusal(take conflicts: List<Conflict>) -> Response {
  claim is_refusal_reply(result, old conflicts)

  is_forbidden = conflicts.any(it => it is :locked(_) | :not_yours(_) | :may_not_lock(_))
  code = if is_forbidden { "forbidden" } else { "conflict" }
  body = Refusal { error: code, message: "nothing was changed", conflicts }
  http.json(if is_forbidden { 403 } else { 409 }, json.encode(body))
}
