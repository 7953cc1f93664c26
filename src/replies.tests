// Helpers that put what the server says in a form that's easy to compare.
import json { Json }
import server/scenarios { Reply }
import ./venue { house }

data Placed is Json { name: Text, universe: Int, address: Int, last_address: Int, circuit: Text }
data Summary is Json { added: Int, changed: Int, removed: Int, placed: List<Placed> }
data Fault is Json { kind: Text, fixture: Text? = none, circuit: Text? = none }
data Refusal is Json { conflicts: List<Fault> }

fn Placed.line(self) -> Text { "{@name} {@universe}/{@address}-{@last_address} {@circuit}" }

// The reply in a line. A success has the counts of what was added, changed and removed.
pub fn told(reply: Reply) -> Text {
  if reply.status() == 200 {
    Summary { added, changed, removed, placed } = json.decode_strict<Summary>(reply.body)
    return "+{added} ~{changed} -{removed}: {placed.map(it => it.line()).join(", ")}"
  }

  named = json.decode<Refusal>(reply.body).conflicts
    .map(it => "{it.kind} {it.fixture else it.circuit else ""}".trim() + "")
  "{reply.status()}: {named.join(", ")}"
}

data Sheet is Json { fixtures: List<Placed> }

// Where each fixture on the sheet is, in address order.
pub fn places() -> Text {
  json.decode<Sheet>(house().get("/sheet").body).fixtures.map(it => it.line()).join(", ")
}

pub fn sheet_text() -> Text { house().get("/sheet").body }
