// A venue's shared lighting patch sheet. NOTES.md lists what must always hold, and state.stet has
// the rules that hold every route to that.

import codec
import cores
import settings
import system
import server/auth
import server/config
import server/http
import server/saved_state
import ./access
import ./circuits
import ./crew
import ./fixtures
import ./plain_writes
import ./preview
import ./repatch
import ./state { database }

// The reply to a write with an idempotency key stays in memory for a day, so this bounds what one
// caller can take from the rest. It's enough to enter a full sheet, one row at a time.
// README.md's advice on memory follows from this and the next limit.
const store_options = saved_state.Options { max_idempotency_keys_per_caller: 20_000 }

// This is the other half of that bound, since a reply can list a full sheet of placed lights. It
// has room for the longest reply about one fixture.
const max_kept_response = 1024

// No route saves anything until its request has been checked for a query and a condition.
claim before saved_state.Database.write(_, _, _, _) inside http.run_route {
  plain_writes.require_plain returned _
}

claim before saved_state.Database.change(_, _, _) inside http.run_route {
  plain_writes.require_plain returned _
}

fn add_routes(edit router: http.Router<Text>) {
  // Only the health check can be called without a token.
  claim before http.Router.adds(_, route, _) {
    route.entry is :credential | :staff or route.text == "GET /healthz"
  }

  circuits.add_routes(edit router)
  crew.add_routes(edit router)
  fixtures.add_routes(edit router)
  repatch.add_routes(edit router)
  preview.add_routes(edit router)
  router.health("/healthz", () => true)
}

// House staff's tokens come from a setting, and everyone else's from the store. A crew member's
// name can't have a colon, so the two kinds of id never meet.
fn sign_in(request: http.SignInRequest, house_tokens: config.Tokens) -> auth.SignIn<Text> {
  if auth.verify_token(request.bearer(), house_tokens) is some(verified) {
    return auth.by_proof_lookup(verified, staff => :found("house:{staff.id}", access.house_rank))
  }

  auth.by_hash(request.bearer(), hash => {
    found = database.state().crew.find(it => it.token_hash, codec.hex(hash))
    (name, member) = found else return :unknown
    :found(name, member.role.rank)
  })
}

fn main() {
  system.private_file_modes()  // so that this machine's other users can't read what it saves
  host = settings.host("HOST") else "127.0.0.1"
  port = settings.port("PORT") else 8080
  house_tokens = config.tokens_from_env("HOUSE_TOKENS")
  http_config = http.Config {
    max_body: 65_536,
    max_kept_response,
    staff_role: access.house_rank,
    logged_params: ["name"],
  }

  // Check the settings first, since opening the data may upgrade it, and that can't be undone.
  http_config.validate(host)
  with saved_state.Store = database.open(store_options) {
    cores.each(config.core_count(port), _ => {
      http.serve(
        host,
        port,
        http_config,
        request => sign_in(request, house_tokens),
        http.coded_errors,
        add_routes,
        store: database.upkeep(),
      )
    })
  }
}
