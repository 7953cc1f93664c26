// Helpers for the scripts that run the built server, with real sockets and files.
import exec
import json { Json }
import settings
import system
import web

pub const house_token: Literal = "a-token-for-the-house-staff"

pub data Repatch is Json {
  add: List<Fixture> = [],
  change: List<Move> = [],
  remove: List<Text> = [],
  place: List<Group> = [],
}

pub data Move is Json { name: Text, universe: Int, address: Int }

pub data Group is Json {
  universes: List<Int>,
  circuits: List<Text>,
  move: List<Text> = [],
  add: List<Light> = [],
}

pub data Light is Json { name: Text, model: Text, channels: Int, watts: Int, address: Int? = none }

pub data Fixture is Json {
  name: Text,
  model: Text,
  channels: Int = 1,
  watts: Int = 0,
  universe: Int,
  address: Int,
  circuit: Text,
}

pub fn long_name(number: Int) -> Text { number.zero_pad(64) }

// Each takes one address and no power, on the first circuit.
pub fn fixture(number: Int, model: Str) -> Fixture {
  Fixture {
    name: long_name(number),
    model,
    universe: number / 512,
    address: number % 512 + 1,
    circuit: long_name(0),
  }
}

const readme: [u8] = embed "../README.md"

// The number that README.md has just before these words, so that it's the advice that is tested.
fn readme_number(words: Str) -> Int {
  (before, after) = readme.cut_bytes(words)
  if after is none { panic("README.md doesn't say {words}") }
  before.words().last()?.to_int() else panic("README.md has no number before {words}")
}

pub fn mb_per_writer() -> Int { readme_number("MB for each person") }

pub fn advised_mb(writers: Int) -> Int {
  readme_number("MB for the sheet") + writers * mb_per_writer()
}

// With no `memory_mb`, it may use all that the machine has.
pub fn start(data: Setting, memory_mb: Int? = none) -> exec.Child {
  program = settings.program("PROGRAM") else panic("PROGRAM isn't set")
  var variables: List<exec.EnvVar> = [
    exec.EnvVar { name: "HOUSE_TOKENS", value: "hal:{house_token}" },
    exec.EnvVar { name: "DATA", value: data },
  ]

  if memory_mb is some(mb) {
    variables.push(exec.EnvVar { name: "STET_MEMORY", value: system.any_setting("{mb}M") })
  }

  options = exec.Start {
    output: :pipe,
    error: :discard,
    settings: variables,
    overrides: exec.any_environment(),
  }

  :started(server) = exec.start(program, options) else panic("the server didn't start")
  if Exec.stream(server, :output)?.next() is none { panic("the server didn't start") }
  server
}

pub fn stop(take server: exec.Child) {
  if exec.stop(server, :term, 10s) is not :exited(0) { panic("the server didn't stop cleanly") }
}

pub fn kill(take server: exec.Child) { _ = exec.stop(server, :kill, 0s) }

pub fn client(token: Str) -> web.Client {
  url = settings.url("URL") else panic("URL isn't set")
  web.Client { site: web.site(url), auth: web.bearer_from_secret(token, url) }
}

pub fn join(house: web.Client, name: Str) -> web.Client {
  asked = json.object().put("name", name).put("role", "visitor").finish()
  added = house.post("/crew", :bytes("application/json", asked.bytes))
  client(json.parse(added.body).at("token").text())
}

pub fn send(api: web.Client, method: Str, path: Url, body: Str, key: Str? = none) -> web.Response {
  headers: List<(Str, Str)> = if key is some(text) { [("idempotency-key", text)] } else { [] }
  request = web.Request { method, headers, body: :bytes("application/json", body.bytes) }
  :response(response) = api.send(path, request) else panic("{method} got no response")
  response
}

pub fn check_status(what: Str, response: web.Response, expected: Int) {
  if response.status != expected { panic("{what} got {response.status}, and not {expected}") }
}

// Previews a repatch and then sends it, and returns the response's body. Both have to get this
// status, and the same body.
pub fn repatch(api: web.Client, what: Str, asked: Repatch, status: Int) -> List<u8> {
  body = json.encode(asked)
  previewed = send(api, "POST", "/repatch/preview", body)
  began = Clock.monotonic()
  response = send(api, "POST", "/repatch", body)
  Console.print("{what}: {response.status} in {(Clock.monotonic() - began).ms()} ms")
  check_status("the preview of {what}", previewed, status)
  check_status(what, response, status)
  if previewed.body != response.body { panic("{what} didn't match its preview") }
  response.body
}
