// Helpers for the scripts that fill a built server's memory.
import exec
import json { Json }
import settings
import system
import web

pub const house_token: Literal = "a-token-for-the-house-staff"

pub data Repatch is Json {
  add: List<Fixture> = [],
  remove: List<Text> = [],
  place: List<Group> = [],
}

pub data Group is Json { universes: List<Int>, circuits: List<Text>, move: List<Text> }

pub data Fixture is Json {
  name: Text,
  model: Text,
  channels: Int = 1,
  watts: Int = 0,
  universe: Int,
  address: Int,
  circuit: Text,
}

pub fn long_name(number: Int) -> Text { number.zero_pad(64) }

pub fn fixture(number: Int, model: Str) -> Fixture {
  Fixture {
    name: long_name(number),
    model,
    universe: number / 512,
    address: number % 512 + 1,
    circuit: long_name(0),
  }
}

const readme: [u8] = embed "../README.md"

// The number that README.md has just before these words, so that it's the advice that is tested.
fn readme_number(words: Str) -> Int {
  (before, after) = readme.cut_bytes(words)
  if after is none { panic("README.md doesn't say {words}") }
  before.words().last()?.to_int() else panic("README.md has no number before {words}")
}

pub fn mb_per_writer() -> Int { readme_number("MB for each person") }

pub fn advised_mb(writers: Int) -> Int {
  readme_number("MB for the sheet") + writers * mb_per_writer()
}

pub fn start(data: Setting, memory_mb: Int) -> exec.Child {
  program = settings.program("PROGRAM") else panic("PROGRAM isn't set")
  options = exec.Start {
    output: :pipe,
    error: :discard,
    settings: [
      exec.EnvVar { name: "HOUSE_TOKENS", value: "hal:{house_token}" },
      exec.EnvVar { name: "DATA", value: data },
      exec.EnvVar { name: "STET_MEMORY", value: system.any_setting("{memory_mb}M") },
    ],
    overrides: exec.any_environment(),
  }

  :started(server) = exec.start(program, options) else panic("the server didn't start")
  if Exec.stream(server, :output)?.next() is none { panic("the server didn't start") }
  server
}

pub fn stop(take server: exec.Child) {
  if exec.stop(server, :term, 10s) is not :exited(0) { panic("the server didn't stop cleanly") }
}

pub fn client(token: Str) -> web.Client {
  url = settings.url("URL") else panic("URL isn't set")
  web.Client { site: web.site(url), auth: web.bearer_from_secret(token, url) }
}

pub fn join(house: web.Client, name: Str) -> web.Client {
  asked = json.object().put("name", name).put("role", "visitor").finish()
  added = house.post("/crew", :bytes("application/json", asked.bytes))
  client(json.parse(added.body).at("token").text())
}

// Returns the response's status.
pub fn send(api: web.Client, method: Str, path: Url, body: Str, key: Str? = none) -> Int {
  headers: List<(Str, Str)> = if key is some(text) { [("idempotency-key", text)] } else { [] }
  request = web.Request { method, headers, body: :bytes("application/json", body.bytes) }
  :response(response) = api.send(path, request) else panic("{method} got no response")
  response.status
}

pub fn check(what: Str, status: Int, expected: Int) {
  if status != expected { panic("{what} got {status}, and not {expected}") }
}
