// A write that has a query or a condition is refused, and changes nothing.
import server/scenarios { anonymous }
import ./tour { with_sheet }
import ./venue { house, join, sheet_text }

with scenarios

const strike = `{"remove":["spot"]}`

test "a write with a query is refused, but a bare ? isn't a query" {
  with_sheet((ann, _) => {
    before = sheet_text()
    for path in ["/repatch?preview=true", "/repatch?preview", "/repatch/preview?x=1"] {
      expect ann.post(path, strike).status() == 400
    }

    expect ann.delete("/fixtures/spot?dry_run=1").status() == 400
    expect house().delete("/crew/ann/token?x=1").status() == 400
    expect ann.get("/sheet").body == before

    saved = ann.post("/repatch?", strike)
    expect saved.status() == 200 and saved.int_at("removed") == 1
  })
}

test "a write with a condition is refused" {
  with_sheet((ann, _) => {
    before = sheet_text()
    if_same = ann.with_header("If-Match", `"nope"`)
    if_old = ann.with_header("If-Unmodified-Since", "Sat, 01 Jan 2000 00:00:00 GMT")
    if_new = house().with_header("If-None-Match", "*")
    expect if_same.patch("/fixtures/spot", `{"address":100}`).status() == 400
    expect if_old.delete("/fixtures/spot").status() == 400
    expect if_new.put("/circuits/a", `{"limit_watts":9000}`).status() == 400
    expect sheet_text() == before
  })
}

test "a query is refused after the caller's token and role, and before the fixture is looked at" {
  with_sheet((ann, _) => {
    expect anonymous().delete("/fixtures/spot?x=1").status() == 401
    expect join("sam", "stagehand").delete("/fixtures/spot?x=1").status() == 403
    expect ann.delete("/fixtures/rig?x=1").status() == 400
    expect ann.delete("/fixtures/ghost?x=1").status() == 400
    expect ann.delete("/circuits/a?x=1").status() == 403
  })
}

test "a read ignores a query and a condition" {
  with_sheet((_, _) => {
    sam = join("sam", "stagehand")
    for reply in [sam.get("/sheet?x=1"), sam.with_header("If-None-Match", `"old"`).get("/sheet")] {
      expect reply.status() == 200 and reply.body == sheet_text()
    }

    expect sam.get("/fixtures/spot?x=1").status() == 200
    expect house().get("/crew?x=1").status() == 200
    expect anonymous().get("/healthz?x=1").status() == 200
  })
}

test "a refused query leaves its key free" {
  with_sheet((ann, _) => {
    keyed = ann.with_header("idempotency-key", "k2")
    expect keyed.post("/repatch?preview=true", strike).status() == 400
    saved = keyed.post("/repatch", strike)
    expect saved.status() == 200 and saved.int_at("removed") == 1
  })
}
