// A write that has a query or a condition is refused, and changes nothing.
import server/scenarios { Reply, anonymous, served_routes, stored_rows, write_bytes }
import ./each_write { Extra, Write, strike, writes }
import ./replies { sheet_text }
import ./venue { house, house_token, join, with_full_circuit, with_key }

with scenarios

test "a write with a query is refused, but a bare ? isn't a query" {
  with_full_circuit((ann, _) => {
    before = sheet_text()
    for path in ["/repatch?preview=true", "/repatch?preview", "/repatch/preview?x=1"] {
      expect ann.post(path, strike).status() == 400
    }

    expect ann.delete("/fixtures/spot?dry_run=1").status() == 400
    expect house().delete("/crew/ann/token?x=1").status() == 400
    expect ann.get("/sheet").body == before

    saved = ann.post("/repatch?", strike)
    expect saved.status() == 200 and saved.int_at("removed") == 1
  })
}

test "a write with a condition is refused" {
  with_full_circuit((ann, _) => {
    before = sheet_text()
    if_same = ann.with_header("If-Match", `"nope"`)
    if_old = ann.with_header("If-Unmodified-Since", "Sat, 01 Jan 2000 00:00:00 GMT")
    if_new = house().with_header("If-None-Match", "*")
    expect if_same.patch("/fixtures/spot", `{"address":100}`).status() == 400
    expect if_old.delete("/fixtures/spot").status() == 400
    expect if_new.put("/circuits/a", `{"limit_watts":9000}`).status() == 400
    expect sheet_text() == before
  })
}

test "a write with both a query and a condition is told about the query" {
  with_full_circuit((ann, _) => {
    refused = ann.with_header("If-Match", "*").delete("/fixtures/spot?x=1")
    expect refused.status() == 400 and refused.text_at("message") == "a write can't have a query"
    expect ann.get("/fixtures/spot").status() == 200
  })
}

test "a query is refused after the caller's token and role, and before the fixture is looked at" {
  with_full_circuit((ann, _) => {
    expect anonymous().delete("/fixtures/spot?x=1").status() == 401
    expect join("sam", "stagehand").delete("/fixtures/spot?x=1").status() == 403
    expect ann.delete("/fixtures/rig?x=1").status() == 400
    expect ann.delete("/fixtures/ghost?x=1").status() == 400
    expect ann.delete("/circuits/a?x=1").status() == 403
  })
}

test "a read ignores a query and a condition" {
  with_full_circuit((_, _) => {
    sam = join("sam", "stagehand")
    for reply in [sam.get("/sheet?x=1"), sam.with_header("If-None-Match", `"old"`).get("/sheet")] {
      expect reply.status() == 200 and reply.body == sheet_text()
    }

    expect sam.get("/fixtures/spot?x=1").status() == 200
    expect house().get("/crew?x=1").status() == 200
    expect anonymous().get("/healthz?x=1").status() == 200
  })
}

test "every route that writes refuses any query or condition, and saves nothing, not even a key" {
  set_time_limit(120s)
  queries = ["x=1", "x", "x=", "=", "&", "?", "%20", "a=1&a=2"].map(text => Extra.query(text))

  // The space arrives as an empty value. The test client would leave out a header of "".
  values = ["*", " ", `"a", W/"b"`, "Fri, 01 Jan 2100 00:00:00 GMT"]
  conditions = ["If-Match", "if-none-match", "IF-UNMODIFIED-SINCE"].flat_map(name => {
    values.map(value => Extra.header(name, value))
  })

  extra = each(queries + conditions)
  with_full_circuit((ann, _) => {
    // A route that's added later has to be listed too.
    for (method, pattern) in served_routes() {
      expect method == "GET" or writes().any(write => write.route == "{method} {pattern}")
    }

    sam = join("sam", "stagehand")
    for at, write in writes() {
      (allowed, barred) = if write.is_for_house { (house(), ann) } else { (ann, sam) }
      keyed = with_key(allowed, "k{at}")
      before = stored_rows()
      expect write.send(anonymous(), extra).status() == 401
      expect write.send(barred, extra).status() == 403
      expect_refused(write.send(keyed, extra), extra)
      expect_refused(write.send(house(), extra), extra)
      expect_refused(Write { ..write, name: "NOT-A-NAME", body: "[" }.send(keyed, extra), extra)
      expect stored_rows() == before

      // Nothing else was wrong with it. Once it's saved, it isn't taken for a retry either.
      expect write.send(keyed).status() is 200 | 201 | 204
      expect_refused(write.send(keyed, extra), extra)
    }
  })
}

fn expect_refused(reply: Reply, extra: Extra) {
  expect reply.status() == 400
  message = reply.text_at("message")
  expect message.contains("query") == (extra is :query(_))
  expect message.contains("header") == (extra is :header(_, _))
}

// The test client can't send these.
test "a condition is refused even if it's empty, isn't UTF-8, or is sent twice" {
  name = each("If-Match", "If-None-Match", "If-Unmodified-Since")
  value: List<u8> = each([], [0xff], concat(["a\r\n", name, ":b"]))
  with_full_circuit((_, _) => {
    head = "DELETE /fixtures/spot HTTP/1.1\r\nhost: 127.0.0.1\r\n"
      + "authorization: Bearer {house_token}\r\n{name}:"
    reply = write_bytes("raw", concat([head, value, "\r\n\r\n"]), 1s).bytes()
    expect reply.starts_with("HTTP/1.1 400") and reply.contains("a write can't have an If-Match")
    expect house().get("/fixtures/spot").status() == 200
  })
}
