// Crashes, failing disks and restarts, on any route. A change that was acknowledged is never lost,
// and none is ever half saved.
import json { Json }
import server/scenarios { DiskFault, TestClient, as_user, main_host, set_disk_fault, start, wait }
import ./bodies { group, light, placing, spot }
import ./replies { sheet_text, told }
import ./venue {
  Crash, house, join, restart_after, swap_and_strike, with_circuits, with_key, with_three_spots,
  with_token,
}

with scenarios

// A simulation runs with a crash, a power loss, a full disk or a failed sync at each write in turn.
test "whatever fails, a repatch is saved whole or not at all, and is kept once it's acknowledged" {
  with_three_spots(ann => {
    before = sheet_text()
    reply = simulate(() => swap_and_strike(ann))
    survived = sheet_text()

    // A client that got no reply can't tell what happened, so it tries again with the same key.
    expect swap_and_strike(ann).status() == 200
    restart_after(:power_loss)
    after = ann.get("/sheet")
    expect after.int_at("fixtures.size") == 2 and after.text_at("fixtures.0.name") == "b"
    expect survived == after.body or (survived == before and reply.end is not :status(200))
  })
}

test "whatever fails, a placing is saved whole or not at all, and a retry never places again" {
  body = placing([group([2], ["a2"], ["a"], [light("d", 10, 0)])])
  with_three_spots(ann => {
    (before, keyed) = (sheet_text(), with_key(ann, "k"))
    reply = simulate(() => keyed.post("/repatch", body))
    restart_after(:power_loss)
    survived = sheet_text()
    expect told(keyed.post("/repatch", body)) == "+1 ~1 -0: a 2/1-10 a2, d 2/11-20 a2"
    expect survived == sheet_text() or (survived == before and reply.end is not :status(200))
  })
}

data Circuit is Json { name: Text, limit_watts: Int }
data Fixture is Json { name: Text, address: Int, locked: Bool }
data Sheet is Json { circuits: List<Circuit>, fixtures: List<Fixture> }
data Member is Json { name: Text, has_token: Bool }
data Crew is Json { crew: List<Member> }

// What the server has, in a line that's short enough to write out in a test.
fn summary(ann: TestClient) -> Text {
  sheet = json.decode<Sheet>(house().get("/sheet").body)
  crew = json.decode<Crew>(house().get("/crew").body).crew
  parts = sheet.circuits.map(it => "{it.name}={it.limit_watts}")
    + sheet.fixtures.map(it => "{it.name}@{it.address}" + if it.locked { ":locked" } else { "" })
    + crew.map(it => it.name + if it.has_token { "" } else { ":revoked" })
  "{parts.join(" ")} {ann.get("/sheet").status()}"
}

test "whatever fails, each kind of write outlasts a power loss once it's acknowledged" {
  set_time_limit(5m)
  before = "a1=1000 a2=1000 a@1 ann 200"
  (method, path, body, after) = each(
    ("PUT", "/circuits/a3", `{"limit_watts":5}`, "a1=1000 a2=1000 a3=5 a@1 ann 200"),
    ("PUT", "/circuits/a1", `{"limit_watts":500}`, "a1=500 a2=1000 a@1 ann 200"),
    ("DELETE", "/circuits/a2", "", "a1=1000 a@1 ann 200"),
    ("POST", "/fixtures", spot("b", 11)[..], "a1=1000 a2=1000 a@1 b@11 ann 200"),
    ("PATCH", "/fixtures/a", `{"address":5,"locked":true}`, "a1=1000 a2=1000 a@5:locked ann 200"),
    ("POST", "/fixtures/a/rename", `{"to":"b"}`, "a1=1000 a2=1000 b@1 ann 200"),
    ("DELETE", "/fixtures/a", "", "a1=1000 a2=1000 ann 200"),
    ("POST", "/crew", `{"name":"bo","role":"visitor"}`, "a1=1000 a2=1000 a@1 ann bo 200"),
    ("POST", "/crew/ann/token", "", "a1=1000 a2=1000 a@1 ann 401"),
    ("DELETE", "/crew/ann/token", "", "a1=1000 a2=1000 a@1 ann:revoked 401"),
  )

  with_circuits(() => {
    ann = join("ann", "visitor")
    expect ann.post("/fixtures", spot("a", 1)).status() == 201
    expect summary(ann) == before

    reply = simulate(() => house().call(method, path, body))
    restart_after(:power_loss)
    if reply.end is :status(200 | 201 | 204) {
      expect summary(ann) == after
      if reply.contains(`"token"`) {
        expect as_user("new").with_login(reply).get("/sheet").status() == 200
      }
    } else {
      // The write may or may not have been saved. If it wasn't, it has to work now.
      if summary(ann) == before {
        expect house().call(method, path, body).status() is 200 | 201 | 204
      }

      expect summary(ann) == after
    }
  })
}

test "after a restart, only a member's latest token works, and their fixtures are still theirs" {
  crash = each(Crash.all)
  with_circuits(() => {
    first = join("ann", "visitor")
    expect first.post("/fixtures", spot("a", 1)).status() == 201
    second = as_user("ann").with_login(house().post("/crew/ann/token", ""))
    expect house().delete("/crew/ann/token").status() == 204
    restart_after(crash)
    for ended in [first, second] { expect ended.delete("/fixtures/a").status() == 401 }
    expect house().post("/crew", `{"name":"ann","role":"visitor"}`).status() == 409

    third = as_user("ann").with_login(house().post("/crew/ann/token", ""))
    restart_after(crash)
    for ended in [first, second] { expect ended.delete("/fixtures/a").status() == 401 }
    expect third.delete("/fixtures/a").status() == 204
  })
}

test "a token can be revoked while the disk is full" {
  with_circuits(() => {
    ann = join("ann", "visitor")

    // Unlike `set_disk_fault(:full)`, this lets the store use the room that it keeps in reserve.
    main_host().edit_disk(disk => { disk.free_bytes = 0 })
    expect ann.post("/fixtures", spot("a", 1)).status() == 507
    expect house().delete("/crew/ann/token").status() == 204
    restart_after(:power_loss)
    expect summary(ann) == "a1=1000 a2=1000 ann:revoked 401"
  })
}

test "while no write reaches the disk, revoking a token fails, and its holder can only read" {
  (fault, status) = each((DiskFault.full, 507), (DiskFault.error, 503))
  with_circuits(() => {
    ann = join("ann", "visitor")
    set_disk_fault(fault)
    expect house().delete("/crew/ann/token").status() == status
    expect ann.post("/fixtures", spot("a", 1)).status() == status
    expect ann.get("/sheet").status() == 200

    set_disk_fault(:ok)
    wait(1m)
    expect house().delete("/crew/ann/token").status() == 204
    expect summary(ann) == "a1=1000 a2=1000 ann:revoked 401"
  })
}

test "house staff who are dropped from HOUSE_TOKENS are shut out, and their rig stays" {
  with_circuits(() => {
    expect house().post("/fixtures", spot("a", 1)).status() == 201
    start(["HOUSE_TOKENS=ida:[REDACTED]"])
    expect house().get("/sheet").status() == 401
    ida = with_token("ida", "[REDACTED]")
    expect ida.patch("/fixtures/a", `{"address":5}`).text_at("owner") == "house:hal"
  })
}
