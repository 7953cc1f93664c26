// Retries, on any route. Only a success is kept, and it's never saved again while its key lasts.
import json
import tasks
import server/scenarios { as_user, stored_rows, wait }
import ./bodies { group, light, placing, repatch_of, spot, three_lights }
import ./each_write { strike, writes }
import ./replies { places, told }
import ./venue {
  house, join, rename, restart_after, with_circuits, with_full_circuit, with_key, with_spare_power,
}

with scenarios

test "a refusal's retry is judged afresh, and once it succeeds, that reply is kept" {
  with_full_circuit((ann, _) => {
    keyed = with_key(ann, "k1")
    expect told(rename(keyed, "spot", "wash")) == "409: name_taken wash"

    expect rename(ann, "wash", "w2").status() == 200
    saved = rename(keyed, "spot", "wash")
    expect (saved.status(), saved.text_at("name"), saved.int_at("address")) == (200, "wash", 31)

    expect rename(ann, "w2", "spot").status() == 200
    again = rename(keyed, "spot", "wash")
    expect again.status() == 200 and again.body == saved.body
    expect places() == "rig 1/11-20 a, wash 1/31-40 a, spot 1/41-50 a"
  })
}

test "no kind of refusal uses up its key" {
  (name, to, status) =
    each(("spot", "BAD", 400), ("rig", "x", 403), ("ghost", "x", 404), ("spot", "wash", 409))
  with_full_circuit((ann, _) => {
    keyed = with_key(ann, "k")
    expect rename(keyed, name, to).status() == status
    expect keyed.delete("/fixtures/wash").status() == 204
  })
}

test "a refused query leaves its key free" {
  with_full_circuit((ann, _) => {
    keyed = with_key(ann, "k2")
    expect keyed.post("/repatch?preview=true", strike).status() == 400
    saved = keyed.post("/repatch", strike)
    expect saved.status() == 200 and saved.int_at("removed") == 1
  })
}

// The later writes undo the earlier ones, so most of these would change a row if they ran again.
test "no route saves a retry again, whether it's sent at once, or after a power loss and hours" {
  with_full_circuit((_, _) => {
    for at, write in writes() {
      keyed = with_key(house(), "k{at}")
      replies = tasks.map_index(3, _ => write.send(keyed)).sorted_by(reply => reply.status())
      first = replies[0]
      expect first.status() is 200 | 201 | 204
      for reply in replies[1..] {
        if first.contains(`"token"`) {
          expect reply.text_at("error") == "already_done"
        } else {
          expect reply.status() == first.status() and reply.body == first.body
        }
      }
    }

    restart_after(:power_loss)
    wait(23h)
    before = stored_rows()
    for at, write in writes() {
      _ = write.send(with_key(house(), "k{at}"))
      expect stored_rows() == before
    }
  })
}

test "a key that has been used can't be used for a different request" {
  with_full_circuit((ann, _) => {
    keyed = with_key(ann, "k")
    expect keyed.patch("/fixtures/spot", `{"address":100}`).status() == 200
    reuses = [keyed.patch("/fixtures/spot", `{"address":200}`), keyed.delete("/fixtures/wash")]
    for reply in reuses {
      expect reply.status() == 409 and reply.text_at("error") == "key_reused"
    }

    expect places() == "rig 1/11-20 a, wash 1/41-50 a, spot 1/100-109 a"
  })
}

test "a key belongs to a person, so a retry with their new token gets the first reply" {
  move = `{"address":100}`
  with_full_circuit((ann, _) => {
    old_token = with_key(ann, "k")
    first = old_token.patch("/fixtures/spot", move)
    expect first.status() == 200
    expect house().patch("/fixtures/spot", `{"address":200}`).status() == 200
    replaced = as_user("ann").with_login(house().post("/crew/ann/token", ""))
    new_token = with_key(replaced, "k")

    expect old_token.patch("/fixtures/spot", move).status() == 401
    again = new_token.patch("/fixtures/spot", move)
    expect again.status() == 200 and again.body == first.body and again.int_at("address") == 100
    expect house().get("/fixtures/spot").int_at("address") == 200
  })
}

test "a retry gets the first reply, and doesn't rename the fixture that has the old name now" {
  with_full_circuit((ann, _) => {
    keyed = with_key(ann, "k")
    first = rename(keyed, "spot", "ann-spot")
    expect first.status() == 200 and rename(ann, "wash", "spot").status() == 200
    again = rename(keyed, "spot", "ann-spot")
    expect again.status() == 200 and again.body == first.body
    expect places() == "rig 1/11-20 a, ann-spot 1/31-40 a, spot 1/41-50 a"
  })
}

test "a placing's retry gets the first reply, and places nothing more" {
  body = three_lights()
  with_spare_power(ann => {
    keyed = with_key(ann, "k")
    first = keyed.post("/repatch", body)
    expect told(first) == "+3 ~0 -0: p 1/41-52 c, q 1/1-10 a, r 1/21-30 b"
    again = keyed.post("/repatch", body)
    expect again.status() == 200 and again.body == first.body
    expect places() == "q 1/1-10 a, rig 1/11-20 a, r 1/21-30 b, spot 1/31-40 b, p 1/41-52 c"
  })
}

fn thirteen_lights(last_name: Str) -> Text {
  lights = List.filled_by(12, at => light("{at}", 1, 0)) + [light(last_name, 1, 0)]
  placing([group([1], ["a1"], add: lights)])
}

test "a retry gets a reply of up to 1,024 bytes again, and never places again" {
  (size, status) = each((1024, 200), (1025, 409))
  with_circuits(() => {
    ann = with_key(join("ann", "visitor"), "k")

    // The reply names each light once, so a longer name makes up the bytes that it's short of.
    missing = size - ann.post("/repatch/preview", thirteen_lights("z")).body.size
    body = thirteen_lights("z" + "z".repeat(missing))
    first = ann.post("/repatch", body)
    expect first.status() == 200 and first.body.size == size

    // With the lights gone, a retry that ran would bring them back.
    names = json.parse(first.body).at("placed").items().map(it => it.at("name").text())
    expect house().post("/repatch", repatch_of(remove: names)).status() == 200
    restart_after(:kill)
    again = ann.post("/repatch", body)
    expect again.status() == status and ann.get("/sheet").int_at("fixtures.size") == 0
    expect if status == 200 {
      again.body == first.body
    } else {
      again.text_at("error") == "already_done"
    }
  })
}

test "a visitor who shares a name with house staff doesn't share their idempotency keys" {
  with_circuits(() => {
    (staff, visitor) = (house(), join("hal", "visitor"))
    for (client, status) in [(staff, 201), (visitor, 409)] {
      expect with_key(client, "k").post("/fixtures", spot("a", 1)).status() == status
    }
  })
}

test "an idempotency key lasts a day" {
  (later, status) = each((23h, 201), (25h, 409))
  with_circuits(() => {
    ann = with_key(join("ann", "visitor"), "k")
    expect ann.post("/fixtures", spot("a", 1)).status() == 201
    wait(later)
    expect ann.post("/fixtures", spot("a", 1)).status() == status
  })
}

// README.md's advice on memory only allows for one day's keys.
test "a key takes no room once its day is over" {
  with_full_circuit((ann, _) => {
    expect rename(with_key(ann, "k"), "spot", "key").status() == 200
    expect stored_rows("kit_keys_used").size == 1
    wait(24h + 10m)
    expect stored_rows("kit_keys_used").is_empty()
  })
}
