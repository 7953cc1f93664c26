// Only a success is kept for a retry, and it's never saved again while its key lasts.
import tasks
import server/scenarios { as_user, stored_rows, wait }
import ./each_write { writes }
import ./replies { places, told }
import ./venue { house, rename, restart_after, with_full_circuit, with_key }

with scenarios

test "a refusal's retry is judged afresh, and once it succeeds, that reply is kept" {
  with_full_circuit((ann, _) => {
    keyed = with_key(ann, "k1")
    expect told(rename(keyed, "spot", "wash")) == "409: name_taken wash"

    expect rename(ann, "wash", "w2").status() == 200
    saved = rename(keyed, "spot", "wash")
    expect (saved.status(), saved.text_at("name"), saved.int_at("address")) == (200, "wash", 31)

    expect rename(ann, "w2", "spot").status() == 200
    again = rename(keyed, "spot", "wash")
    expect again.status() == 200 and again.body == saved.body
    expect places() == "rig 1/11-20 a, wash 1/31-40 a, spot 1/41-50 a"
  })
}

test "no kind of refusal uses up its key" {
  (name, to, status) =
    each(("spot", "BAD", 400), ("rig", "x", 403), ("ghost", "x", 404), ("spot", "wash", 409))
  with_full_circuit((ann, _) => {
    keyed = with_key(ann, "k")
    expect rename(keyed, name, to).status() == status
    expect keyed.delete("/fixtures/wash").status() == 204
  })
}

// The later writes undo the earlier ones, so most of these would change a row if they ran again.
test "no route saves a retry again, whether it's sent at once, or after a power loss and hours" {
  with_full_circuit((_, _) => {
    for at, write in writes() {
      keyed = with_key(house(), "k{at}")
      replies = tasks.map_index(3, _ => write.send(keyed)).sorted_by(reply => reply.status())
      first = replies[0]
      expect first.status() is 200 | 201 | 204
      for reply in replies[1..] {
        if first.contains(`"token"`) {
          expect reply.text_at("error") == "already_done"
        } else {
          expect reply.status() == first.status() and reply.body == first.body
        }
      }
    }

    restart_after(:power_loss)
    wait(23h)
    before = stored_rows()
    for at, write in writes() {
      _ = write.send(with_key(house(), "k{at}"))
      expect stored_rows() == before
    }
  })
}

// README.md's advice on memory only allows for one day's keys.
test "a key takes no room once its day is over" {
  with_full_circuit((ann, _) => {
    expect rename(with_key(ann, "k"), "spot", "key").status() == 200
    expect stored_rows("kit_keys_used").size == 1
    wait(24h + 10m)
    expect stored_rows("kit_keys_used").is_empty()
  })
}

test "a key that has been used can't be used for a different request" {
  with_full_circuit((ann, _) => {
    keyed = with_key(ann, "k")
    expect keyed.patch("/fixtures/spot", `{"address":100}`).status() == 200
    reuses = [keyed.patch("/fixtures/spot", `{"address":200}`), keyed.delete("/fixtures/wash")]
    for reply in reuses {
      expect reply.status() == 409 and reply.text_at("error") == "key_reused"
    }

    expect places() == "rig 1/11-20 a, wash 1/41-50 a, spot 1/100-109 a"
  })
}

test "a key belongs to a person, so a retry with their new token gets the first reply" {
  move = `{"address":100}`
  with_full_circuit((ann, _) => {
    old_token = with_key(ann, "k")
    first = old_token.patch("/fixtures/spot", move)
    expect first.status() == 200
    expect house().patch("/fixtures/spot", `{"address":200}`).status() == 200
    replaced = as_user("ann").with_login(house().post("/crew/ann/token", ""))
    new_token = with_key(replaced, "k")

    expect old_token.patch("/fixtures/spot", move).status() == 401
    again = new_token.patch("/fixtures/spot", move)
    expect again.status() == 200 and again.body == first.body and again.int_at("address") == 100
    expect house().get("/fixtures/spot").int_at("address") == 200
  })
}
