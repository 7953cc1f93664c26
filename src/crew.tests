import server/scenarios { as_user, count_writes_containing }
import ./venue { house, join, with_key, with_server }

with scenarios

test "the crew are signed in, but can't do what house staff do" {
  with_server(() => {
    ann = join("ann", each("visitor", "stagehand"))
    expect ann.put("/circuits/a1", `{"limit_watts":1}`).status() == 403
    expect ann.get("/crew").status() == 403
    expect ann.post("/crew", `{"name":"bo","role":"visitor"}`).status() == 403
    expect ann.post("/crew/ann/token", "").status() == 403
    expect ann.delete("/crew/ann/token").status() == 403
  })
}

test "a token stops working once it's replaced or revoked" {
  with_server(() => {
    first = join("ann", "visitor")
    second = as_user("ann").with_login(house().post("/crew/ann/token", ""))
    expect first.get("/crew").status() == 401 and second.get("/crew").status() == 403

    expect house().delete("/crew/ann/token").status() == 204
    expect second.get("/crew").status() == 401
    expect house().get("/crew").body
      == `{"crew":[{"name":"ann","role":"visitor","has_token":false}]}`

    expect house().post("/crew/bo/token", "").status() == 404
    expect house().delete("/crew/bo/token").status() == 404
  })
}

test "a name is never given out twice, and nobody can be made house staff" {
  with_server(() => {
    _ = join("ann", "visitor")
    _ = house().delete("/crew/ann/token")
    expect house().post("/crew", `{"name":"ann","role":"stagehand"}`).status() == 409
    expect house().post("/crew", `{"name":"bo","role":"house"}`).status() == 400
    expect house().post("/crew", `{"name":"house:hal","role":"visitor"}`).status() == 400
  })
}

test "a token is shown once, and is never written to the disk" {
  with_server(() => {
    retrying = with_key(house(), "k")
    token = retrying.post("/crew", `{"name":"annabel","role":"visitor"}`).text_at("token")
    expect retrying.post("/crew", `{"name":"annabel","role":"visitor"}`).status() == 409
    expect count_writes_containing("annabel") > 0 and count_writes_containing(token) == 0
  })
}
