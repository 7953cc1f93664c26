// Each of these runs a scene with a secret and without it, has the outsiders call every route, and
// fails if they're sent anything different.
import server/scenarios { anonymous }
import server/two_worlds
import ./bodies { spot }
import ./venue { house, join, with_circuits }

with scenarios

test "someone with no token, or a revoked one, can't tell what's on the sheet" {
  set_time_limit(120s)
  two_worlds.run(with_circuits, worlds => {
    (ann, leaver) = (join("ann", "visitor"), join("lee", "visitor"))
    expect leaver.post("/fixtures", spot("left", 1)).status() == 201
    expect house().delete("/crew/lee/token").status() == 204
    _ = worlds.secretly(
      owner: ann,
      outsiders: [anonymous(), leaver],
      () => ann.post("/fixtures", spot("side", 21)),
    )
  })
}

test "visitors and stagehands can't tell who else is on the crew" {
  set_time_limit(120s)
  two_worlds.run(with_circuits, worlds => {
    (ann, sam) = (join("ann", "visitor"), join("sam", "stagehand"))
    expect ann.post("/fixtures", spot("side", 21)).status() == 201
    _ = worlds.secretly(
      owner: house(),
      outsiders: [ann, sam, anonymous()],
      () => house().post("/crew", `{"name":"bo","role":"visitor"}`),
    )
  })
}
