import server/scenarios { TestClient, anonymous, main_host }
import ./bodies { group, light, placing, three_lights }
import ./replies { places, sheet_text, told }
import ./venue { house, join, with_key, with_spare_power }

with scenarios

// Previews the repatch, which has to change nothing, and then sends it. Both get the same reply.
fn expect_faithful_preview(client: TestClient, body: Str, status: Int) {
  before = sheet_text()
  previewed = client.post("/repatch/preview", body)
  expect sheet_text() == before
  saved = client.post("/repatch", body)
  expect previewed.status() == status and saved.status() == status and previewed.body == saved.body
}

test "a preview shows the places, and the real request may use the same key" {
  with_spare_power(ann => {
    keyed = with_key(ann, "k")
    expect_faithful_preview(keyed, three_lights(), 200)
    expect places() == "q 1/1-10 a, rig 1/11-20 a, r 1/21-30 b, spot 1/31-40 b, p 1/41-52 c"

    // Now that the key is in use, a preview still isn't taken for a retry or a reuse.
    expect told(keyed.post("/repatch/preview", three_lights()))
      == "409: name_taken p, name_taken q, name_taken r"
    expect keyed.post("/repatch/preview", `{}`).status() == 200
    expect with_key(ann, "k".repeat(5000)).post("/repatch/preview", `{}`).status() == 200
  })
}

test "a preview gets the same reply as any repatch" {
  short = [light("p", 473, 900), light("q", 472, 200), light("r", 11, 1001)]
  (body, status): (Text, Int) = each(
    (`{"change":[{"name":"spot","address":100}]}`, 200),
    (`{"change":[{"name":"spot","address":15}]}`, 409),
    (`{"remove":["spot","spot"]}`, 409),
    (`{"remove":["rig"]}`, 403),
    (placing([group([1], ["zz", "a"], add: short)]), 409),
    (placing([group([], ["c"])]), 400),
    (`{"remove":`, 400),
    (`{}` + " ".repeat((8 << 20) - 2), 200),
    (`{}` + " ".repeat((8 << 20) - 1), 413),
  )

  with_spare_power(ann => { expect_faithful_preview(ann, body, status) })
}

test "a preview refuses the same people" {
  body = placing([group([2], ["c"], move: ["rig", "spot"])])
  with_spare_power(_ => {
    expect_faithful_preview(join("bo", "visitor"), body, 403)
    expect_faithful_preview(join("sam", "stagehand"), body, 403)
    expect_faithful_preview(anonymous(), body, 401)
    expect_faithful_preview(house(), body, 200)
  })
}

test "a preview is refused by the quota on fixtures" {
  (count, status) = each((9_998, 200), (9_999, 409))
  add = List.filled_by(count, at => light("{at}", 1, 0))
  with_spare_power(ann => {
    body = placing([group(List.filled_by(20, at => at), ["c"], add: add)])
    expect_faithful_preview(ann, body, status)
  })
}

test "a preview writes nothing, so it works while the disk is full" {
  with_spare_power(ann => {
    main_host().edit_disk(disk => { disk.free_bytes = 0 })
    expect ann.post("/repatch", three_lights()).status() == 507
    expect ann.post("/repatch/preview", three_lights()).status() == 200
  })
}
