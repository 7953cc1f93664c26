// One visitor stores all that they can on a built server that has little memory. Everyone else
// still has to be able to save, since nothing that house staff can do would free it.
import json
import tasks
import web
import ./built {
  Group, Repatch, check_status, client, fixture, house_token, join, kill, long_name, send, start,
  stop,
}

// This changes nothing, but its reply is kept in case it's sent again.
fn touch(api: web.Client, key: Str?) -> web.Response {
  send(api, "PATCH", "/fixtures/{long_name(0)}", "\{}", key)
}

// This moves the first lights to where they are already, and its reply lists each of them.
fn place(api: web.Client, count: Int, key: Str) -> web.Response {
  move = List.filled_by(count, number => long_name(number))
  group = Group { universes: [0], circuits: [long_name(0)], move }
  send(api, "POST", "/repatch", json.encode(Repatch { place: [group] }), key)
}

// Sends writes with new keys until they're refused, and returns how many were accepted.
fn use_up_keys(api: web.Client) -> Int {
  counts = tasks.map_index(16, task => {
    for count in 0..10_000 {
      if touch(api, "{task}-{count}").status != 200 { return count }
    }

    panic("the keys never ran out")
  })

  counts.sum()
}

// Leaves room for two more fixtures.
fn fill_sheet(api: web.Client, from: Int) {
  for first in from..9_998 by 100 {
    add = List.filled_by(min(100, 9_998 - first), at => fixture(first + at, "💡".repeat(100)))
    check_status(
      "a repatch with no key",
      send(api, "POST", "/repatch", json.encode(Repatch { add })),
      200,
    )
  }
}

fn add_one(api: web.Client, number: Int, key: Str? = none) -> web.Response {
  send(api, "POST", "/fixtures", json.encode(fixture(number, "PAR")), key)
}

fn flood_with_changes() {
  var server = start("changes", 128)
  house = client(house_token)
  check_status(
    "a circuit",
    send(house, "PUT", "/circuits/{long_name(0)}", `{"limit_watts":0}`),
    201,
  )
  (ann, bo) = (join(house, long_name(0)), join(house, "bo"))

  // JSON takes six bytes for each of these characters, so this fixture makes the longest reply.
  longest = json.encode(fixture(0, "\u{1}".repeat(100)))
  check_status("Ann's first fixture", send(ann, "POST", "/fixtures", longest), 201)
  accepted = use_up_keys(ann)
  check_status("Bo's fixture", add_one(bo, 9_998), 201)

  // Ann had enough keys for a full sheet, and can still repeat a write or make one with no key.
  if accepted != 20_000 { panic("{accepted} keys were accepted") }
  check_status("a new key", touch(ann, "new"), 429)
  check_status(
    "a preview, which needs no key",
    send(ann, "POST", "/repatch/preview", "\{}", "new"),
    200,
  )
  check_status("a repeat", touch(ann, "0-0"), 200)

  fill_sheet(ann, 1)
  kill(server)
  server = start("changes", 128)
  check_status("Bo's fixture after a restart", add_one(bo, 9_999, "k"), 201)
  stop(server)
}

// Places 48 lights under each new key, but one fewer from then on whenever the reply isn't kept.
// Returns how many keys were accepted.
fn keep_longest_replies(api: web.Client, task: Int) -> Int {
  var lights = 48
  for count in 0..10_000 {
    if place(api, lights, "{task}-{count}").status != 200 { return count }
    if place(api, lights, "{task}-{count}").status != 200 { lights -= 1 }
  }

  panic("the keys never ran out")
}

// A tour's 48 lights make a reply of 10 KB, so 20,000 of those would take 200 MB.
fn flood_with_placings() {
  server = start("placings", 128)
  house = client(house_token)
  check_status(
    "a circuit",
    send(house, "PUT", "/circuits/{long_name(0)}", `{"limit_watts":0}`),
    201,
  )
  (ann, bo) = (join(house, "ann"), join(house, "bo"))
  for number in 0..48 {
    check_status("one of Ann's lights", add_one(ann, number), 201)
  }

  accepted = tasks.map_index(16, task => keep_longest_replies(ann, task)).sum()
  fill_sheet(ann, 48)
  check_status("Bo's fixture after the placings", add_one(bo, 9_998, "k"), 201)
  if accepted != 20_000 { panic("{accepted} keys were accepted") }
  stop(server)
}

fn main() {
  flood_with_changes()
  flood_with_placings()
}
