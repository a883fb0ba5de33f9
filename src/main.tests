// These tests run the real server on a simulated network, disk and clock.
import codec
import json
import sha256
import tasks
import server/access_test { Customer }
import server/request_search
import server/scenarios { anonymous, as_user, kill, start }
import ./bodies { BandBody, RecipeBody }
import ./compliance
import ./district { add_cook, admin, admin_token, cook, dietitian, with_server }
import ./replies { refusal, served }
import ./requests {
  add_band, alternatives, approve, cancel, change, preview, put_band, put_recipe, replace,
  replacement_body, send_back, substitute, week,
}
import ./three_days { three_days_served, with_three_days }
import ./two_bands {
  apple, main_dish, plan_of, stock, submit_mains, with_approved_mains, young_band,
}
import ./two_days { with_two_days }

test "only the administrator gives out tokens" with scenarios {
  with_server(() => {
    body = `{"name":"Eve","role":"dietitian"}`
    forger = as_user("eve").with_header("authorization", "Bearer [REDACTED]")
    expect anonymous().post("/people", body).status() == 401
    expect forger.post("/people", body).status() == 401
    expect cook("ann", "oak").post("/people", body).status() == 403
    expect dietitian("dee").post("/people", body).status() == 403
    expect admin().post("/people", body).text_at("role") == "dietitian"
  })
}

test "a cook has a school, and a dietitian doesn't" with scenarios {
  with_server(() => {
    for body in [`{"name":"A","role":"cook"}`, `{"name":"A","role":"dietitian","school":"oak"}`] {
      reply = admin().post("/people", body)
      expect reply.status() == 400 and reply.text_at("field") == "school"
    }
  })
}

test "a token works across a restart, and until its owner is removed" with scenarios {
  with_server(() => {
    ann = cook("ann", "oak")
    kill()
    start([])
    me = ann.get("/me")
    expect me.text_at("name") == "ann" and me.text_at("school") == "oak"

    path = "/people/{me.text_at("id")}"
    expect ann.delete(path).status() == 403
    expect admin().delete(path).status() == 204
    expect admin().delete(path).status() == 404
    expect ann.get("/me").status() == 401
  })
}

test "a token is never stored or logged, and its hash doesn't sign anyone in" with scenarios {
  with_server(() => {
    since = scenarios.checkpoint()
    added = add_cook("ann", "oak")
    (token, ann) = (added.text_at("token"), as_user("ann").with_login(added))
    expect ann.get("/me").status() == 200 and ann.get("/people").status() == 403
    expect admin().delete("/people/nobody").status() == 404

    row = scenarios.stored_rows("people")[0].value
    hash = codec.hex(sha256.sha256(token))
    expect row.contains(hash) and not row.contains(token)
    expect as_user("eve").with_header("authorization", "Bearer {hash}").get("/me").status() == 401

    expect since.places_reached("nobody") == [:log]
    for secret in [token, admin_token] { expect since.places_reached(secret) == [] }
  })
}

test "people are listed in pages, without their tokens" with scenarios {
  with_server(() => {
    for name in ["ann", "bo", "cy"] { _ = cook(name, "oak") }
    first = admin().get("/people?limit=2")
    expect first.int_at("items.size") == 2 and not first.contains("token")
    last = admin().get("/people?limit=2&from={first.text_at("next")}")
    expect last.text_at("items.0.name") == "cy" and last.json_at("next") == "null"
  })
}

// `simulate` runs its closure many times. With `only: []`, just the order of the tasks changes.
test "of two swaps at once that only fit one at a time, just one is accepted" with scenarios {
  with_server(() => {
    (_, ann) = with_approved_mains(["pasta", "pasta", "pasta", "pasta"])
    swaps = [(ann, "monday"), (cook("cy", "oak"), "tuesday")]
    statuses = simulate(only: [], () => tasks.map_index(2, i => {
      substitute(swaps[i].0, swaps[i].1, "pasta", "pizza").status()
    }))

    expect statuses.has(200) and statuses.has(422)
    expect ann.get(week).body.count(`"id":"pizza"`) == 1
  })
}

test "of two replacements at once that only fit one at a time, one is accepted, and only once"
    with scenarios {
  with_server(() => {
    (_, ann) = with_three_days()
    replies = simulate(only: [], () => tasks.map_index(2, i => serve_hot_dog(ann, i)))
    winner = if replies[0].status() == 200 { 0 } else { 1 }
    loser = replies[1 - winner]
    expect replies[winner].status() == 200
    expect loser.status() == 422 and loser.json_at("violations.0.actual") == "866.66667"

    kill()
    start([])
    again = serve_hot_dog(ann, winner)
    expect again.status() == 200 and again.body == replies[winner].body
    expect again.int_at("revision") == 4 and ann.get(week).body == again.body
  })
}

fn serve_hot_dog(ann: scenarios.TestClient, i: Int) -> scenarios.Reply {
  keyed = ann.with_header("idempotency-key", "key-{i}")
  replace(keyed, [change(if i == 0 { "monday" } else { "wednesday" }, ["pizza"], ["hot-dog"])])
}

test "a trial that races with a replacement sees all of it or none" with scenarios {
  with_server(() => {
    (dee, ann) = with_three_days()
    (before, both) = (trials(dee), nachos_and_tacos())
    seen = simulate(only: [], () => tasks.map_index(2, i => {
      if i == 0 { return trials(dee) }
      expect replace(ann, both).status() == 200
      trials(ann)
    }))

    for i, body in seen[0] { expect body == before[i] or body == seen[1][i] }
  })
}

fn trials(client: scenarios.TestClient) -> List<Text> {
  [
    preview(client, [change("tuesday", ["burger"], ["tacos"])]).body,
    alternatives(client, "remove=burger").body,
  ]
}

// Monday's change would be too salty without Wednesday's.
fn nachos_and_tacos() -> List<Text> {
  [change("monday", ["pizza"], ["nachos"]), change("wednesday", ["pizza"], ["tacos"])]
}

test "of two cancellations at once that would leave no day, just one is accepted" with scenarios {
  with_server(() => {
    (_, ann) = with_approved_mains(["pasta", "rice"])
    asked = [(ann, "monday"), (cook("cy", "oak"), "tuesday")]
    replies = simulate(only: [], () => tasks.map_index(2, i => cancel(asked[i].0, asked[i].1)))
    loser = if replies[0].status() == 200 { 1 } else { 0 }
    expect replies[1 - loser].status() == 200 and refusal(replies[loser]) == "409 last_day"

    shown = ann.get(week)
    expect shown.int_at("revision") == 4 and shown.text_at("days.0.day") == asked[loser].1
  })
}

test "of a cancellation and a swap at once that only fit one at a time, just one is accepted"
    with scenarios {
  with_server(() => {
    (_, ann) = with_three_days()
    cy = cook("cy", "oak")
    statuses = simulate(only: [], () => tasks.map_index(2, i => {
      if i == 0 { return cancel(ann, "monday").status() }
      substitute(cy, "tuesday", "burger", "nachos").status()
    }))

    outcome = "{statuses} {ann.get(week).json_at("bands.0.average_sodium_mg")}"
    expect outcome is "[200, 422] 750.00000" | "[422, 200] 800.00000"
  })
}

test "an approval that races with a new draft never approves the new one" with scenarios {
  with_server(() => {
    (dee, ann) = (dietitian("dee"), cook("ann", "oak"))
    stock(dee)
    revision = submit_mains(ann, ["pasta"])
    statuses = simulate(only: [], () => tasks.map_index(2, i => {
      if i == 0 { return approve(dee, revision).status() }
      status = ann.put(week, plan_of(["rice"])).status()
      _ = ann.post("{week}/submit", "")
      status
    }))

    shown = ann.get(week)
    outcome = "{statuses} {shown.text_at("status")} {shown.text_at("days.0.dishes.0.id")}"
    expect outcome is "[200, 409] approved pasta" | "[409, 200] submitted rice"
  })
}

test "a swap that races with a send-back is either in the returned plan, or refused"
    with scenarios {
  with_server(() => {
    (dee, ann) = with_approved_mains(["pasta"])
    statuses = simulate(only: [], () => tasks.map_index(2, i => {
      if i == 0 { return send_back(dee, 3, "Replan").status() }
      substitute(ann, "monday", "pasta", "rice").status()
    }))

    shown = ann.get(week)
    outcome = "{statuses} {shown.text_at("status")} {shown.text_at("days.0.dishes.0.id")}"
    expect outcome is "[200, 409] sent_back pasta" | "[409, 200] approved rice"
  })
}

test "an approval that races with a recipe's edit freezes the figures that it checked"
    with scenarios {
  with_server(() => {
    (dee, ann, eve) = (dietitian("dee"), cook("ann", "oak"), dietitian("eve"))
    stock(dee)
    revision = submit_mains(ann, ["pasta"])
    statuses = simulate(only: [], () => tasks.map_index(2, i => {
      if i == 0 { return approve(dee, revision).status() }
      put_recipe(eve, "pasta", main_dish(2000)).status()
    }))

    shown = ann.get(week)
    outcome = "{statuses} {shown.text_at("status")} {shown.json_at("days.0.dishes.0.sodium_mg")}"
    expect outcome is "[200, 200] approved 800.000" | "[422, 200] submitted 2000.000"
  })
}

test "a swap that races with its cook's removal is either recorded, or refused" with scenarios {
  with_server(() => {
    (dee, ann) = with_approved_mains(["pasta"])
    path = "/people/{ann.get("/me").text_at("id")}"
    statuses = simulate(only: [], () => tasks.map_index(2, i => {
      if i == 0 { return admin().delete(path).status() }
      substitute(ann, "monday", "pasta", "rice").status()
    }))

    outcome = "{statuses} {dee.get("{week}/history").int_at("items.size")}"
    expect outcome is "[204, 200] 4" | "[204, 401] 3"
  })
}

test "every kind of write outlasts a power loss, and isn't done again by a retry" with scenarios {
  with_server(() => {
    (dee, ann) = (dietitian("dee"), cook("ann", "oak"))
    stock(dee)
    leaver = "/people/{cook("bo", "elm").get("/me").text_at("id")}"

    // Done again, each would get another status.
    for i, (client, method, path, body, status) in [
      (dee, "DELETE", Text("/bands/k-5"), Text(""), 204),
      (dee, "PUT", "/bands/young", json.encode(young_band), 201),
      (dee, "PUT", "/recipes/soup", json.encode(main_dish(1)), 201),
      (ann, "PUT", week, plan_of(["pasta", "pasta"]), 201),
      (ann, "POST", "{week}/submit", "", 200),
      (dee, "POST", "{week}/approve", `{"revision":2}`, 200),
      (ann, "POST", "{week}/substitutions", `{"day":"monday","remove":"pasta","add":"soup"}`, 200),
      (
        ann,
        "POST",
        "{week}/replacements",
        replacement_body([change("monday", ["soup"], ["rice"])]),
        200,
      ),
      (ann, "POST", "{week}/cancellations", `{"day":"tuesday"}`, 200),
      (dee, "POST", "{week}/send-back", `{"revision":6,"comment":"Replan"}`, 200),
      (admin(), "DELETE", leaver, "", 204),
    ] {
      keyed = client.with_header("idempotency-key", "key-{i}")
      before = everything(dee)
      first = keyed.call(method, path, body)
      saved = everything(dee)
      expect first.status() == status and saved != before

      scenarios.power_loss()
      start([])
      expect everything(dee) == saved
      again = keyed.call(method, path, body)
      expect again.status() == status and again.body == first.body and everything(dee) == saved
    }
  })
}

fn everything(dee: scenarios.TestClient) -> List<Text> {
  paths: List<Text> = ["/bands", "/recipes", week, "{week}/history"]
  paths.map(path => dee.get(path).body) + [admin().get("/people").body]
}

test "a retry doesn't add a person twice, or show their token again" with scenarios {
  with_server(() => {
    keyed = admin().with_header("idempotency-key", "key")
    body = `{"name":"Eve","role":"dietitian"}`
    token = keyed.post("/people", body).text_at("token")
    expect not keyed.post("/people", body).contains(token)
    expect admin().get("/people").int_at("items.size") == 1
  })
}

test "a key can't be used again for another swap" with scenarios {
  with_server(() => {
    (_, ann) = with_two_days()
    keyed = ann.with_header("idempotency-key", "key")
    first = substitute(keyed, "monday", "tacos", "burger")
    expect first.status() == 200 and first.int_at("revision") == 4
    expect refusal(substitute(keyed, "tuesday", "pizza", "burger")) == "409 key_reused"
    expect ann.get(week).body == first.body
  })
}

// This runs with a crash, a power loss, a full disk or a failed sync at each write and sync in
// turn.
test "whatever fails, an acknowledged swap is kept and a retry isn't done twice" with scenarios {
  set_time_limit(5m)
  with_server(() => {
    (_, ann) = with_approved_mains(["pasta", "pasta"])
    replies = simulate(() => tasks.map_index(2, i => swap_in_rice(ann, i)))

    saved = ann.get(week)
    expect ann.get("{week}/history").int_at("items.size") == saved.int_at("revision")
    for i, reply in replies {
      if reply.end is :status(200) { expect saved.text_at("days.{i}.dishes.0.id") == "rice" }
    }

    for i in 0..2 { expect swap_in_rice(ann, i).status() == 200 }
    expect ann.get(week).int_at("revision") == 5
  })
}

fn swap_in_rice(ann: scenarios.TestClient, day: Int) -> scenarios.Reply {
  keyed = ann.with_header("idempotency-key", "key-{day}")
  substitute(keyed, compliance.Weekday.all[day].name, "pasta", "rice")
}

test "whatever fails, a replacement is kept whole or not at all, and is only done once"
    with scenarios {
  set_time_limit(5m)
  with_server(() => {
    (_, ann) = with_three_days()
    keyed = ann.with_header("idempotency-key", "key")
    reply = simulate(() => replace(keyed, nachos_and_tacos()))

    whole = "monday: nachos apple; tuesday: apple burger apple; wednesday: tacos apple"
    saved = ann.get(week)
    outcome = (saved.int_at("revision"), served(saved))
    expect outcome == (4, whole)
      or (outcome == (3, three_days_served) and reply.end is not :status(200))
    expect ann.get("{week}/history").int_at("items.size") == saved.int_at("revision")

    expect served(replace(keyed, nachos_and_tacos())) == whole
    expect ann.get(week).int_at("revision") == 4
  })
}

test "whatever fails, an acknowledged cancellation is kept and a retry isn't done twice"
    with scenarios {
  set_time_limit(5m)
  with_server(() => {
    (_, ann) = with_three_days()
    keyed = ann.with_header("idempotency-key", "key")
    reply = simulate(() => cancel(keyed, "tuesday"))

    left = "monday: pizza apple; wednesday: pizza apple"
    saved = ann.get(week)
    outcome = (saved.int_at("revision"), served(saved))
    expect outcome == (4, left)
      or (outcome == (3, three_days_served) and reply.end is not :status(200))
    expect ann.get("{week}/history").int_at("items.size") == saved.int_at("revision")

    expect served(cancel(keyed, "tuesday")) == left
    kill()
    start([])
    expect cancel(keyed, "tuesday").status() == 200 and ann.get(week).int_at("revision") == 4
  })
}

// A customer is a school. It has a menu at each stage, so that each route has a request
// that works. The next two tests find the routes by themselves, including any that are added.
fn set_up_school(name: Str) -> Customer {
  (dee, ann) = (dietitian("dietitian"), cook(name, name))
  stock(dee)
  menus = "/schools/{name}/menus"
  (sent_back, approved, waiting) =
    ("{menus}/2027-03-08", "{menus}/2027-03-15", "{menus}/2027-03-22")
  for path in [sent_back, approved, waiting] {
    expect ann.put(path, plan_of(["pasta", "rice"])).status() == 201
    expect ann.post("{path}/submit", "").status() == 200
  }

  comment = json.object().put("revision", 2).put("comment", "More rice, {name}").finish()
  for reply in [
    put_recipe(dee, "pear", RecipeBody {
      ..apple,
      portions: Map.of_pairs([("9-12", 2), ("k-5", 1)]),
    }),
    dee.post("{sent_back}/send-back", comment),
    dee.post("{approved}/approve", `{"revision":2}`),
    ann.post("{approved}/substitutions", `{"day":"monday","remove":"pasta","add":"rice"}`),
    ann.post("{approved}/substitutions", `{"day":"monday","remove":"rice","add":"pasta"}`),
  ] {
    expect reply.status() is 200 | 201
  }

  // The access test only sends a day that it has seen work.
  full = "{menus}/2027-03-29"
  expect ann.put(full, plan_of(List.filled(7, "pasta"))).status() == 201
  expect ann.post("{full}/submit", "").status() == 200
  expect dee.post("{full}/approve", `{"revision":2}`).status() == 200
  for day in compliance.Weekday.all {
    swap = json.object().put("day", day.name).put("remove", "pasta").put("add", "rice")
    expect ann.post("{full}/substitutions", swap.put("reason", "No pasta").finish()).status() == 200
  }

  for i, day in compliance.Weekday.all {
    pasta = change(day.name, ["rice"], ["pasta"])
    body = replacement_body([pasta], reason: "No rice", revision: 10 + i)
    expect ann.get("{full}/alternatives?remove=rice&day={day.name}").status() == 200
    for route in ["replacements/preview", "replacements"] {
      expect ann.post("{full}/{route}", body).status() == 200
    }
  }

  // The search can't replay a request that names its revision, so this one doesn't.
  rice = replacement_body([change("tuesday", ["pasta"], ["rice"])])
  expect ann.post("{full}/replacements", rice).status() == 200

  // This leaves two days, so that there's still one to cancel.
  for day in ["wednesday", "thursday", "friday", "saturday", "sunday"] {
    expect ann.post("{full}/cancellations", json.object().put("day", day).finish()).status() == 200
  }

  // Recipes give the other bands portions, so this is the one that can be removed.
  middle = BandBody { first_grade: 6, last_grade: 8, max_calories: 2000, max_sodium_mg: 2000 }
  expect put_band(dee, "6-8", middle).status() is 200 | 201
  expect dee.delete("/bands/6-8").status() == 204
  add_band(dee, "6-8", middle)

  spare = cook("{name} spare", name)
  removal = admin().new_request("DELETE", "/people/{spare.get("/me").text_at("id")}", "")
  Customer {
    people: [ann],
    staff: [dee, admin()],
    staff_only: [
      "/people/*",
      "/submissions",
      "PUT DELETE /bands/*",
      "PUT /recipes/*",
      "/schools/:school/menus/:week/approve",
      "/schools/:school/menus/:week/send-back",
    ],
    leavers: [(spare, removal)],
  }
}

test "each route keeps schools apart" with scenarios {
  set_time_limit(5m)
  access_test.run(with_server, set_up_school, [
    :shared_reply("GET /bands"),
    :shared_reply("GET /recipes/*"),
  ])
}

test "no sequence of requests breaks a rule, or gets a 500" (seed: request_search.Seed)
    with scenarios {
  set_time_limit(5m)
  request_search.run(with_server, seed, set_up_school)
}
