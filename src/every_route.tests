// Tries every route as every kind of caller. These two tests find the routes by themselves,
// including any that are added.
import json
import server/access_test { Customer }
import server/request_search
import server/scenarios
import ./bodies { BandBody, RecipeBody }
import ./compliance
import ./district { admin, cook, dietitian, with_server }
import ./requests { add_band, change, put_band, put_recipe, replacement_body }
import ./two_bands { apple, plan_of, stock }

with scenarios

// A customer is a school. It has a menu at each stage, so that each route has a request that works.
fn set_up_school(name: Str) -> Customer {
  (dee, ann) = (dietitian("dietitian"), cook(name, name))
  stock(dee)
  menus = "/schools/{name}/menus"
  (sent_back, approved, waiting) =
    ("{menus}/2027-03-08", "{menus}/2027-03-15", "{menus}/2027-03-22")
  for path in [sent_back, approved, waiting] {
    expect ann.put(path, plan_of(["pasta", "rice"])).status() == 201
    expect ann.post("{path}/submit", "").status() == 200
  }

  comment = json.object().put("revision", 2).put("comment", "More rice, {name}").finish()
  for reply in [
    put_recipe(dee, "pear", RecipeBody {
      ..apple,
      portions: Map.of_pairs([("9-12", 2), ("k-5", 1)]),
    }),
    dee.post("{sent_back}/send-back", comment),
    dee.post("{approved}/approve", `{"revision":2}`),
    ann.post("{approved}/substitutions", `{"day":"monday","remove":"pasta","add":"rice"}`),
    ann.post("{approved}/substitutions", `{"day":"monday","remove":"rice","add":"pasta"}`),
  ] {
    expect reply.status() is 200 | 201
  }

  // The access test only sends a day that it has seen work.
  full = "{menus}/2027-03-29"
  expect ann.put(full, plan_of(List.filled(7, "pasta"))).status() == 201
  expect ann.post("{full}/submit", "").status() == 200
  expect dee.post("{full}/approve", `{"revision":2}`).status() == 200
  for day in compliance.Weekday.all {
    swap = json.object().put("day", day.name).put("remove", "pasta").put("add", "rice")
    expect ann.post("{full}/substitutions", swap.put("reason", "No pasta").finish()).status() == 200
  }

  for i, day in compliance.Weekday.all {
    pasta = change(day.name, ["rice"], ["pasta"])
    body = replacement_body([pasta], reason: "No rice", revision: 10 + i)
    expect ann.get("{full}/alternatives?remove=rice&day={day.name}").status() == 200
    for route in ["replacements/preview", "replacements"] {
      expect ann.post("{full}/{route}", body).status() == 200
    }
  }

  // The search can't replay a request that names its revision, so this one doesn't.
  rice = replacement_body([change("tuesday", ["pasta"], ["rice"])])
  expect ann.post("{full}/replacements", rice).status() == 200

  // This leaves two days, so that there's still one to cancel.
  for day in ["wednesday", "thursday", "friday", "saturday", "sunday"] {
    expect ann.post("{full}/cancellations", json.object().put("day", day).finish()).status() == 200
  }

  // Recipes give the other bands portions, so this is the one that can be removed.
  middle = BandBody { first_grade: 6, last_grade: 8, max_calories: 2000, max_sodium_mg: 2000 }
  expect put_band(dee, "6-8", middle).status() is 200 | 201
  expect dee.delete("/bands/6-8").status() == 204
  add_band(dee, "6-8", middle)

  spare = cook("{name} spare", name)
  removal = admin().new_request("DELETE", "/people/{spare.get("/me").text_at("id")}", "")
  Customer {
    people: [ann],
    staff: [dee, admin()],
    staff_only: [
      "/people/*",
      "/submissions",
      "PUT DELETE /bands/*",
      "PUT /recipes/*",
      "/schools/:school/menus/:week/approve",
      "/schools/:school/menus/:week/send-back",
    ],
    leavers: [(spare, removal)],
  }
}

test "each route keeps schools apart" {
  set_time_limit(5m)
  access_test.run(with_server, set_up_school, [
    :shared_reply("GET /bands"),
    :shared_reply("GET /recipes/*"),
  ])
}

test "no sequence of requests breaks a rule, or gets a 500" (seed: request_search.Seed) {
  set_time_limit(5m)
  request_search.run(with_server, seed, set_up_school)
}
