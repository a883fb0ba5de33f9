// A cook takes a day off an approved week.
import server/scenarios
import ./bodies { RecipeBody }
import ./district { admin, cook, with_server }
import ./replies { figures, ids, refusal, served, verdict }
import ./requests {
  add_recipe, alternatives, approve, cancel, change, edit_recipe, next_week, preview, put_recipe,
  replace, send_back, stored, substitute, week,
}
import ./three_days { entree, three_day_plan, three_days_served, with_three_days }
import ./two_bands { plan_of }
import ./two_days { plain_dish, with_two_days }

with scenarios

const without_tuesday = "monday: pizza apple; wednesday: pizza apple"

test "a day is taken off in one revision, and the week stays approved" {
  with_server(() => {
    (_, ann) = with_three_days()
    left = cancel(ann, "tuesday", reason: "snow", revision: 3)
    expect left.status() == 200 and left.text_at("status") == "approved"
    expect served(left) == without_tuesday and figures(left) == "4: 500 700"
    expect left.int_at("bands.0.days.size") == 2 and ann.get(week).body == left.body

    events = ann.get("{week}/history")
    expect events.int_at("items.size") == 4
    expect events.text_at("items.3.by.id") == ann.get("/me").text_at("id")
    expect events.json_at("items.3")
      .ends_with(`"action":"cancelled","cancellation":{"day":"tuesday","reason":"snow"}}`)
  })
}

test "days are taken off one after another, but not the last" {
  with_server(() => {
    (_, ann) = with_three_days()
    expect figures(cancel(ann, "monday")) == "4: 550 750"
    expect ann.get("{week}/history").json_at("items.3.cancellation") == `{"day":"monday"}`
    left = cancel(ann, "wednesday")
    expect served(left) == "tuesday: apple burger apple" and figures(left) == "5: 600 800"

    before = stored(ann)
    expect refusal(cancel(ann, "tuesday")) == "409 last_day"
    expect refusal(cancel(ann, "monday")) == "409 not_on_menu"
    expect stored(ann) == before
  })
}

test "a cancellation is refused if the days that are left are too salty" {
  with_server(() => {
    (_, ann) = with_three_days()
    expect substitute(ann, "tuesday", "burger", "nachos").status() == 200
    (before, refused) = (stored(ann), cancel(ann, "monday"))
    expect refusal(refused) == "422 breaks_rules" and stored(ann) == before
    expect refused.json_at("violations")
      == `[{"band":"k-5","rule":"max_sodium_mg","limit":800.00000,"actual":850.00000,"by":50.00000}]`

    expect substitute(ann, "wednesday", "pizza", "tacos").status() == 200
    expect figures(cancel(ann, "monday")) == "6: 550 750"
  })
}

test "the days that are left have to stay within both limits on calories" {
  with_server(() => {
    (dee, ann) = with_three_days()
    expect put_recipe(dee, "broth", RecipeBody { ..entree(700), calories: 300 }).status() == 201

    // The days have 300, 900 and 400 calories.
    uneven = replace(ann, [
      change("monday", ["pizza", "apple"], ["broth"]),
      change("tuesday", [], List.filled(3, "apple")),
      change("wednesday", ["apple"], []),
    ])
    expect uneven.status() == 200
    expect cancel(ann, "tuesday").json_at("violations")
      == `[{"band":"k-5","rule":"min_calories","limit":400.00000,"actual":350.00000,"by":50.00000}]`
    expect figures(cancel(ann, "monday")) == "5: 650 750"
    expect cancel(ann, "wednesday").json_at("violations")
      == `[{"band":"k-5","rule":"max_calories","limit":700.00000,"actual":900.00000,"by":200.00000}]`
  })
}

test "a malformed cancellation gets 400, whoever sends it" {
  with_server(() => {
    (dee, ann) = with_three_days()
    before = stored(ann)
    for body in [
      `{}`,
      `{"day":"someday"}`,
      `{"day":null}`,
      `{"day":"tuesday","reason":" "}`,
      `{"day":"tuesday","revision":"3"}`,
      `{"day":"tuesday","remove":"burger"}`,
    ] {
      for client in [ann, dee] {
        expect client.post("{week}/cancellations", body).status() == 400
      }
    }

    expect stored(ann) == before
  })
}

test "a cancellation needs the school's cook, a menu, its latest revision and an approval, in turn" {
  with_server(() => {
    (dee, ann) = with_three_days()
    before = stored(ann)
    (path, stale) = ("{next_week}/cancellations", `{"day":"friday","revision":2}`)
    for other in [dee, cook("bo", "elm"), admin()] {
      expect refusal(cancel(other, "tuesday")) == "403 own_cooks_only"
      expect other.post(path, stale).status() == 403
    }

    for body in [stale, `{"day":"tuesday"}`] { expect ann.post(path, body).status() == 404 }
    expect ann.put(next_week, plan_of(["pizza", "burger"])).status() == 201
    expect refusal(ann.post(path, stale)) == "409 stale_revision"
    for body in [`{"day":"tuesday"}`, `{"day":"friday"}`] {
      expect refusal(ann.post(path, body)) == "409 wrong_status"
    }

    for revision in [2, 4] {
      expect refusal(cancel(ann, "friday", revision: revision)) == "409 stale_revision"
    }

    expect refusal(cancel(ann, "friday")) == "409 not_on_menu"
    expect stored(ann) == before
  })
}

test "a cancelled day is like any other that isn't served" {
  with_server(() => {
    (_, ann) = with_three_days()
    expect cancel(ann, "monday").status() == 200
    expect refusal(substitute(ann, "monday", "pizza", "tacos")) == "409 not_on_menu"
    added = change("monday", [], ["apple"])
    expect refusal(replace(ann, [added])) == "409 not_on_menu monday"
    expect refusal(preview(ann, [added])) == "409 not_on_menu monday"
    expect refusal(alternatives(ann, "remove=pizza&day=monday")) == "409 not_on_menu"
    expect ids(alternatives(ann, "remove=pizza"), "items") == ["burger", "tacos"]
    expect figures(substitute(ann, "wednesday", "pizza", "tacos")) == "5: 550 650"
  })
}

test "the other days keep their figures, and a recipe that's no longer served isn't named" {
  with_server(() => {
    (dee, ann) = with_three_days()
    for id in ["pizza", "burger"] { edit_recipe(dee, id, entree(750)) }

    expect ann.get(week).json_at("changed_since_approval.recipes") == `["burger","pizza"]`
    left = cancel(ann, "tuesday")
    expect figures(left) == "4: 500 700"
    for day in 0..2 {
      expect left.json_at("days.{day}.dishes.0.sodium_mg") == "700.000"
    }

    expect left.json_at("changed_since_approval.recipes") == `["pizza"]`

    // The week was approved with another burger, even though that day is gone.
    swapped = substitute(ann, "monday", "pizza", "burger")
    expect swapped.json_at("changed_since_approval.recipes") == `["burger","pizza"]`
  })
}

test "a week that's sent back stays without the day, until it's drafted again" {
  with_server(() => {
    (dee, ann) = with_three_days()
    expect cancel(ann, "tuesday").status() == 200
    returned = send_back(dee, 4, "Replan")
    expect returned.int_at("revision") == 5 and served(returned) == without_tuesday

    expect ann.put(week, three_day_plan).status() == 200
    expect ann.post("{week}/submit", "").status() == 200
    again = approve(dee, 7)
    expect again.status() == 200 and served(again) == three_days_served
    expect ann.get("{week}/history").text_at("items.3.action") == "cancelled"
  })
}

test "a day that has passed may be cancelled" {
  with_server(() => {
    (_, ann) = with_three_days()
    scenarios.wait(24h * 14)
    expect served(cancel(ann, "tuesday")) == without_tuesday
  })
}

test "a longer closure is judged one day at a time, even if its last day would meet the band" {
  with_server(() => {
    (dee, ann) = with_two_days()
    add_recipe(dee, "nachos", plain_dish(1200))
    add_recipe(dee, "feast", RecipeBody { calories: 1100, sodium_mg: 400 })
    uneven = `
      {"days":[{"day":"monday","dishes":["nachos"]},{"day":"tuesday","dishes":["feast"]},
        {"day":"wednesday","dishes":["burger"]}]}
      `
    wednesday = `{"days":[{"day":"wednesday","dishes":["burger"]}]}`
    expect verdict(ann.put(next_week, wednesday)) == "201: none"
    expect ann.put(next_week, uneven).status() == 200
    expect ann.post("{next_week}/submit", "").status() == 200
    expect dee.post("{next_week}/approve", `{"revision":3}`).status() == 200

    path = "{next_week}/cancellations"
    expect verdict(ann.post(path, `{"day":"monday"}`)) == "422: k-5 max_calories 700 750 50"
    expect verdict(ann.post(path, `{"day":"tuesday"}`)) == "422: k-5 max_sodium_mg 800 1000 200"
  })
}
