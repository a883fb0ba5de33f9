import server/scenarios
import ./bodies { BandBody, Groups, RecipeBody, no_portions, portion_for }
import ./district { admin, cook, dietitian, with_server }
import ./replies { ids, verdict }
import ./requests { add_band, add_recipe, edit_band, edit_recipe, week }
import ./two_bands {
  drop_apple_portion, high_band, main_dish, plan_of, stock, submit_mains, with_approved_mains,
  young_band,
}
import ./two_days { plain_dish, with_two_days }

with scenarios

test "a draft shows each band's totals and the rules that it breaks, by today's figures" {
  with_server(() => {
    (dee, ann) = (dietitian("dee"), cook("ann", "oak"))
    stock(dee)
    drafted = ann.put(week, plan_of(["pasta", "pizza"]))
    expect drafted.status() == 201 and drafted.text_at("status") == "draft"
    expect drafted.json_at("bands.0.average_calories") == "825.00000"
    expect drafted.json_at("bands.0.days.1.food_groups.grains") == "2.50000"
    expect drafted.json_at("bands.1.average_sodium_mg") == "1050.00000"
    expect drafted.int_at("violations.size") == 2
    expect drafted.json_at("violations.1")
      == `{"band":"k-5","rule":"max_sodium_mg","limit":1000.00000,"actual":1050.00000,"by":50.00000}`

    edit_recipe(dee, "pizza", main_dish(1100))
    expect dee.get(week).int_at("violations.size") == 0

    redrafted = ann.put(week, plan_of(["rice"]))
    expect redrafted.status() == 200 and redrafted.int_at("revision") == 2
    expect ann.put("/schools/oak/menus/2027-03-15", plan_of(["rice"])).status() == 201
    expect ann.get("/schools/oak/menus").text_at("items.1.week") == "2027-03-08"
  })
}

test "each total is shown under its own name, and an average is rounded to the nearest" {
  with_server(() => {
    (dee, ann) = (dietitian("dee"), cook("ann", "oak"))
    stock(dee)
    bowl = `
      {"name":"Bowl","calories":501,"sodium_mg":601,
       "food_groups":{"fruit":1,"vegetables":2,"grains":3,"protein":4,"milk":5}}
      `
    expect dee.put("/recipes/bowl", bowl).status() == 201
    drafted = ann.put(week, plan_of(["pasta", "bowl", "pasta"]))
    expect drafted.json_at("bands.1.average_calories") == "600.33333"
    expect drafted.json_at("bands.1.average_sodium_mg") == "733.66667"
    expect drafted.json_at("bands.0.days.1")
      == `{"day":"tuesday","calories":826.25000,"sodium_mg":751.25000,"food_groups":{"fruit":2.25000,`
        + `"vegetables":2.50000,"grains":3.75000,"protein":5.00000,"milk":6.25000}}`
  })
}

test "a draft needs a Monday, stored recipes, and each day at most once" {
  with_server(() => {
    stock(dietitian("dee"))
    ann = cook("ann", "oak")
    expect ann.put("/schools/oak/menus/2027-03-09", plan_of(["rice"])).text_at("error")
      == "not_a_monday"
    expect ann.put(week, plan_of(["rice", "cake"])).text_at("field") == "days[1].dishes[0]"
    twice = `{"days":[{"day":"monday","dishes":["rice"]},{"day":"monday","dishes":["rice"]}]}`
    expect ann.put(week, twice).status() == 400
    expect ann.put(week, plan_of([])).status() == 400
    expect ann.put(week, `{"days":[{"day":"monday","dishes":[]}]}`).status() == 400
    expect ann.get(week).status() == 404
  })
}

test "only a school's own cooks draft its menus, and only they and dietitians read them" {
  with_server(() => {
    (dee, ann, bo) = (dietitian("dee"), cook("ann", "oak"), cook("bo", "elm"))
    stock(dee)
    expect ann.put(week, plan_of(["rice"])).status() == 201
    expect cook("cy", "oak").put(week, plan_of(["pasta"])).status() == 200
    for other in [bo, dee, admin()] { expect other.put(week, plan_of(["rice"])).status() == 403 }
    for other in [bo, admin()] {
      expect other.get(week).status() == 403 and other.get("/schools/oak/menus").status() == 403
    }
  })
}

test "the history says who made each revision, even after they've left" {
  with_server(() => {
    (dee, ann) = (dietitian("dee"), cook("ann", "oak"))
    stock(dee)
    expect dee.get("{week}/history").status() == 404
    expect ann.put(week, plan_of(["rice"])).status() == 201
    expect ann.put("/schools/oak/menus/2027-03-15", plan_of(["rice"])).status() == 201
    expect cook("cy", "oak").put(week, plan_of(["pasta"])).status() == 200
    expect admin().delete("/people/{ann.get("/me").text_at("id")}").status() == 204

    events = dee.get("{week}/history")
    expect events.int_at("items.size") == 2
    expect events.text_at("items.0.by.name") == "ann" and events.text_at("items.1.by.name") == "cy"
    expect events.text_at("items.0.days.0.dishes.0") == "rice"
    expect cook("bo", "elm").get("{week}/history").status() == 403
  })
}

test "a submitted menu waits for a dietitian, who may send it back with a comment" {
  with_server(() => {
    (dee, ann) = (dietitian("dee"), cook("ann", "oak"))
    stock(dee)
    expect ann.post("{week}/submit", "").status() == 404
    expect ann.put(week, plan_of(["pizza"])).status() == 201
    expect requests.send_back(dee, 1, "Too salty").text_at("error") == "wrong_status"
    expect dee.post("{week}/submit", "").status() == 403
    expect ann.post("{week}/submit", "").text_at("status") == "submitted"
    expect ann.post("{week}/submit", "").text_at("message")
      == "that can't be done while the status is submitted"
    expect dee.get("/submissions").json_at("items")
      == `[{"school":"oak","week":"2027-03-08","revision":2,"status":"submitted"}]`
    expect ann.get("/submissions").status() == 403

    expect requests.send_back(ann, 2, "Too salty").status() == 403
    expect requests.send_back(dee, 2, " ").status() == 400
    expect requests.send_back(dee, 1, "Too salty").text_at("error") == "stale_revision"
    expect requests.send_back(dee, 2, "Too salty").text_at("status") == "sent_back"
    expect ann.get(week).text_at("comment") == "Too salty"
    expect dee.get("/submissions").int_at("items.size") == 0

    expect ann.put(week, plan_of(["rice"])).text_at("status") == "draft"
    expect ann.get("{week}/history").text_at("items.2.comment") == "Too salty"
  })
}

test "only a dietitian approves, and only the revision that they read" {
  with_server(() => {
    (dee, ann) = (dietitian("dee"), cook("ann", "oak"))
    stock(dee)
    read_by_dee = submit_mains(ann, ["pasta"])
    for other in [ann, admin()] { expect requests.approve(other, read_by_dee).status() == 403 }

    latest = submit_mains(ann, ["rice"])
    expect requests.approve(dee, read_by_dee).text_at("error") == "stale_revision"
    expect requests.approve(dee, latest).text_at("status") == "approved"
    expect requests.approve(dee, latest + 1).text_at("error") == "wrong_status"
    expect ann.put(week, plan_of(["pizza"])).text_at("error") == "wrong_status"
    expect ann.post("{week}/submit", "").text_at("error") == "wrong_status"
  })
}

test "a menu isn't approved if it breaks a rule, or there are no rules" {
  with_server(() => {
    (dee, ann) = (dietitian("dee"), cook("ann", "oak"))
    stock(dee)
    revision = submit_mains(ann, ["pasta"])
    edit_recipe(dee, "pasta", main_dish(961))
    refused = requests.approve(dee, revision)
    expect refused.status() == 422 and refused.int_at("violations.size") == 1
    expect refused.text_at("violations.0.band") == "9-12"
    expect refused.json_at("violations.0.by") == "1.25000"

    drop_apple_portion(dee)
    for band in ["k-5", "9-12"] { expect dee.delete("/bands/{band}").status() == 204 }
    expect requests.approve(dee, revision).text_at("error") == "no_bands"
    expect ann.get(week).text_at("status") == "submitted"
  })
}

test "an approved week keeps its figures and rules, until a dietitian sends it back" {
  with_server(() => {
    (dee, ann) = (dietitian("dee"), cook("ann", "oak"))
    stock(dee)
    as_approved = requests.approve(dee, submit_mains(ann, ["pasta", "rice"]))
    edit_recipe(dee, "pasta", main_dish(2000))
    edit_band(dee, "k-5", BandBody { ..young_band, max_sodium_mg: 900 })
    drop_apple_portion(dee)
    expect dee.delete("/bands/9-12").status() == 204
    scenarios.kill()
    scenarios.start([])
    for part in ["revision", "status", "days", "bands"] {
      expect ann.get(week).json_at(part) == as_approved.json_at(part)
    }

    expect ann.get(week).json_at("violations")
      == `[{"band":"k-5","rule":"max_sodium_mg","limit":900.00000,"actual":1350.00000,"by":450.00000,`
        + `"is_newer_rule":true}]`

    reopened = requests.send_back(dee, 3, "The pasta is saltier than we thought")
    expect reopened.text_at("days.1.dishes.0.id") == "rice"
    expect reopened.json_at("violations.0.by") == "450.00000"
  })
}

test "an approved week names the recipes and bands that have changed since" {
  with_server(() => {
    (dee, ann) = (dietitian("dee"), cook("ann", "oak"))
    stock(dee)
    expect requests.approve(dee, submit_mains(ann, ["pasta", "rice", "pasta"])).status() == 200
    stock(dee)  // Saving the same figures again isn't a change.
    expect ann.get(week).json_at("changed_since_approval") == `{"recipes":[],"bands":[]}`

    for id in ["pasta", "pizza"] { edit_recipe(dee, id, main_dish(1)) }

    edit_band(dee, "k-5", BandBody { ..young_band, max_sodium_mg: 900 })
    drop_apple_portion(dee)
    expect dee.delete("/bands/9-12").status() == 204
    add_band(dee, "high", high_band)
    expect ann.get(week).json_at("changed_since_approval")
      == `{"recipes":["apple","pasta"],"bands":["9-12","high","k-5"]}`
  })
}

test "swapping a dish out and back doesn't hide that its recipe has changed" {
  with_server(() => {
    (dee, ann) = with_approved_mains(["pasta"])
    edit_recipe(dee, "pasta", main_dish(950))
    expect requests.substitute(ann, "monday", "pasta", "rice").status() == 200
    restored = requests.substitute(ann, "monday", "rice", "pasta")
    expect restored.json_at("days.0.dishes.0.sodium_mg") == "950.000"
    expect restored.json_at("changed_since_approval.recipes") == `["pasta"]`

    scenarios.power_loss()
    scenarios.start([])
    expect dee.get(week).body == restored.body
  })
}

test "a refused substitution says what failed and by how much, and changes nothing" {
  with_server(() => {
    (_, ann) = with_approved_mains(["pasta", "pasta", "pasta", "pasta"])
    accepted = requests.substitute(ann, "monday", "pasta", "pizza")
    expect accepted.text_at("days.0.dishes.0.id") == "pizza" and accepted.int_at("revision") == 4
    expect accepted.text_at("days.1.dishes.0.id") == "pasta"

    second_pizza = requests.substitute(ann, "tuesday", "pasta", "pizza")
    expect second_pizza.status() == 422 and second_pizza.text_at("error") == "breaks_rules"
    expect second_pizza.int_at("violations.size") == 2
    expect second_pizza.json_at("violations.0")
      == `{"band":"9-12","rule":"max_sodium_mg","limit":1200.00000,"actual":1312.50000,"by":112.50000}`

    no_fruit = requests.substitute(ann, "tuesday", "apple", "rice")
    expect no_fruit.json_at("violations.0")
      == `{"band":"9-12","rule":"daily_minimums","day":"tuesday","food_group":"fruit",`
        + `"limit":1.00000,"actual":0.00000,"by":1.00000}`

    expect ann.get(week).body == accepted.body
    events = ann.get("{week}/history")
    expect events.int_at("items.size") == 4
    expect events.json_at("items.3.substitution")
      == `{"day":"monday","remove":"pasta","add":"pizza"}`
  })
}

test "a substitution needs the school's cook, an approved week, and two different dishes" {
  with_server(() => {
    (dee, ann) = with_approved_mains(["pasta", "rice"])
    for other in [dee, admin(), cook("bo", "elm")] {
      expect requests.substitute(other, "monday", "pasta", "rice").status() == 403
    }

    expect requests.substitute(ann, "tuesday", "pasta", "rice").text_at("error") == "not_on_menu"
    expect requests.substitute(ann, "friday", "pasta", "rice").text_at("error") == "not_on_menu"
    expect requests.substitute(ann, "monday", "pasta", "cake").text_at("error") == "unknown_recipe"
    expect requests.substitute(ann, "monday", "pasta", "pasta").status() == 400
    expect requests.send_back(dee, 3, "Replan").status() == 200
    expect requests.substitute(ann, "monday", "pasta", "rice").text_at("error") == "wrong_status"
  })
}

test "a dish that's swapped in has today's figures, and the others keep their approved ones" {
  with_server(() => {
    (dee, ann) = with_approved_mains(["pasta", "rice"])
    edit_recipe(dee, "pasta", main_dish(900))
    swapped = requests.substitute(ann, "tuesday", "rice", "pasta")
    expect swapped.json_at("days.0.dishes.0.sodium_mg") == "800.000"
    expect swapped.json_at("days.1.dishes.0.sodium_mg") == "900.000"
  })
}

test "a substitution still has to meet a band that was removed after the approval" {
  with_server(() => {
    (dee, ann) = with_approved_mains(["rice", "rice"])
    drop_apple_portion(dee)
    for band in ["k-5", "9-12"] { expect dee.delete("/bands/{band}").status() == 204 }
    expect requests.substitute(ann, "monday", "rice", "pizza").json_at("violations")
      == `[{"band":"9-12","rule":"max_sodium_mg","limit":1200.00000,"actual":1250.00000,"by":50.00000}]`
  })
}

test "a menu that was sent back may be submitted again unchanged" {
  with_server(() => {
    (dee, ann) = (dietitian("dee"), cook("ann", "oak"))
    stock(dee)
    returned = requests.send_back(dee, submit_mains(ann, ["pasta", "rice"]), "Is this right?")
    again = ann.post("{week}/submit", "")
    expect again.text_at("status") == "submitted" and not again.contains("Is this right?")
    expect again.json_at("days") == returned.json_at("days")
    expect requests.approve(dee, again.int_at("revision")).text_at("status") == "approved"
  })
}

test "the history says what each revision was, who made it and when" {
  with_server(() => {
    (dee, ann) = with_approved_mains(["pasta"])
    scenarios.wait(24h)
    swap = `{"day":"monday","remove":"pasta","add":"rice","reason":"The truck broke down"}`
    expect ann.post("{week}/substitutions", swap).status() == 200
    expect requests.send_back(dee, 4, "Replan").status() == 200

    events = ann.get("{week}/history")
    expect events.int_at("items.size") == 5
    for i, (author, date, rest) in [
      (ann, "2027-03-01", `"drafted","days":[{"day":"monday","dishes":["pasta","apple"]}]`),
      (ann, "2027-03-01", `"submitted"`),
      (dee, "2027-03-01", `"approved"`),
      (ann, "2027-03-02", `"substituted","substitution":` + swap),
      (dee, "2027-03-02", `"sent_back","comment":"Replan"`),
    ] {
      expect events.int_at("items.{i}.revision") == i + 1
      expect events.text_at("items.{i}.by.id") == author.get("/me").text_at("id")
      expect events.text_at("items.{i}.at").starts_with("{date}T09:")
      expect events.json_at("items.{i}").ends_with(`"action":` + rest + "}")
    }
  })
}

test "a dish that's listed twice is served twice, and a swap replaces the first" {
  with_server(() => {
    (dee, ann) = (dietitian("dee"), cook("ann", "oak"))
    stock(dee)
    half = RecipeBody {
      name: "Half",
      calories: 250,
      sodium_mg: 400,
      food_groups: Groups { grains: 1 },
    }

    for id in ["roll", "bun"] { add_recipe(dee, id, half) }
    drafted = ann.put(week, `{"days":[{"day":"sunday","dishes":["apple","roll","roll"]}]}`)
    expect drafted.json_at("bands.1.days.0.calories") == "600.00000"
    expect requests.approve(dee, ann.post("{week}/submit", "").int_at("revision")).status() == 200

    swapped = requests.substitute(ann, "sunday", "roll", "bun")
    expect List.filled_by(3, i => swapped.text_at("days.0.dishes.{i}.id"))
      == ["apple", "bun", "roll"]
  })
}

test "a band that's been removed gets its usual portion of a dish that's swapped in" {
  with_server(() => {
    (dee, ann) = with_two_days()
    large = RecipeBody { ..plain_dish(900), portions: portion_for("k-5", 1.5) }
    edit_recipe(dee, "hot-dog", large)
    expect verdict(requests.substitute(ann, "monday", "tacos", "hot-dog"))
      == "422: k-5 max_sodium_mg 800 1025 225"

    edit_recipe(dee, "hot-dog", RecipeBody { ..large, portions: no_portions })
    expect dee.delete("/bands/k-5").status() == 204
    swapped = requests.substitute(ann, "monday", "tacos", "hot-dog")
    expect swapped.status() == 200 and swapped.int_at("revision") == 4
    expect ids(swapped, "bands") == ["k-5"]
    expect swapped.json_at("bands.0.average_sodium_mg") == "800.00000"
  })
}
