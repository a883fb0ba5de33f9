// A band is added or edited after a week has been approved.
import json
import server/scenarios
import ./bodies { BandBody, Groups, RecipeBody, no_portions, portion_for }
import ./district { cook, dietitian, with_server }
import ./nutrition { Band, Portion, Recipe }
import ./replies { figures, ids, verdict }
import ./requests {
  add_band, add_recipe, alternatives, approve, cancel, change, edit_band, edit_recipe, next_week,
  preview, put_recipe, replace, send_back, stored, substitute, week,
}
import ./three_days { protein_band, side_apple, with_three_days }
import ./two_bands {
  apple, drop_apple_portion, main_dish, submit_mains, with_approved_mains, young_band,
}
import ./two_days { middle_band, plain_band, plain_dish, two_day_plan, with_two_days }

with scenarios

test "a substitution also has to meet the rules that came after the approval" {
  with_server(() => {
    (dee, ann) = with_approved_mains(["rice"])
    edit_band(dee, "k-5", BandBody { ..young_band, max_sodium_mg: 750 })
    refused = substitute(ann, "monday", "rice", "pasta")
    expect refused.int_at("violations.size") == 1
      and refused.json_at("violations.0.by") == "50.00000"
    expect refused.json_at("violations.0.is_newer_rule") == "true"

    // Both versions of k-5 have the same minimum for fruit, and it's reported once.
    no_fruit = substitute(ann, "monday", "apple", "rice")
    expect no_fruit.body.count(`"band":"k-5","rule":"daily_minimums"`) == 1
  })
}

test "a substitution has to meet a band that was added after the approval" {
  with_server(() => {
    (dee, ann) = with_approved_mains(["pizza", "rice", "rice", "rice"])
    middle = BandBody { first_grade: 6, last_grade: 8, max_calories: 700, max_sodium_mg: 875 }
    add_band(dee, "6-8", middle)
    expect substitute(ann, "tuesday", "rice", "pasta").status() == 200

    before = ann.get(week)
    refused = substitute(ann, "wednesday", "rice", "pasta")
    expect refused.status() == 422
    expect refused.json_at("violations")
      == `[{"band":"6-8","rule":"max_sodium_mg","limit":875.00000,"actual":900.00000,"by":25.00000,`
        + `"is_newer_rule":true}]`
    expect ann.get(week).body == before.body

    expect dee.delete("/bands/6-8").status() == 204
    expect substitute(ann, "wednesday", "rice", "pasta").status() == 200
  })
}

test "a recipe's portion for a newer band counts for the dishes that were approved" {
  with_server(() => {
    (dee, ann) = with_approved_mains(["rice"])
    middle = BandBody {
      first_grade: 6,
      last_grade: 8,
      daily_minimums: Groups { fruit: 1 },
      max_calories: 900,
      max_sodium_mg: 900,
    }

    add_band(dee, "6-8", middle)
    expect substitute(ann, "monday", "rice", "pasta").json_at("violations.0.by") == "0.50000"

    // 9-12 hasn't been edited, so it keeps the two apples that were approved.
    edit_recipe(dee, "apple", RecipeBody { ..apple, portions: portion_for("6-8", 2) })
    swapped = substitute(ann, "monday", "rice", "pasta")
    expect swapped.json_at("days.0.dishes.1.portions") == `{"9-12":2.00}`

    expect send_back(dee, 4, "There's a new band").json_at("days.0.dishes.1.portions")
      == `{"6-8":2.00}`
  })
}

test "renaming a band doesn't let through a swap that's too salty for it" {
  with_server(() => {
    (dee, ann) = (dietitian("dee"), cook("ann", "oak"))
    rules = BandBody { first_grade: 9, last_grade: 12, max_calories: 1500, max_sodium_mg: 1000 }
    add_band(dee, "9-12", rules)
    add_recipe(dee, "apple", apple)
    serve_double(dee, "9-12")
    expect approve(dee, submit_mains(ann, ["pasta", "pasta"])).status() == 200
    expect substitute(ann, "monday", "pasta", "pizza").json_at("violations.0.actual")
      == "1100.00000"

    drop_apple_portion(dee)
    for (id, sodium_mg) in [("pasta", 450), ("pizza", 650)] {
      recipe = RecipeBody { ..main_dish(sodium_mg), portions: no_portions }
      edit_recipe(dee, id, recipe)
    }

    expect dee.delete("/bands/9-12").status() == 204
    add_band(dee, "high", rules)
    serve_double(dee, "high")
    refused = substitute(ann, "monday", "pasta", "pizza")
    expect refused.status() == 422
    expect refused.json_at("violations")
      == `[{"band":"high","rule":"max_sodium_mg","limit":1000.00000,"actual":1100.00000,"by":100.00000,`
        + `"is_newer_rule":true}]`
  })
}

// Gives the band two servings of pasta, at 450 mg each, and of pizza, at 650.
fn serve_double(dee: scenarios.TestClient, band: Str) {
  for (id, sodium_mg) in [("pasta", 450), ("pizza", 650)] {
    recipe = RecipeBody { ..main_dish(sodium_mg), portions: portion_for(band, 2) }
    expect put_recipe(dee, id, recipe).status() is 200 | 201
  }
}

test "a replacement and the alternatives have to meet a newer rule" {
  with_server(() => {
    (dee, ann) = with_three_days()
    edit_recipe(dee, "apple", RecipeBody { ..side_apple, sodium_mg: 200 })
    expect replace(ann, [change("monday", [], ["apple"])]).status() == 200

    // The edited band counts all five apples at 200 mg.
    edit_band(dee, "k-5", BandBody { ..protein_band, max_sodium_mg: 1000 })
    expect ids(alternatives(ann, "remove=pizza&day=monday"), "items") == ["tacos"]
    expect replace(ann, [change("monday", ["pizza"], ["chicken", "roll"])]).json_at("violations")
      == `[{"band":"k-5","rule":"max_sodium_mg","limit":1000.00000,"actual":1033.33334,"by":33.33334,`
        + `"is_newer_rule":true}]`
  })
}

test "any edit to a band makes it count today's recipes, until it's edited back" {
  with_server(() => {
    (dee, ann) = with_two_days()
    edit_recipe(dee, "pizza", plain_dish(1000))
    edit_band(dee, "k-5", BandBody { ..plain_band, max_sodium_mg: 740 })
    expect verdict(ann.get(week)) == "200: newer k-5 max_sodium_mg 740 750 10"

    edit_band(dee, "k-5", plain_band)
    shown = ann.get(week)
    expect verdict(shown) == "200: none"
    expect shown.json_at("changed_since_approval") == `{"recipes":["pizza"],"bands":[]}`
    swapped = substitute(ann, "monday", "tacos", "burger")
    expect verdict(swapped) == "200: none" and swapped.int_at("revision") == 4
    expect swapped.json_at("bands.0.average_sodium_mg") == "750.00000"
  })
}

test "a swap has to meet even a newer rule that the week already misses" {
  with_server(() => {
    (dee, ann) = with_two_days()
    edit_band(dee, "k-5", BandBody { ..plain_band, max_sodium_mg: 550 })
    add_recipe(dee, "soup", plain_dish(650))
    expect verdict(substitute(ann, "tuesday", "pizza", "soup"))
      == "422: newer k-5 max_sodium_mg 550 575 25"
    expect ids(alternatives(ann, "remove=pizza"), "items") == ["tacos"]
    expect verdict(substitute(ann, "tuesday", "pizza", "tacos")) == "200: none"
  })
}

test "no swap passes if a band's new range of calories is outside its approved one" {
  with_server(() => {
    (dee, ann) = with_two_days()
    add_recipe(dee, "feast", RecipeBody { calories: 1100, sodium_mg: 400 })
    moved = BandBody { ..plain_band, min_calories: 750, max_calories: 850 }
    edit_band(dee, "k-5", moved)
    expect verdict(ann.get(week)) == "200: newer k-5 min_calories 750 400 350"
    expect verdict(substitute(ann, "monday", "tacos", "feast"))
      == "422: k-5 max_calories 700 750 50"
    expect alternatives(ann, "remove=tacos").body == `{"items":[],"next":null}`
  })
}

test "saving a recipe as a double serving doesn't let through a change that's too salty" {
  with_server(() => {
    (dee, ann) = with_two_days()
    edit_band(dee, "k-5", BandBody { ..plain_band, max_sodium_mg: 700 })
    doubled = RecipeBody { calories: 800, sodium_mg: 1400, portions: portion_for("k-5", 0.5) }
    edit_recipe(dee, "pizza", doubled)

    hot_dog = change("monday", ["tacos"], ["hot-dog"])
    too_salty = "422: newer k-5 max_sodium_mg 700 800 100"
    expect verdict(substitute(ann, "monday", "tacos", "hot-dog")) == too_salty
    expect verdict(preview(ann, [hot_dog])) == too_salty
    expect verdict(replace(ann, [hot_dog])) == too_salty
    expect ids(alternatives(ann, "remove=tacos"), "items") == ["pizza"]

    edit_band(dee, "k-5", BandBody { ..plain_band, max_sodium_mg: 650 })
    expect verdict(cancel(ann, "monday")) == "422: newer k-5 max_sodium_mg 650 700 50"
  })
}

test "saving a recipe as a half serving doesn't get a good swap refused" {
  with_server(() => {
    (dee, ann) = with_two_days()
    edit_band(dee, "k-5", BandBody { ..plain_band, max_sodium_mg: 750 })
    halved = RecipeBody { calories: 200, sodium_mg: 350, portions: portion_for("k-5", 2) }
    edit_recipe(dee, "pizza", halved)

    swapped = substitute(ann, "monday", "tacos", "burger")
    expect verdict(swapped) == "200: none" and swapped.int_at("revision") == 4
    expect swapped.json_at("bands.0.average_sodium_mg") == "750.00000"
    expect swapped.json_at("days.1.dishes.0.calories") == "400.000"
    expect swapped.json_at("days.1.dishes.0.sodium_mg") == "700.000"
  })
}

test "a corrected figure only counts once the band has been edited" {
  with_server(() => {
    (dee, ann) = with_two_days()
    edit_recipe(dee, "pizza", plain_dish(1000))
    burger = change("monday", ["tacos"], ["burger"])
    previewed = preview(ann, [burger])
    expect verdict(previewed) == "200: none"
    expect previewed.json_at("bands.0.average_sodium_mg") == "750.00000"

    edit_band(dee, "k-5", BandBody { ..plain_band, max_calories: 690 })
    shown = ann.get(week)
    expect verdict(shown) == "200: none"
    expect shown.json_at("bands.0.average_sodium_mg") == "600.00000"
    expect verdict(preview(ann, [burger])) == "422: newer k-5 max_sodium_mg 800 900 100"
  })
}

test "a cancellation can't break a newer limit, and isn't held up by one that's already missed" {
  with_server(() => {
    (dee, ann) = with_three_days()
    edit_band(dee, "k-5", BandBody { ..protein_band, max_sodium_mg: 740 })
    expect cancel(ann, "monday").json_at("violations")
      == `[{"band":"k-5","rule":"max_sodium_mg","limit":740.00000,"actual":750.00000,"by":10.00000,`
        + `"is_newer_rule":true}]`

    edit_band(dee, "k-5", BandBody { ..protein_band, max_sodium_mg: 600 })
    left = cancel(ann, "monday")
    expect figures(left) == "4: 550 750"
      and left.json_at("changed_since_approval.bands") == `["k-5"]`
  })
}

test "a newer band's missed minimum doesn't excuse a cancellation from its limit on sodium" {
  with_server(() => {
    (dee, ann) = with_two_days()
    stricter = BandBody { ..plain_band, daily_minimums: Groups { fruit: 0.5 }, max_sodium_mg: 650 }
    edit_band(dee, "k-5", stricter)
    (monday, tuesday) = (
      "newer k-5 daily_minimums monday fruit 0.50000 0 0.50000",
      "newer k-5 daily_minimums tuesday fruit 0.50000 0 0.50000",
    )
    expect verdict(ann.get(week)) == "200: {monday}; {tuesday}"

    before = stored(ann)
    expect verdict(cancel(ann, "monday")) == "422: newer k-5 max_sodium_mg 650 700 50"
    expect stored(ann) == before

    left = cancel(ann, "tuesday")
    expect verdict(left) == "200: {monday}" and left.int_at("revision") == 4
  })
}

test "a rule that's missed already doesn't block a cancellation, or excuse another band's" {
  with_server(() => {
    (dee, ann) = with_two_days()
    add_band(dee, "6-8", BandBody { ..middle_band, max_sodium_mg: 550 })
    edit_band(dee, "k-5", BandBody { ..plain_band, max_sodium_mg: 650 })
    expect verdict(cancel(ann, "monday")) == "422: newer k-5 max_sodium_mg 650 700 50"
    edit_band(dee, "k-5", BandBody { ..plain_band, max_sodium_mg: 700 })
    expect cancel(ann, "monday").status() == 200
  })
}

test "a week that's short of a newer band's calories can't be left with too many" {
  with_server(() => {
    (dee, ann) = with_two_days()
    edit_recipe(dee, "pizza", RecipeBody { calories: 800, sodium_mg: 700 })
    edit_band(dee, "k-5", BandBody { ..plain_band, min_calories: 650 })
    expect verdict(cancel(ann, "monday")) == "422: newer k-5 max_calories 700 800 100"
    expect cancel(ann, "tuesday").status() == 200
  })
}

test "a missed limit doesn't excuse a cancellation from the one that the week was approved under" {
  with_server(() => {
    (dee, ann) = with_two_days()
    expect substitute(ann, "tuesday", "pizza", "hot-dog").status() == 200
    edit_band(dee, "k-5", BandBody { ..plain_band, max_sodium_mg: 550 })
    expect verdict(cancel(ann, "monday")) == "422: k-5 max_sodium_mg 800 900 100"
  })
}

test "a week shows that it misses a newer band, and is otherwise as it was" {
  with_server(() => {
    (dee, ann) = with_two_days()
    (as_approved, history) = (ann.get(week), ann.get("{week}/history"))
    add_band(dee, "6-8", BandBody { ..middle_band, max_sodium_mg: 550 })
    shown = ann.get(week)
    expect verdict(shown) == "200: newer 6-8 max_sodium_mg 550 600 50"
    for part in ["status", "revision", "days", "bands"] {
      expect shown.json_at(part) == as_approved.json_at(part)
    }

    expect ann.get("{week}/history").body == history.body
    expect verdict(cancel(ann, "monday")) == "200: newer 6-8 max_sodium_mg 550 700 150"
    expect dee.delete("/bands/6-8").status() == 204
    expect verdict(ann.get(week)) == "200: none"
  })
}

// Returns a menu's violations of one band, as they'd be shown if it were newer.
fn as_newer(menu: scenarios.Reply, band: Str) -> Text {
  shown = List.filled_by(menu.int_at("violations.size"), i => menu.json_at("violations.{i}"))
  marked = shown
    .filter(violation => violation.contains(json.quote(band)))
    .map(violation => violation.replace("}", `,"is_newer_rule":true}`))
  "[{marked.join(",")}]"
}

test "a week shows just the violations of a newer band that a draft of its dishes does" (
  drawn: Band,
  is_added: Bool,
  recipes: [(Recipe, Portion?); 2],
) {
  set_time_limit(5m)

  // No band had these grades, so this one is newer whatever its limits are.
  (id, grade): (Text, nutrition.Grade) = if is_added { ("6-8", 6) } else { ("k-5", 0) }
  band = Band { ..drawn, first_grade: grade, last_grade: grade }
  with_server(() => {
    (dee, ann) = with_two_days()
    expect dee.put("/bands/{id}", json.encode(band)).status() == if is_added { 201 } else { 200 }
    for i, dish in ["tacos", "pizza"] {
      var edited = Recipe { ..recipes[i].0, portions: Map() }
      if recipes[i].1 is some(portion) { edited.portions[id] = portion }
      expect dee.put("/recipes/{dish}", json.encode(edited)).status() == 200
    }

    draft = ann.put(next_week, two_day_plan)
    expect ann.get(week).json_at("violations") == as_newer(draft, id)
  })
}
