// A band is added or edited after the week in two_days.tests has been approved.
import json
import server/scenarios
import ./district { with_server }
import ./nutrition { Band, Portion, Recipe }
import ./replies { ids, verdict }
import ./requests {
  alternatives, cancel, change, next_week, preview, replace, stored, substitute, week,
}
import ./two_days { middle_band, plain_band, recipe, two_day_plan, with_two_days }

with scenarios

const half_portion = `,"portions":{"k-5":0.5}`

test "saving a recipe as a double serving doesn't let through a change that's too salty" {
  with_server(() => {
    (dee, ann) = with_two_days()
    expect dee.put("/bands/k-5", plain_band(700)).status() == 200
    expect dee.put("/recipes/pizza", recipe(800, 1400, half_portion)).status() == 200

    hot_dog = change("monday", ["tacos"], ["hot-dog"])
    too_salty = "422: newer k-5 max_sodium_mg 700 800 100"
    expect verdict(substitute(ann, "monday", "tacos", "hot-dog")) == too_salty
    expect verdict(preview(ann, [hot_dog])) == too_salty
    expect verdict(replace(ann, [hot_dog])) == too_salty
    expect ids(alternatives(ann, "remove=tacos"), "items") == ["pizza"]

    expect dee.put("/bands/k-5", plain_band(650)).status() == 200
    expect verdict(cancel(ann, "monday")) == "422: newer k-5 max_sodium_mg 650 700 50"
  })
}

test "saving a recipe as a half serving doesn't get a good swap refused" {
  with_server(() => {
    (dee, ann) = with_two_days()
    expect dee.put("/bands/k-5", plain_band(750)).status() == 200
    expect dee.put("/recipes/pizza", recipe(200, 350, `,"portions":{"k-5":2}`)).status() == 200

    swapped = substitute(ann, "monday", "tacos", "burger")
    expect verdict(swapped) == "200: none" and swapped.int_at("revision") == 4
    expect swapped.json_at("bands.0.average_sodium_mg") == "750.00000"
    expect swapped.json_at("days.1.dishes.0.calories") == "400.000"
    expect swapped.json_at("days.1.dishes.0.sodium_mg") == "700.000"
  })
}

test "a corrected figure only counts once the band has been edited" {
  with_server(() => {
    (dee, ann) = with_two_days()
    expect dee.put("/recipes/pizza", recipe(400, 1000)).status() == 200
    burger = change("monday", ["tacos"], ["burger"])
    previewed = preview(ann, [burger])
    expect verdict(previewed) == "200: none"
    expect previewed.json_at("bands.0.average_sodium_mg") == "750.00000"

    expect dee.put("/bands/k-5", plain_band(800).replace("700", "690")).status() == 200
    shown = ann.get(week)
    expect verdict(shown) == "200: none"
    expect shown.json_at("bands.0.average_sodium_mg") == "600.00000"
    expect verdict(preview(ann, [burger])) == "422: newer k-5 max_sodium_mg 800 900 100"
  })
}

fn with_fruit(band: Str) -> Text { band.replace(`{}`, `{"fruit":0.5}`) }

test "a newer band's missed minimum doesn't excuse a cancellation from its limit on sodium" {
  with_server(() => {
    (dee, ann) = with_two_days()
    expect dee.put("/bands/k-5", with_fruit(plain_band(650))).status() == 200
    (monday, tuesday) = (
      "newer k-5 daily_minimums monday fruit 0.50000 0 0.50000",
      "newer k-5 daily_minimums tuesday fruit 0.50000 0 0.50000",
    )
    expect verdict(ann.get(week)) == "200: {monday}; {tuesday}"

    before = stored(ann)
    expect verdict(cancel(ann, "monday")) == "422: newer k-5 max_sodium_mg 650 700 50"
    expect stored(ann) == before

    left = cancel(ann, "tuesday")
    expect verdict(left) == "200: {monday}" and left.int_at("revision") == 4
  })
}

test "a rule that's missed already doesn't block a cancellation, or excuse another band's" {
  with_server(() => {
    (dee, ann) = with_two_days()
    expect dee.put("/bands/6-8", middle_band(550)).status() == 201
    expect dee.put("/bands/k-5", plain_band(650)).status() == 200
    expect verdict(cancel(ann, "monday")) == "422: newer k-5 max_sodium_mg 650 700 50"
    expect dee.put("/bands/k-5", plain_band(700)).status() == 200
    expect cancel(ann, "monday").status() == 200
  })
}

test "a week that's short of a newer band's calories can't be left with too many" {
  with_server(() => {
    (dee, ann) = with_two_days()
    expect dee.put("/recipes/pizza", recipe(800, 700)).status() == 200
    expect dee.put("/bands/k-5", plain_band(800, `,"min_calories":650`)).status() == 200
    expect verdict(cancel(ann, "monday")) == "422: newer k-5 max_calories 700 800 100"
    expect cancel(ann, "tuesday").status() == 200
  })
}

test "a missed limit doesn't excuse a cancellation from the one that the week was approved under" {
  with_server(() => {
    (dee, ann) = with_two_days()
    expect substitute(ann, "tuesday", "pizza", "hot-dog").status() == 200
    expect dee.put("/bands/k-5", plain_band(550)).status() == 200
    expect verdict(cancel(ann, "monday")) == "422: k-5 max_sodium_mg 800 900 100"
  })
}

test "a week shows that it misses a newer band, and is otherwise as it was" {
  with_server(() => {
    (dee, ann) = with_two_days()
    (as_approved, history) = (ann.get(week), ann.get("{week}/history"))
    expect dee.put("/bands/6-8", middle_band(550)).status() == 201
    shown = ann.get(week)
    expect verdict(shown) == "200: newer 6-8 max_sodium_mg 550 600 50"
    for part in ["status", "revision", "days", "bands"] {
      expect shown.json_at(part) == as_approved.json_at(part)
    }

    expect ann.get("{week}/history").body == history.body
    expect verdict(cancel(ann, "monday")) == "200: newer 6-8 max_sodium_mg 550 700 150"
    expect dee.delete("/bands/6-8").status() == 204
    expect verdict(ann.get(week)) == "200: none"
  })
}

// Returns a menu's violations of one band, as they'd be shown if it were newer.
fn as_newer(menu: scenarios.Reply, band: Str) -> Text {
  shown = List.filled_by(menu.int_at("violations.size"), i => menu.json_at("violations.{i}"))
  marked = shown
    .filter(violation => violation.contains(json.quote(band)))
    .map(violation => violation.replace("}", `,"is_newer_rule":true}`))
  "[{marked.join(",")}]"
}

test "a week shows just the violations of a newer band that a draft of its dishes does" (
  drawn: Band,
  is_added: Bool,
  recipes: [(Recipe, Portion?); 2],
) {
  set_time_limit(5m)

  // No band had these grades, so this one is newer whatever its limits are.
  (id, grade): (Text, nutrition.Grade) = if is_added { ("6-8", 6) } else { ("k-5", 0) }
  band = Band { ..drawn, first_grade: grade, last_grade: grade }
  with_server(() => {
    (dee, ann) = with_two_days()
    expect dee.put("/bands/{id}", json.encode(band)).status() == if is_added { 201 } else { 200 }
    for i, dish in ["tacos", "pizza"] {
      var edited = Recipe { ..recipes[i].0, portions: Map() }
      if recipes[i].1 is some(portion) { edited.portions[id] = portion }
      expect dee.put("/recipes/{dish}", json.encode(edited)).status() == 200
    }

    draft = ann.put(next_week, two_day_plan)
    expect ann.get(week).json_at("violations") == as_newer(draft, id)
  })
}

test "any edit to a band makes it count today's recipes, until it's edited back" {
  with_server(() => {
    (dee, ann) = with_two_days()
    expect dee.put("/recipes/pizza", recipe(400, 1000)).status() == 200
    expect dee.put("/bands/k-5", plain_band(740)).status() == 200
    expect verdict(ann.get(week)) == "200: newer k-5 max_sodium_mg 740 750 10"

    expect dee.put("/bands/k-5", plain_band(800)).status() == 200
    shown = ann.get(week)
    expect verdict(shown) == "200: none"
    expect shown.json_at("changed_since_approval") == `{"recipes":["pizza"],"bands":[]}`
    swapped = substitute(ann, "monday", "tacos", "burger")
    expect verdict(swapped) == "200: none" and swapped.int_at("revision") == 4
    expect swapped.json_at("bands.0.average_sodium_mg") == "750.00000"
  })
}

test "a swap has to meet even a newer rule that the week already misses" {
  with_server(() => {
    (dee, ann) = with_two_days()
    expect dee.put("/bands/k-5", plain_band(550)).status() == 200
    expect dee.put("/recipes/soup", recipe(400, 650)).status() == 201
    expect verdict(substitute(ann, "tuesday", "pizza", "soup"))
      == "422: newer k-5 max_sodium_mg 550 575 25"
    expect ids(alternatives(ann, "remove=pizza"), "items") == ["tacos"]
    expect verdict(substitute(ann, "tuesday", "pizza", "tacos")) == "200: none"
  })
}

test "no swap passes if a band's new range of calories is outside its approved one" {
  with_server(() => {
    (dee, ann) = with_two_days()
    expect dee.put("/recipes/feast", recipe(1100, 400)).status() == 201
    moved = `
      {"first_grade":0,"last_grade":5,"daily_minimums":{},
       "min_calories":750,"max_calories":850,"max_sodium_mg":800}
      `
    expect dee.put("/bands/k-5", moved).status() == 200
    expect verdict(ann.get(week)) == "200: newer k-5 min_calories 750 400 350"
    expect verdict(substitute(ann, "monday", "tacos", "feast"))
      == "422: k-5 max_calories 700 750 50"
    expect alternatives(ann, "remove=tacos").body == `{"items":[],"next":null}`
  })
}
