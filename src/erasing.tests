// A dietitian saves over a recipe or a band, and leaves some of its fields out.
import json
import tasks
import server/scenarios { Reply }
import ./bodies {
  BandBody, Groups, RecipeBody, no_portions, portion_for, with_field, without_fields,
}
import ./district { admin, dietitian, with_server }
import ./nutrition { Band, Portion, Recipe }
import ./replies { refusal, verdict }
import ./requests {
  add_band, add_recipe, edit_band, edit_recipe, next_week, put_band, put_recipe, stored,
}
import ./two_days { middle_band, plain_band, plain_dish, with_two_days }

with scenarios

// Returns the fields that a save was refused for.
fn at_risk(reply: Reply) -> Text {
  expect reply.status() == 409 and reply.text_at("error") == "would_erase"
  reply.json_at("fields")
}

const grains = Groups { grains: 2 }
const large_portion = portion_for("k-5", 1.5)
const large_burger = RecipeBody { ..plain_dish(800), food_groups: grains, portions: large_portion }
const renamed_burger = RecipeBody { ..plain_dish(800), name: "Big burger" }

test "renaming a recipe doesn't get a week approved that's too salty" {
  with_server(() => {
    (dee, ann) = with_two_days()
    edit_recipe(dee, "burger", large_burger)
    expect ann.put(next_week, `{"days":[{"day":"monday","dishes":["burger"]}]}`).status() == 201
    expect ann.post("{next_week}/submit", "").status() == 200

    before = scenarios.stored_rows()
    refused = put_recipe(dee, "burger", renamed_burger)
    expect at_risk(refused) == `["food_groups","portions"]`
    expect refused.text_at("message")
      == "send each of these fields, with its stored value to keep it, or another to replace it"
    expect put_recipe(ann, "burger", renamed_burger).status() == 403
    with_grains = RecipeBody { ..renamed_burger, food_groups: grains }
    expect at_risk(put_recipe(dee, "burger", with_grains)) == `["portions"]`
    expect scenarios.stored_rows() == before
    expect dee.get("/recipes/burger").text_at("name") == "Dish"
    expect verdict(dee.post("{next_week}/approve", `{"revision":2}`))
      == "422: k-5 max_sodium_mg 800 1200 400"

    edit_recipe(dee, "burger", RecipeBody { ..with_grains, portions: no_portions })
    approval = dee.post("{next_week}/approve", `{"revision":2}`)
    expect approval.status() == 200 and approval.json_at("bands.0.average_sodium_mg") == "800.00000"

    edit_recipe(dee, "tacos", plain_dish(500))
    add_recipe(dee, "soup", plain_dish(500))
  })
}

test "a band doesn't lose its portion or its minimum for calories by leaving them out" {
  with_server(() => {
    (dee, ann) = with_two_days()
    edit_band(dee, "k-5", BandBody { ..plain_band, portion: 1.5, min_calories: 300 })
    add_band(dee, "6-8", middle_band)

    before = scenarios.stored_rows()
    expect at_risk(put_band(dee, "k-5", plain_band)) == `["min_calories","portion"]`
    expect put_band(ann, "k-5", plain_band).status() == 403
    wider = BandBody { ..plain_band, last_grade: 6 }
    expect refusal(put_band(dee, "k-5", wider)) == "409 grades_overlap"
    expect scenarios.stored_rows() == before

    edit_band(dee, "k-5", BandBody { ..plain_band, portion: 1, min_calories: 0 })
    edit_band(dee, "k-5", plain_band)
  })
}

test "a null isn't a way to erase a field, and a recipe's other refusals come first" {
  with_server(() => {
    (dee, _) = with_two_days()
    edit_recipe(dee, "burger", large_burger)
    for (name, value) in [("portions", "null"), ("food_groups", "null"), ("Portions", `{}`)] {
      body = with_field(json.encode(renamed_burger), name, value)
      expect dee.put("/recipes/burger", body).status() == 400
    }

    for name in ["portion", "min_calories"] {
      expect dee.put("/bands/k-5", with_field(json.encode(plain_band), name, "null")).status()
        == 400
    }

    misspelled = RecipeBody { ..renamed_burger, portions: portion_for("k-6", 1.5) }
    expect refusal(put_recipe(dee, "burger", misspelled)) == "422 unknown_band"
  })
}

test "a rename that races with a new portion never erases it" {
  with_server(() => {
    (dee, _) = with_two_days()
    eve = dietitian("eve")
    statuses = simulate(only: [], () => tasks.map_index(2, i => {
      if i == 0 { return put_recipe(dee, "burger", renamed_burger).status() }
      put_recipe(eve, "burger", RecipeBody { ..plain_dish(800), portions: large_portion }).status()
    }))

    expect "{statuses}" is "[200, 200]" | "[409, 200]"
    expect dee.get("/recipes/burger").json_at("portions") == `{"k-5":1.50}`
  })
}

// Saves `edited` over `stored`, with each set of its fields left out that a body may lack. It names
// no field, so it also covers any that's added later.
fn expect_nothing_erased(dee: scenarios.TestClient, path: Str, stored: Str, edited: Str) {
  names = json.parse(edited).root().entries().map(member => Text(member.name)).sorted()
  optional = names.filter(name => {
    admin().put(path, without_fields(edited, [name])).status() != 400
  })

  defaults = dee.put(path, without_fields(edited, optional))
  expect defaults.status() == 201 and not optional.is_empty()

  var choices: List<List<Text>> = [[]]
  for name in optional { choices += choices.map(choice => choice + [name]) }
  for left_out in choices {
    before = dee.put(path, stored)
    expect before.status() == 200
    in_use = left_out.filter(name => before.json_at(name) != defaults.json_at(name))
    (rows, reply) = (scenarios.stored_rows(), dee.put(path, without_fields(edited, left_out)))
    if in_use.is_empty() {
      expect reply.status() == 200
      for name in names {
        source = json.parse(if left_out.has(name) { stored } else { edited })
        expect reply.json_at(name) == source.at(name).json()
      }
    } else {
      expect at_risk(reply) == json.encode(in_use) and scenarios.stored_rows() == rows
    }
  }
}

// A recipe is only saved with portions for bands that exist.
fn with_portion(drawn: Recipe, portion: Portion?) -> Text {
  var saved = Recipe { ..drawn, portions: Map() }
  if portion is some(own) { saved.portions["k-5"] = own }
  json.encode(saved)
}

test "no field that's left out of a recipe is erased" (
  recipes: [Recipe; 2],
  portions: [Portion?; 2],
) {
  set_time_limit(5m)
  (stored, edited) = (with_portion(recipes[0], portions[0]), with_portion(recipes[1], portions[1]))
  with_server(() => {
    dee = dietitian("dee")
    add_band(dee, "k-5", plain_band)
    expect_nothing_erased(dee, "/recipes/dish", stored, edited)
  })
}

test "no field that's left out of a band is erased" (stored: Band, edited: Band) {
  set_time_limit(5m)
  with_server(() => {
    dee = dietitian("dee")
    expect_nothing_erased(dee, "/bands/band", json.encode(stored), json.encode(edited))
  })
}
