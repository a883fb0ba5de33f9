// A dietitian saves over a recipe or a band, and leaves some of its fields out.
import json
import tasks
import server/scenarios { Reply }
import ./district { admin, dietitian, with_server }
import ./nutrition { Band, Portion, Recipe }
import ./replies { refusal, verdict }
import ./requests { next_week, stored }
import ./two_days { middle_band, plain_band, recipe, with_two_days }

with scenarios

// Returns the fields that a save was refused for.
fn at_risk(reply: Reply) -> Text {
  expect reply.status() == 409 and reply.text_at("error") == "would_erase"
  reply.json_at("fields")
}

const grains = `,"food_groups":{"grains":2}`
const large_portion = `,"portions":{"k-5":1.5}`

fn renamed_burger(more: Str = "") -> Text { recipe(400, 800, more).replace("Dish", "Big burger") }

test "renaming a recipe doesn't get a week approved that's too salty" {
  with_server(() => {
    (dee, ann) = with_two_days()
    expect dee.put("/recipes/burger", recipe(400, 800, grains + large_portion)).status() == 200
    expect ann.put(next_week, `{"days":[{"day":"monday","dishes":["burger"]}]}`).status() == 201
    expect ann.post("{next_week}/submit", "").status() == 200

    before = scenarios.stored_rows()
    refused = dee.put("/recipes/burger", renamed_burger())
    expect at_risk(refused) == `["food_groups","portions"]`
    expect refused.text_at("message")
      == "send each of these fields, with its stored value to keep it, or another to replace it"
    expect ann.put("/recipes/burger", renamed_burger()).status() == 403
    expect at_risk(dee.put("/recipes/burger", renamed_burger(grains))) == `["portions"]`
    expect scenarios.stored_rows() == before
    expect dee.get("/recipes/burger").text_at("name") == "Dish"
    expect verdict(dee.post("{next_week}/approve", `{"revision":2}`))
      == "422: k-5 max_sodium_mg 800 1200 400"

    expect dee.put("/recipes/burger", renamed_burger(grains + `,"portions":{}`)).status() == 200
    approval = dee.post("{next_week}/approve", `{"revision":2}`)
    expect approval.status() == 200 and approval.json_at("bands.0.average_sodium_mg") == "800.00000"

    expect dee.put("/recipes/tacos", recipe(400, 500)).status() == 200
    expect dee.put("/recipes/soup", recipe(400, 500)).status() == 201
  })
}

test "a band doesn't lose its portion or its minimum for calories by leaving them out" {
  with_server(() => {
    (dee, ann) = with_two_days()
    expect dee.put("/bands/k-5", plain_band(800, `,"portion":1.5,"min_calories":300`)).status()
      == 200
    expect dee.put("/bands/6-8", middle_band(800)).status() == 201

    before = scenarios.stored_rows()
    expect at_risk(dee.put("/bands/k-5", plain_band(800))) == `["min_calories","portion"]`
    expect ann.put("/bands/k-5", plain_band(800)).status() == 403
    wider = plain_band(800).replace(`"last_grade":5`, `"last_grade":6`)
    expect refusal(dee.put("/bands/k-5", wider)) == "409 grades_overlap"
    expect scenarios.stored_rows() == before

    expect dee.put("/bands/k-5", plain_band(800, `,"portion":1,"min_calories":0`)).status() == 200
    expect dee.put("/bands/k-5", plain_band(800)).status() == 200
  })
}

test "a null isn't a way to erase a field, and a recipe's other refusals come first" {
  with_server(() => {
    (dee, _) = with_two_days()
    expect dee.put("/recipes/burger", recipe(400, 800, grains + large_portion)).status() == 200
    for more in [`,"portions":null`, `,"food_groups":null`, `,"Portions":{}`] {
      expect dee.put("/recipes/burger", renamed_burger(more)).status() == 400
    }

    for more in [`,"portion":null`, `,"min_calories":null`] {
      expect dee.put("/bands/k-5", plain_band(800, more)).status() == 400
    }

    misspelled = renamed_burger(`,"portions":{"k-6":1.5}`)
    expect refusal(dee.put("/recipes/burger", misspelled)) == "422 unknown_band"
  })
}

test "a rename that races with a new portion never erases it" {
  with_server(() => {
    (dee, _) = with_two_days()
    eve = dietitian("eve")
    statuses = simulate(only: [], () => tasks.map_index(2, i => {
      if i == 0 { return dee.put("/recipes/burger", renamed_burger()).status() }
      eve.put("/recipes/burger", recipe(400, 800, large_portion)).status()
    }))

    expect "{statuses}" is "[200, 200]" | "[409, 200]"
    expect dee.get("/recipes/burger").json_at("portions") == `{"k-5":1.50}`
  })
}

fn without(body: Str, names: [Text]) -> Text {
  var tree = json.parse(body).tree()
  for name in names { _ = tree.remove(name) }
  tree.json()
}

// Saves `edited` over `stored`, with each set of its fields left out that a body may lack. It names
// no field, so it also covers any that's added later.
fn expect_nothing_erased(dee: scenarios.TestClient, path: Str, stored: Str, edited: Str) {
  names = json.parse(edited).root().entries().map(member => Text(member.name)).sorted()
  optional = names.filter(name => { admin().put(path, without(edited, [name])).status() != 400 })

  defaults = dee.put(path, without(edited, optional))
  expect defaults.status() == 201 and not optional.is_empty()

  var choices: List<List<Text>> = [[]]
  for name in optional { choices += choices.map(choice => choice + [name]) }
  for left_out in choices {
    before = dee.put(path, stored)
    expect before.status() == 200
    in_use = left_out.filter(name => before.json_at(name) != defaults.json_at(name))
    (rows, reply) = (scenarios.stored_rows(), dee.put(path, without(edited, left_out)))
    if in_use.is_empty() {
      expect reply.status() == 200
      for name in names {
        source = json.parse(if left_out.has(name) { stored } else { edited })
        expect reply.json_at(name) == source.at(name).json()
      }
    } else {
      expect at_risk(reply) == json.encode(in_use) and scenarios.stored_rows() == rows
    }
  }
}

// A recipe is only saved with portions for bands that exist.
fn with_portion(drawn: Recipe, portion: Portion?) -> Text {
  var saved = Recipe { ..drawn, portions: Map() }
  if portion is some(own) { saved.portions["k-5"] = own }
  json.encode(saved)
}

test "no field that's left out of a recipe is erased" (
  recipes: [Recipe; 2],
  portions: [Portion?; 2],
) {
  set_time_limit(5m)
  (stored, edited) = (with_portion(recipes[0], portions[0]), with_portion(recipes[1], portions[1]))
  with_server(() => {
    dee = dietitian("dee")
    expect dee.put("/bands/k-5", plain_band(800)).status() == 201
    expect_nothing_erased(dee, "/recipes/dish", stored, edited)
  })
}

test "no field that's left out of a band is erased" (stored: Band, edited: Band) {
  set_time_limit(5m)
  with_server(() => {
    dee = dietitian("dee")
    expect_nothing_erased(dee, "/bands/band", json.encode(stored), json.encode(edited))
  })
}
