// A dietitian saves over a recipe or a band, and leaves some of its fields out.
import server/scenarios { Reply }
import ./district { with_server }
import ./oak { refusal }
import ./two_days { k5, next_week, recipe, verdict }

with scenarios

// Returns the fields that a save was refused for.
fn at_risk(reply: Reply) -> Text {
  expect reply.status() == 409 and reply.text_at("error") == "would_erase"
  reply.json_at("fields")
}

const grains = `,"food_groups":{"grains":2}`
const large_portion = `,"portions":{"k-5":1.5}`

fn renamed_burger(more: Str = "") -> Text { recipe(400, 800, more).replace("Dish", "Big burger") }

test "renaming a recipe doesn't get a week approved that's too salty" {
  with_server(() => {
    (dee, ann) = two_days.with_approved()
    expect dee.put("/recipes/burger", recipe(400, 800, grains + large_portion)).status() == 200
    expect ann.put(next_week, `{"days":[{"day":"monday","dishes":["burger"]}]}`).status() == 201
    expect ann.post("{next_week}/submit", "").status() == 200

    before = scenarios.stored_rows()
    refused = dee.put("/recipes/burger", renamed_burger())
    expect at_risk(refused) == `["food_groups","portions"]`
    expect refused.text_at("message")
      == "send each of these fields, with its stored value to keep it, or another to replace it"
    expect ann.put("/recipes/burger", renamed_burger()).status() == 403
    expect at_risk(dee.put("/recipes/burger", renamed_burger(grains))) == `["portions"]`
    expect scenarios.stored_rows() == before
    expect dee.get("/recipes/burger").text_at("name") == "Dish"
    expect verdict(dee.post("{next_week}/approve", `{"revision":2}`))
      == "422: k-5 max_sodium_mg 800 1200 400"

    expect dee.put("/recipes/burger", renamed_burger(grains + `,"portions":{}`)).status() == 200
    approval = dee.post("{next_week}/approve", `{"revision":2}`)
    expect approval.status() == 200 and approval.json_at("bands.0.average_sodium_mg") == "800.00000"

    expect dee.put("/recipes/tacos", recipe(400, 500)).status() == 200
    expect dee.put("/recipes/soup", recipe(400, 500)).status() == 201
  })
}

test "a band doesn't lose its portion or its minimum for calories by leaving them out" {
  with_server(() => {
    (dee, ann) = two_days.with_approved()
    expect dee.put("/bands/k-5", k5(800, `,"portion":1.5,"min_calories":300`)).status() == 200
    expect dee.put("/bands/6-8", two_days.middle(800)).status() == 201

    before = scenarios.stored_rows()
    expect at_risk(dee.put("/bands/k-5", k5(800))) == `["min_calories","portion"]`
    expect ann.put("/bands/k-5", k5(800)).status() == 403
    wider = k5(800).replace(`"last_grade":5`, `"last_grade":6`)
    expect refusal(dee.put("/bands/k-5", wider)) == "409 grades_overlap"
    expect scenarios.stored_rows() == before

    expect dee.put("/bands/k-5", k5(800, `,"portion":1,"min_calories":0`)).status() == 200
    expect dee.put("/bands/k-5", k5(800)).status() == 200
  })
}

test "a null isn't a way to erase a field, and a recipe's other refusals come first" {
  with_server(() => {
    (dee, _) = two_days.with_approved()
    expect dee.put("/recipes/burger", recipe(400, 800, grains + large_portion)).status() == 200
    for more in [`,"portions":null`, `,"food_groups":null`, `,"Portions":{}`] {
      expect dee.put("/recipes/burger", renamed_burger(more)).status() == 400
    }

    for more in [`,"portion":null`, `,"min_calories":null`] {
      expect dee.put("/bands/k-5", k5(800, more)).status() == 400
    }

    misspelled = renamed_burger(`,"portions":{"k-6":1.5}`)
    expect refusal(dee.put("/recipes/burger", misspelled)) == "422 unknown_band"
  })
}
