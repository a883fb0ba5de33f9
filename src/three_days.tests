// An approved week of three days, whose band asks for grains and protein.
import server/scenarios { TestClient }
import ./district { cook, dietitian }
import ./requests { approve, week }

pub const protein_band = `
  {"first_grade":0,"last_grade":5,"daily_minimums":{"grains":1,"protein":2},
   "min_calories":400,"max_calories":700,"max_sodium_mg":800}
  `

pub fn recipe_with_groups(calories: Int, sodium_mg: Int, food_groups: Str) -> Text {
  `{"name":"Dish",`
    + "\"calories\":{calories},\"sodium_mg\":{sodium_mg},"
    + `"food_groups":{`
    + food_groups
    + "}}"
}

pub fn entree(sodium_mg: Int) -> Text {
  recipe_with_groups(400, sodium_mg, `"grains":2,"protein":2`)
}

pub fn side_apple(sodium_mg: Int) -> Text { recipe_with_groups(100, sodium_mg, `"fruit":0.5`) }

pub const three_day_plan = `
  {"days":[{"day":"monday","dishes":["pizza","apple"]},
    {"day":"tuesday","dishes":["apple","burger","apple"]},
    {"day":"wednesday","dishes":["pizza","apple"]}]}
  `

pub const three_days_served =
  "monday: pizza apple; tuesday: apple burger apple; wednesday: pizza apple"

// Returns a dietitian, and Oak's cook. The week is at revision 3, with 2200 of its 2400 mg of
// sodium.
pub fn with_three_days() -> (TestClient, TestClient) {
  (dee, ann) = (dietitian("dee"), cook("ann", "oak"))
  expect dee.put("/bands/k-5", protein_band).status() == 201
  for (id, body) in [
    ("tacos", entree(500)),
    ("pizza", entree(700)),
    ("burger", entree(800)),
    ("hot-dog", entree(900)),
    ("nachos", entree(1000)),
    ("chicken", recipe_with_groups(250, 400, `"protein":2`)),
    ("roll", recipe_with_groups(150, 200, `"grains":2`)),
    ("apple", side_apple(0)),
  ] {
    expect dee.put("/recipes/{id}", body).status() == 201
  }

  expect ann.put(week, three_day_plan).status() == 201
  expect approve(dee, ann.post("{week}/submit", "").int_at("revision")).status() == 200
  (dee, ann)
}
