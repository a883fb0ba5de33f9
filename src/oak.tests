// Oak's approved week, for the tests of a missed delivery or a snow day.
import server/scenarios { Reply, TestClient }
import ./district { cook, dietitian }
import ./requests { approve, week }

pub const k5 = `
  {"first_grade":0,"last_grade":5,"daily_minimums":{"grains":1,"protein":2},
   "min_calories":400,"max_calories":700,"max_sodium_mg":800}
  `

pub fn recipe(calories: Int, sodium_mg: Int, food_groups: Str) -> Text {
  `{"name":"Dish",`
    + "\"calories\":{calories},\"sodium_mg\":{sodium_mg},"
    + `"food_groups":{`
    + food_groups
    + "}}"
}

pub fn main_dish(sodium_mg: Int) -> Text { recipe(400, sodium_mg, `"grains":2,"protein":2`) }

pub fn apple(sodium_mg: Int) -> Text { recipe(100, sodium_mg, `"fruit":0.5`) }

pub const plan = `
  {"days":[{"day":"monday","dishes":["pizza","apple"]},
    {"day":"tuesday","dishes":["apple","burger","apple"]},
    {"day":"wednesday","dishes":["pizza","apple"]}]}
  `

pub const as_approved = "monday: pizza apple; tuesday: apple burger apple; wednesday: pizza apple"

// Returns a dietitian, and Oak's cook. The week is at revision 3, with 2200 of its 2400 mg of
// sodium.
pub fn with_approved() -> (TestClient, TestClient) {
  (dee, ann) = (dietitian("dee"), cook("ann", "oak"))
  expect dee.put("/bands/k-5", k5).status() == 201
  for (id, body) in [
    ("tacos", main_dish(500)),
    ("pizza", main_dish(700)),
    ("burger", main_dish(800)),
    ("hot-dog", main_dish(900)),
    ("nachos", main_dish(1000)),
    ("chicken", recipe(250, 400, `"protein":2`)),
    ("roll", recipe(150, 200, `"grains":2`)),
    ("apple", apple(0)),
  ] {
    expect dee.put("/recipes/{id}", body).status() == 201
  }

  expect ann.put(week, plan).status() == 201
  expect approve(dee, ann.post("{week}/submit", "").int_at("revision")).status() == 200
  (dee, ann)
}
