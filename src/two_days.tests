// A week of tacos and pizza, whose band and recipes start with none of the fields that may be left
// out. In each helper, `more` is any other fields, each after a comma.
import server/scenarios { TestClient }
import ./district { cook, dietitian }
import ./requests { approve, week }

pub fn plain_band(max_sodium_mg: Int, more: Str = "") -> Text {
  `{"first_grade":0,"last_grade":5,"daily_minimums":{},"max_calories":700,"max_sodium_mg":`
    + "{max_sodium_mg}{more}}"
}

// A band like that, for grades 6 to 8.
pub fn middle_band(max_sodium_mg: Int) -> Text {
  plain_band(max_sodium_mg)
    .replace(`"first_grade":0,"last_grade":5`, `"first_grade":6,"last_grade":8`)
}

pub fn recipe(calories: Int, sodium_mg: Int, more: Str = "") -> Text {
  `{"name":"Dish",` + "\"calories\":{calories},\"sodium_mg\":{sodium_mg}{more}}"
}

pub const two_day_plan =
  `{"days":[{"day":"monday","dishes":["tacos"]},{"day":"tuesday","dishes":["pizza"]}]}`

// Returns a dietitian, and Oak's cook. The week is at revision 3, and averages 600 of its 800 mg of
// sodium.
pub fn with_two_days() -> (TestClient, TestClient) {
  (dee, ann) = (dietitian("dee"), cook("ann", "oak"))
  expect dee.put("/bands/k-5", plain_band(800)).status() == 201
  for (id, sodium_mg) in [("tacos", 500), ("pizza", 700), ("burger", 800), ("hot-dog", 900)] {
    expect dee.put("/recipes/{id}", recipe(400, sodium_mg)).status() == 201
  }

  expect ann.put(week, two_day_plan).status() == 201
  expect approve(dee, ann.post("{week}/submit", "").int_at("revision")).status() == 200
  (dee, ann)
}
