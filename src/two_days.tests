// A week of tacos and pizza, whose band and recipes start with none of the fields that may be left
// out.
import server/scenarios { TestClient }
import ./bodies { BandBody, RecipeBody }
import ./district { cook, dietitian }
import ./requests { add_band, add_recipe, approve, next_week, week }

pub const plain_band = BandBody {
  first_grade: 0,
  last_grade: 5,
  max_calories: 700,
  max_sodium_mg: 800,
}

// The same limits, for grades 6 to 8. The week starts without it.
pub const middle_band = BandBody { ..plain_band, first_grade: 6, last_grade: 8 }

pub fn plain_dish(sodium_mg: Int) -> RecipeBody { RecipeBody { calories: 400, sodium_mg } }

pub const two_day_plan =
  `{"days":[{"day":"monday","dishes":["tacos"]},{"day":"tuesday","dishes":["pizza"]}]}`

// Returns a dietitian, and Oak's cook. The week is at revision 3, and averages 600 of its 800 mg of
// sodium.
pub fn with_two_days() -> (TestClient, TestClient) {
  (dee, ann) = (dietitian("dee"), cook("ann", "oak"))
  add_band(dee, "k-5", plain_band)
  for (id, sodium_mg) in [("tacos", 500), ("pizza", 700), ("burger", 800), ("hot-dog", 900)] {
    add_recipe(dee, id, plain_dish(sodium_mg))
  }

  expect ann.put(week, two_day_plan).status() == 201
  expect approve(dee, ann.post("{week}/submit", "").int_at("revision")).status() == 200
  (dee, ann)
}

// Returns a dietitian, and a cook whose draft of the next week another cook has replaced with
// revision 2.
pub fn with_redrafted() -> (TestClient, TestClient) {
  (dee, ann) = with_two_days()
  expect ann.put(next_week, two_day_plan).status() == 201
  redraft = `{"days":[{"day":"monday","dishes":["burger"]},{"day":"tuesday","dishes":["pizza"]}]}`
  expect cook("cy", "oak").put(next_week, redraft).status() == 200
  (dee, ann)
}
