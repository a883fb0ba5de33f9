// Two bands, and weeks that serve a main dish and an apple each day. The older children get larger
// portions.
import server/scenarios { TestClient }
import ./bodies { BandBody, Groups, RecipeBody, no_portions, portion_for }
import ./compliance { Weekday }
import ./district { cook, dietitian }
import ./requests { approve, edit_recipe, put_band, put_recipe, week }

pub const young_band = BandBody {
  first_grade: 0,
  last_grade: 5,
  daily_minimums: Groups { fruit: 0.5, grains: 1 },
  min_calories: 550,
  max_calories: 650,
  max_sodium_mg: 1000,
}

pub const high_band = BandBody {
  first_grade: 9,
  last_grade: 12,
  portion: 1.25,
  daily_minimums: Groups { fruit: 1, grains: 2 },
  min_calories: 750,
  max_calories: 850,
  max_sodium_mg: 1200,
}

pub const apple = RecipeBody {
  name: "Apple",
  calories: 100,
  sodium_mg: 0,
  food_groups: Groups { fruit: 0.5 },
  portions: portion_for("9-12", 2),
}

// A main dish, which with an apple meets both bands' rules if its sodium is at most 960 mg.
pub fn main_dish(sodium_mg: Int) -> RecipeBody {
  RecipeBody { name: "Main", calories: 500, sodium_mg, food_groups: Groups { grains: 2 } }
}

// Enters two bands and a few recipes.
pub fn stock(dee: TestClient) {
  for reply in [
    put_band(dee, "k-5", young_band),
    put_band(dee, "9-12", high_band),
    put_recipe(dee, "apple", apple),
    put_recipe(dee, "pasta", main_dish(800)),
    put_recipe(dee, "rice", main_dish(700)),
    put_recipe(dee, "pizza", main_dish(1300)),
  ] {
    expect reply.status() is 200 | 201
  }
}

// Saves the apple without its portion for 9-12, so that the band can be removed.
pub fn drop_apple_portion(dee: TestClient) {
  edit_recipe(dee, "apple", RecipeBody { ..apple, portions: no_portions })
}

// Serves one of these main dishes and an apple on each day, starting on Monday.
pub fn plan_of(mains: [Str]) -> Text {
  days = List.filled_by(mains.size, i => {
    `{"day":"` + Weekday.all[i].name + `","dishes":["` + mains[i] + `","apple"]}`
  })

  `{"days":[` + days.join(",") + "]}"
}

// Returns the revision that's now waiting for a dietitian.
pub fn submit_mains(ann: TestClient, mains: [Str]) -> Int {
  expect ann.put(week, plan_of(mains)).status() is 200 | 201
  ann.post("{week}/submit", "").int_at("revision")
}

// Returns a dietitian, and a cook at Oak whose week has been approved with these main dishes.
pub fn with_approved_mains(mains: [Str]) -> (TestClient, TestClient) {
  (dee, ann) = (dietitian("dee"), cook("ann", "oak"))
  stock(dee)
  expect approve(dee, submit_mains(ann, mains)).status() == 200
  (dee, ann)
}
