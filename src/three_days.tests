// An approved week of three days, whose band asks for grains and protein.
import server/scenarios { TestClient }
import ./bodies { BandBody, Groups, RecipeBody }
import ./district { cook, dietitian }
import ./requests { add_band, add_recipe, approve, change, week }

pub const protein_band = BandBody {
  first_grade: 0,
  last_grade: 5,
  daily_minimums: Groups { grains: 1, protein: 2 },
  min_calories: 400,
  max_calories: 700,
  max_sodium_mg: 800,
}

// By itself, an entree meets the band's daily minimums.
pub fn entree(sodium_mg: Int) -> RecipeBody {
  RecipeBody { calories: 400, sodium_mg, food_groups: Groups { grains: 2, protein: 2 } }
}

pub const side_apple = RecipeBody {
  calories: 100,
  sodium_mg: 0,
  food_groups: Groups { fruit: 0.5 },
}

pub const three_day_plan = `
  {"days":[{"day":"monday","dishes":["pizza","apple"]},
    {"day":"tuesday","dishes":["apple","burger","apple"]},
    {"day":"wednesday","dishes":["pizza","apple"]}]}
  `

pub const three_days_served =
  "monday: pizza apple; tuesday: apple burger apple; wednesday: pizza apple"

// Returns a dietitian, and Oak's cook. The week is at revision 3, with 2200 of its 2400 mg of
// sodium.
pub fn with_three_days() -> (TestClient, TestClient) {
  (dee, ann) = (dietitian("dee"), cook("ann", "oak"))
  add_band(dee, "k-5", protein_band)
  for (id, body) in [
    ("tacos", entree(500)),
    ("pizza", entree(700)),
    ("burger", entree(800)),
    ("hot-dog", entree(900)),
    ("nachos", entree(1000)),
    ("chicken", RecipeBody { calories: 250, sodium_mg: 400, food_groups: Groups { protein: 2 } }),
    ("roll", RecipeBody { calories: 150, sodium_mg: 200, food_groups: Groups { grains: 2 } }),
    ("apple", side_apple),
  ] {
    add_recipe(dee, id, body)
  }

  expect ann.put(week, three_day_plan).status() == 201
  expect approve(dee, ann.post("{week}/submit", "").int_at("revision")).status() == 200
  (dee, ann)
}

// Monday's change would be too salty without Wednesday's.
pub fn nachos_and_tacos() -> List<Text> {
  [change("monday", ["pizza"], ["nachos"]), change("wednesday", ["pizza"], ["tacos"])]
}
