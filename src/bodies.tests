// The bodies that tests send to save a band or a recipe. A field that's none is left out. These are
// looser than the program's own types, so that a test can also send what has to be refused.
import json { Json }

pub data Groups { fruit: F64? = none, grains: F64? = none, protein: F64? = none }

pub data BandBody {
  first_grade: Int,
  last_grade: Int,
  portion: F64? = none,
  daily_minimums: Groups = Groups {},
  min_calories: Int? = none,
  max_calories: Int,
  max_sodium_mg: Int,
}

pub BandBody is Json

pub data RecipeBody {
  name: Text = "Dish",
  calories: Int,
  sodium_mg: Int,
  food_groups: Groups? = none,
  portions: Portions? = none,
}

pub RecipeBody is Json

pub type Portions = Map<Text, F64>

// This is sent as `{}`, which clears a recipe's portions.
pub const no_portions: Portions = Map()

pub fn portion_for(band_id: Text, servings: F64) -> Portions { Map.of_pairs([(band_id, servings)]) }

// Sets one field of any body to a value that's written as JSON.
pub fn with_field(body: Str, name: Str, value: Str) -> Text {
  var tree = json.parse(body).tree()
  _ = tree.put(name, json.parse(value).tree())
  tree.json()
}

pub fn without_fields(body: Str, names: [Text]) -> Text {
  var tree = json.parse(body).tree()
  for name in names { _ = tree.remove(name) }
  tree.json()
}
