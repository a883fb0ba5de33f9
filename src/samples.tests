// Small values for the tests that need no server.
import ./compliance { Day, Days, Dish, NamedBand, Weekday }
import ./names { Slug }
import ./nutrition { Band, Figure, FoodGroups, Recipe }

// Half a cup of fruit a day, and an average of 550 to 650 calories and at most 1000 mg of sodium.
pub fn k5() -> NamedBand {
  rules = Band {
    first_grade: 0,
    last_grade: 5,
    daily_minimums: FoodGroups { fruit: 0.5 },
    min_calories: 550,
    max_calories: 650,
    max_sodium_mg: 1000,
  }

  NamedBand { id: "k-5", rules }
}

// By itself, the default dish is a day that meets k5's rules.
pub fn dish(
  id: Slug,
  calories: Figure = 600,
  sodium_mg: Figure = 900,
  fruit: Figure = 0.5,
) -> Dish {
  Dish {
    id,
    recipe: Recipe { name: "Dish", calories, sodium_mg, food_groups: FoodGroups { fruit } },
  }
}

// Serves one of these dishes on each day, starting on Monday.
pub fn days_of(dishes: [Dish]) -> Days {
  List.filled_by(dishes.size, i => Day { weekday: Weekday.all[i], dishes: [dishes[i]] })
}
