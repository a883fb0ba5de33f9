// Recipes and grade bands, as dietitians enter them. Every number is an exact decimal.
import json { Json }
import server/store
import ./names { Name, Slug }

// Three places hold an eighth of a cup.
pub type Thousandths = Decimal(3)
pub type Figure = Thousandths where 0 <= it <= 100_000

// A number of servings.
pub type Hundredths = Decimal(2)
pub type Portion = Hundredths where 0 < it <= 10

// How much of each food group. Dietitians choose each group's unit, such as cups or ounces, and
// use it in both recipes and bands.
pub data FoodGroups {
  fruit: Figure = 0,
  vegetables: Figure = 0,
  grains: Figure = 0,
  protein: Figure = 0,
  milk: Figure = 0,
}

// The figures are for one serving.
pub data Recipe {
  name: Name,
  calories: Figure,
  sodium_mg: Figure,
  food_groups: FoodGroups = FoodGroups {},
  // The bands that get another portion of this dish than their usual one.
  portions: Map<Slug, Portion> = Map(),
}

pub Recipe is Json

pub type Recipes = store.Table<Text, Recipe>

// Pre-kindergarten is -1, and kindergarten is 0.
pub type Grade = Int where -1 <= it <= 12

// The limits on calories and sodium are for the week's average day.
pub data Band {
  first_grade: Grade,
  last_grade: Grade,
  portion: Portion = 1,
  daily_minimums: FoodGroups,
  min_calories: Figure = 0,
  max_calories: Figure,
  max_sodium_mg: Figure,
}
  where first_grade <= last_grade, "first_grade can't be after last_grade",
    min_calories <= max_calories, "min_calories can't be over max_calories"

pub Band is Json

pub fn Band.shares_a_grade(self, other: Band) -> Bool {
  claim result
    == any grade in @first_grade..=@last_grade { other.first_grade <= grade <= other.last_grade }

  @first_grade <= other.last_grade and other.first_grade <= @last_grade
}
