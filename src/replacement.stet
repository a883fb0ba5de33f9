// A change to several dishes on several days, and what it makes of a week's days. Whether the
// result meets the bands' rules is for approved.stet to judge.
import json { Json }
import server/http
import ./compliance { Day, Days, Dish, Dishes, Weekday }
import ./names { Comment, Slug }
import ./nutrition { Recipes }

// Each id stands for one serving.
pub type Servings = List<Slug> where it.size <= 20, "can't have over 20 dishes"

pub data DayChange { day: Weekday, remove: Servings = [], add: Servings = [] }
  where not remove.is_empty() or not add.is_empty(), "must remove or add a dish",
    not remove.any(id => add.has(id)), "can't both remove and add the same dish"

pub type DayChanges = List<DayChange>
  where 1 <= it.size <= 7, "must have 1 to 7 changes",
    has_no_repeats(it), "can't have the same day twice"

fn has_no_repeats(changes: [DayChange]) -> Bool {
  changes.all(one => changes.count(other => other.day == one.day) == 1)
}

pub data Replacement { changes: DayChanges, reason: Comment? = none }
pub Replacement is Json

// Why one day's change can't be made.
pub type Problem = not_on_menu | unknown_recipe | day_size
pub data BadChange { day: Weekday, problem: Problem }

// Makes each change in turn, or fails with `BadChange` at the first that can't be made.
pub fn apply(days: Days, changes: [DayChange], recipes: Recipes) -> Days {
  var changed = copy days
  for change in changes {
    at = days.find_where(day => day.weekday == change.day)
      else fail BadChange { day: change.day, problem: :not_on_menu }
    changed[at].dishes = apply_to_day(days[at].dishes, change, recipes)
  }

  changed
}

fn apply_to_day(dishes: Dishes, change: DayChange, recipes: Recipes) -> Dishes {
  day = change.day
  kept = take_away(dishes, change.remove) else fail BadChange { day, problem: :not_on_menu }
  added = change.add.map(id => {
    Dish { id, recipe: recipes.get(id) else fail BadChange { day, problem: :unknown_recipe } }
  })

  gap = dishes.find_where(dish => change.remove.has(dish.id)) else dishes.size
  Dishes.of(kept[..gap] + added + kept[gap..]) else fail BadChange { day, problem: :day_size }
}

// Each id takes away the first such serving that's left. Returns none if there are too few.
fn take_away(dishes: [Dish], ids: [Slug]) -> List<Dish>? {
  var left: List<Dish> = copy dishes
  for id in ids { left.remove(try left.find_where(dish => dish.id == id)) }
  left
}

// Every serving of a dish on one day, or with no day in the whole week.
pub data Shortage { remove: Slug, day: Weekday? }
pub Shortage is http.Query { null_is_none = false }

pub fn Shortage.servings_on(self, served: Day) -> Size {
  if @day is some(named) and named != served.weekday { return 0 }
  served.dishes.count(dish => dish.id == @remove)
}

// Returns the changes that put `add` in place of each of those servings.
pub fn Shortage.one_for_one(self, days: Days, add: Slug) -> List<DayChange> {
  require add != @remove

  days.filter_map(served => {
    count = @servings_on(served)
    if count == 0 { return none }
    DayChange {
      day: served.weekday,
      remove: List.filled(count, @remove),
      add: List.filled(count, add),
    }
  })
}
