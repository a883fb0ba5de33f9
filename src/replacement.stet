// A change to several dishes on several days, and what it makes of a week's days. Whether the
// result meets the bands' rules is for approved.stet to judge.
part replacement_spec

import json { Json }
import server/http
import ./compliance { Day, Days, Dish, Dishes, Weekday }
import ./names { Comment, Slug }
import ./nutrition { Recipes }

// Each id stands for one serving.
pub type Servings = List<Slug> where it.size <= 20, "can't have over 20 dishes"

pub data DayChange { day: Weekday, remove: Servings = [], add: Servings = [] }
  where not remove.is_empty() or not add.is_empty(), "must remove or add a dish",
    not remove.any(id => add.has(id)), "can't both remove and add the same dish"

pub type DayChanges = List<DayChange>
  where 1 <= it.size <= 7, "must have 1 to 7 changes",
    has_no_repeats(it), "can't have the same day twice"

fn has_no_repeats(changes: [DayChange]) -> Bool {
  changes.all(one => changes.count(other => other.day == one.day) == 1)
}

pub data Replacement { changes: DayChanges, reason: Comment? = none }
pub Replacement is Json

// Why one day's change can't be made.
pub type Problem = not_on_menu | unknown_recipe | day_size
pub data BadChange { day: Weekday, problem: Problem }

// Makes each change in turn, or fails with `BadChange` at the first that can't be made.
pub fn apply(days: Days, changes: DayChanges, recipes: Recipes) -> Days {
  claim succeeds == every change in changes { problem_in_week(days, change, recipes) is none }
  claim if fails BadChange(bad) {
    any i, change in changes {
      change.day == bad.day
        and problem_in_week(days, change, recipes) == bad.problem
        and every j in 0..i { problem_in_week(days, changes[j], recipes) is none }
    }
  }

  // Every change is made.
  claim if succeeds {
    result.size == days.size and every change in changes {
      position(days, change.day) is some(i)
        and is_changed(days[i].dishes, result[i].dishes, change, recipes)
    }
  }

  // The days keep their order, and one that no change names is as it was.
  claim if succeeds {
    every i, day in days {
      result[i].weekday == day.weekday
        and (identical(result[i], day) or any change in changes { change.day == day.weekday })
    }
  }

  var changed = copy days
  for change in changes {
    at = days.find_where(day => day.weekday == change.day)
      else fail BadChange { day: change.day, problem: :not_on_menu }
    changed[at].dishes = apply_to_day(days[at].dishes, change, recipes)
  }

  changed
}

fn apply_to_day(dishes: Dishes, change: DayChange, recipes: Recipes) -> Dishes {
  claim succeeds == (problem_in_day(dishes, change, recipes) is none)
  claim if fails BadChange(bad) {
    bad.day == change.day and problem_in_day(dishes, change, recipes) == bad.problem
  }

  claim if succeeds { is_changed(dishes, result, change, recipes) }

  // No serving is lost or gained unless it's named, and the other dishes keep their order and
  // figures.
  claim if succeeds {
    every id: Slug {
      servings(result, id)
        == servings(dishes, id) - mentions(change.remove, id) + mentions(change.add, id)
    }
  }

  claim if succeeds { identical(unnamed(result, change), unnamed(dishes, change)) }

  day = change.day
  kept = take_away(dishes, change.remove) else fail BadChange { day, problem: :not_on_menu }
  added = change.add.map(id => {
    Dish { id, recipe: recipes.get(id) else fail BadChange { day, problem: :unknown_recipe } }
  })

  gap = dishes.find_where(dish => change.remove.has(dish.id)) else dishes.size
  proof front_stays(dishes, change.remove, gap)
  proof unnamed_dishes_stay(dishes, change.remove, change)
  proof unnamed_middle(kept[..gap], added, kept[gap..], change)
  prove identical(kept[..gap] + kept[gap..], kept[..])
  Dishes.of(kept[..gap] + added + kept[gap..]) else fail BadChange { day, problem: :day_size }
}

// Each id takes away the first such serving that's left. Returns none if there are too few.
fn take_away(dishes: [Dish], ids: [Slug]) -> List<Dish>? {
  claim (result is not none) == has_enough(dishes, ids)
  claim if result is some(kept) {
    identical(kept[..], left_after(dishes, ids))
      and kept.size == dishes.size - ids.size
      and every id: Slug {
        servings(kept, id) == servings(dishes, id) - mentions(ids, id)
      }
  }

  var left: List<Dish> = copy dishes
  for done, id in ids {
    invariant every other: Slug {
      servings(left, other) == servings(dishes, other) - mentions(ids[..done], other)
    }

    left.remove(try left.find_where(dish => dish.id == id))
  }

  left
}

// Every serving of a dish on one day, or with no day in the whole week.
pub data Shortage { remove: Slug, day: Weekday? }
pub Shortage is http.Query { null_is_none = false }

pub fn Shortage.servings_on(self, served: Day) -> Size {
  if @day is some(named) and named != served.weekday { return 0 }
  served.dishes.count(dish => dish.id == @remove)
}

// Returns the changes that put `add` in place of each of those servings.
pub fn Shortage.one_for_one(self, days: Days, add: Slug) -> DayChanges {
  require add != @remove

  // Each day with such servings has a change for all of them, and there's no other change.
  claim every served in days {
    if is_short(self, served) {
      any change in result { swaps_all(change, served, @remove, add) }
    }
  }

  claim every change in result {
    any served in days {
      is_short(self, served) and swaps_all(change, served, @remove, add)
    }
  }

  days.filter_map(served => {
    count = @servings_on(served)
    if count == 0 { return none }
    DayChange {
      day: served.weekday,
      remove: List.filled(count, @remove),
      add: List.filled(count, add),
    }
  })
}
