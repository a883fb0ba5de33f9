// What a replacement should make of a week's days, for the claims to use. None of this is built,
// and it calls none of the code that it judges.
part of replacement

spec fn servings(dishes: [Dish], id: Slug) -> Int { dishes.count(dish => dish.id == id) }

spec fn mentions(ids: [Slug], id: Slug) -> Int { ids.count(one => one == id) }

spec fn has_enough(dishes: [Dish], ids: [Slug]) -> Bool {
  every id in ids { mentions(ids, id) <= servings(dishes, id) }
}

spec fn position(days: [Day], weekday: Weekday) -> Int? {
  days.find_where(day => day.weekday == weekday)
}

spec fn problem_in_week(days: [Day], change: DayChange, recipes: Recipes) -> Problem? {
  at = position(days, change.day) else return :not_on_menu
  problem_in_day(days[at].dishes, change, recipes)
}

spec fn problem_in_day(dishes: [Dish], change: DayChange, recipes: Recipes) -> Problem? {
  if not has_enough(dishes, change.remove) { return :not_on_menu }
  if any id in change.add { recipes.row(id) is none } { return :unknown_recipe }
  if 1 <= dishes.size - change.remove.size + change.add.size <= 20 { none } else { :day_size }
}

// Each id has taken away the first such serving that was left.
spec fn left_after(dishes: [Dish], ids: [Slug]) -> [Dish] {
  last = ids.last() else return dishes
  left = left_after(dishes, ids[..ids.size - 1])
  if left.find_where(dish => dish.id == last) is some(at) { left.without(at) } else { left }
}

// The added dishes have their stored figures, and start where the earliest removed one stood, or
// else at the end. Around them are the dishes that were left, just as they were.
spec fn is_changed(was: [Dish], now: [Dish], change: DayChange, recipes: Recipes) -> Bool {
  start = was.find_where(dish => change.remove.has(dish.id)) else was.size
  end = start + change.add.size
  end <= now.size
    and identical(now[..start] + now[end..], left_after(was, change.remove))
    and every i, id in change.add {
      now[start + i].id == id and identical(recipes.row(id), some(now[start + i].recipe))
    }
}

// The dishes that a change names in neither list.
spec fn unnamed(dishes: [Dish], change: DayChange) -> [Dish] {
  dishes.filter(dish => not change.remove.has(dish.id) and not change.add.has(dish.id))
}

spec fn is_short(short: Shortage, served: Day) -> Bool {
  (short.day is none or short.day == served.weekday) and servings(served.dishes, short.remove) > 0
}

// The change puts one serving of `add` in place of each of that day's servings of `remove`.
spec fn swaps_all(change: DayChange, served: Day, remove: Slug, add: Slug) -> Bool {
  change.day == served.weekday
    and change.remove.size == servings(served.dishes, remove)
    and change.add.size == change.remove.size
    and (every id in change.remove { id == remove })
    and every id in change.add { id == add }
}

proof fn unnamed_dishes_stay(dishes: [Dish], ids: [Slug], change: DayChange) {
  require every id in ids { change.remove.has(id) }
  claim identical(unnamed(left_after(dishes, ids), change), unnamed(dishes, change))

  if not ids.is_empty() { unnamed_dishes_stay(dishes, ids[..ids.size - 1], change) }
}

proof fn unnamed_middle(front: [Dish], middle: [Dish], back: [Dish], change: DayChange) {
  require every dish in middle { change.remove.has(dish.id) or change.add.has(dish.id) }
  claim identical(unnamed(front + middle + back, change), unnamed(front + back, change))
}

// The dishes ahead of the earliest removed one keep their places.
proof fn front_stays(dishes: [Dish], ids: [Slug], gap: Int) {
  require 0 <= gap <= dishes.size, every i in 0..gap { not ids.has(dishes[i].id) }
  claim gap <= left_after(dishes, ids).size
  claim every i in 0..gap { left_after(dishes, ids)[i].id == dishes[i].id }

  if not ids.is_empty() { front_stays(dishes, ids[..ids.size - 1], gap) }
}
