import server/store
import ./compliance { Day }
import ./samples { dish }

// Every stored recipe has 1 mg of sodium, where the dishes that are already served have more.
fn recipes() -> Recipes {
  var stored: Recipes = store.Table()
  for id in ["a", "b", "c", "x", "y"] { stored.put(id, dish("a", sodium_mg: 1).recipe) }
  stored
}

// Tuesday comes first, and its two servings of a have different figures.
fn days() -> Days {
  [
    Day { weekday: :tuesday, dishes: [dish("a", sodium_mg: 5), dish("b"), dish("a"), dish("c")] },
    Day { weekday: :monday, dishes: [dish("b")] },
  ]
}

fn tuesday_after(remove: Servings, add: Servings) -> Text {
  changed = apply(days(), [DayChange { day: :tuesday, remove, add }], recipes())
  expect changed.size == 2 and changed[1] == days()[1]
  changed[0].dishes.map(dish => Text(dish.id)).join("")
}

test "each id takes away one serving, the first that's left" {
  expect tuesday_after(["a"], []) == "bac"
  expect tuesday_after(["a", "a"], []) == "bc"
  expect tuesday_after(["c", "a", "b"], []) == "a"
}

test "added dishes go where the earliest removed one stood, or else at the end" {
  expect tuesday_after(["b"], ["y", "x"]) == "ayxac"
  expect tuesday_after(["c", "b"], ["x"]) == "axa"
  expect tuesday_after(["b", "c"], ["x"]) == "axa"
  expect tuesday_after(["c"], ["x", "x"]) == "abaxx"
  expect tuesday_after(["c", "a", "b", "a"], ["x"]) == "x"
  expect tuesday_after([], ["y", "a"]) == "abacya"
}

test "added dishes have the stored figures, and those that stay keep theirs" {
  changes: DayChanges = [
    DayChange { day: :monday, add: ["b"] },
    DayChange { day: :tuesday, remove: ["a"] },
  ]
  expect apply(days(), changes, recipes()) == [
    Day { weekday: :tuesday, dishes: [dish("b"), dish("a"), dish("c")] },
    Day { weekday: :monday, dishes: [dish("b"), dish("b", sodium_mg: 1)] },
  ]
}

fn refusal(changes: DayChanges) -> BadChange? {
  _ = apply(days(), changes, recipes()) catch bad { return bad }
  none
}

fn monday_problem(remove: Servings, add: Servings) -> Problem? {
  refusal([DayChange { day: :monday, remove, add }])?.problem
}

test "a change is checked for its servings, then its recipes, and then the day's size" {
  too_many: Servings = List.filled(20, "cake")
  expect monday_problem(["b", "b"], too_many) == :not_on_menu
  expect monday_problem([], too_many) == :unknown_recipe
  expect monday_problem([], List.filled(20, "x")) == :day_size
  expect monday_problem(["b"], []) == :day_size
  expect monday_problem(["b"], List.filled(20, "x")) is none
}

test "the first change that can't be made is the one that's refused" {
  (friday, monday) =
    (DayChange { day: :friday, add: ["a"] }, DayChange { day: :monday, remove: ["b"] })
  expect refusal([friday, monday]) == BadChange { day: :friday, problem: :not_on_menu }
  expect refusal([monday, friday]) == BadChange { day: :monday, problem: :day_size }
}
