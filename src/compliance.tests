import ./samples { days_of, dish, k5 }

// Returns each rule that these one-dish days break for k5, and by how much.
fn misses(dishes: [Dish]) -> List<(Rule, Amount)> {
  violations(days_of(dishes), [k5()]).map(violation => (violation.rule, violation.by))
}

test "a week that's exactly on a limit meets it" {
  expect misses([dish("a", calories: each(550, 650), sodium_mg: 1000, fruit: 0.5)]) == []
}

test "a week that's just past a limit breaks it" {
  expect misses([dish("a", calories: 549.999)]) == [(:min_calories, 0.001)]
  expect misses([dish("a", calories: 650.001)]) == [(:max_calories, 0.001)]
  expect misses([dish("a", sodium_mg: 1000.001)]) == [(:max_sodium, 0.001)]
  expect misses([dish("a", fruit: 0.499)]) == [(:daily_minimum(:monday, :fruit), 0.001)]
}

test "days make up for each other in an average, but not in a minimum" {
  rich = dish("rich", calories: 800, sodium_mg: 1500, fruit: 5)
  plain = dish("plain", calories: 400, sodium_mg: 500, fruit: 0.125)
  expect misses([rich, plain]) == [(:daily_minimum(:tuesday, :fruit), 0.375)]
}

test "a short week is averaged over the days that are served" {
  salty = dish("salty", sodium_mg: 1300)
  expect misses([salty, dish("a"), dish("a"), dish("a")]) == []
  expect misses([salty, dish("a"), dish("a")]) == [(:max_sodium, 33.33334)]
}

test "the smallest miss isn't rounded away" {
  var crumb = dish("crumb", calories: 0, sodium_mg: 0.001)
  crumb.recipe.portions["k-5"] = 0.01
  var days = days_of(List.filled(7, dish("a", sodium_mg: 1000)))
  days[6].dishes.push(crumb)
  expect violations(days, [k5()]).map(violation => violation.by) == [0.00001]
}

test "each band is judged by its own portions" {
  big = NamedBand { id: "9-12", rules: Band { ..k5().rules, portion: 1.25 } }
  var stew = dish("stew")
  expect violations(days_of([stew]), [k5(), big]) == [
    Violation { band: "9-12", rule: :max_calories, limit: 650, actual: 750, by: 100 },
    Violation { band: "9-12", rule: :max_sodium, limit: 1000, actual: 1125, by: 125 },
  ]

  stew.recipe.portions["9-12"] = 1.05
  expect violations(days_of([stew]), [k5(), big]) == []
}

test "the largest figures don't overflow" {
  most = dish("most", calories: 100_000, sodium_mg: 100_000, fruit: 100_000)
  days = Weekday.all.map(weekday => Day { weekday, dishes: List.filled(20, most) })
  band = NamedBand { id: "all", rules: Band { ..k5().rules, portion: 10 } }
  expect violations(days, [band]).map(violation => violation.actual) == [20_000_000, 20_000_000]
}
