import ./nutrition { Band }
import ./samples { days_of, dish, k5 }

const monday = Slot { day: 0, dish: 0 }
const tuesday = Slot { day: 1, dish: 0 }

// Each of its two days is 100 mg under the limit on sodium.
fn two_days() -> Week { Week.new(days_of([dish("a"), dish("b")]), [k5()]) }

// Stores the usual dishes' recipes, and then those of `others`.
fn recipes(others: [Dish] = []) -> Recipes {
  var stored: Recipes = store.Table()
  for id in ["a", "b", "c", "salty"] { stored.put(id, dish("a").recipe) }
  for other in others { stored.put(other.id, other.recipe) }
  stored
}

// Swaps one dish, as `workflow.substitute` does.
fn Week.swap(edit self, slot: Slot, added: Dish, current_bands: [NamedBand], stored: Recipes) {
  @serve(with_dish(@days, slot, added), current_bands, stored)
}

fn too_salty(limit: compliance.Amount, by: compliance.Amount) -> Violation {
  Violation { band: "k-5", rule: :max_sodium, limit, actual: limit + by, by }
}

test "a swap is judged along with all the earlier ones" {
  salty = dish("salty", sodium_mg: 1050)
  var week = two_days()
  week.swap(tuesday, salty, [k5()], recipes())

  after_one = copy week
  expect week.swap(monday, salty, [k5()], recipes()) fails BrokenRules {
    violations: [_],
    newer: [],
  }

  expect week == after_one

  // Taking the first one back makes room for the second.
  week.swap(tuesday, dish("b"), [k5()], recipes())
  week.swap(monday, salty, [k5()], recipes())
  expect week.days == days_of([salty, dish("b")])
}

// Returns why swapping in Monday's dish with this much sodium is refused, under a newer limit.
fn refusal(sodium_mg: nutrition.Figure, newer_limit: nutrition.Figure) -> BrokenRules? {
  edited = NamedBand { id: "k-5", rules: Band { ..k5().rules, max_sodium_mg: newer_limit } }
  added = dish("c", sodium_mg: sodium_mg)
  var week = two_days()
  week.swap(monday, added, [edited], recipes([added])) catch broken { return broken }

  none
}

test "a swap has to meet a band both as it was approved and as it is now" {
  expect refusal(1000, newer_limit: 950) is none
  expect refusal(1002, newer_limit: 950)
    == BrokenRules { violations: [], newer: [too_salty(950, 1)] }
  expect refusal(1102, newer_limit: 2000) == BrokenRules { violations: [too_salty(1000, 1)] }
}

test "a dish is found on the day that's named, and no other" {
  expect two_days().find(:tuesday, "b") == tuesday
  expect two_days().find(:tuesday, "a") is none
  expect two_days().find(:friday, "a") is none
}

// Without Monday, it's too salty.
fn uneven_days() -> Days {
  days_of([dish("a", 600, 800), dish("b", 600, 1000), dish("c", 600, 1100)])
}

test "a cancellation takes away one day, and never the last" {
  days = uneven_days()
  var week = Week.new(days, [k5()])
  week.cancel(:tuesday, [k5()], recipes())
  expect week.days == [days[0], days[2]] and week.days_as_approved() == days
  week.cancel(:wednesday, [k5()], recipes())

  expect week.cancel(:monday, [k5()], recipes()) fails BadDay.last_day
  expect week.cancel(
    each(Weekday.tuesday, Weekday.friday),
    [k5()],
    recipes(),
  ) fails BadDay.not_on_menu
  expect week.days == [days[0]]
}

// Returns why cancelling Monday is refused, under a newer limit on sodium.
fn cancellation_refusal(newer_limit: nutrition.Figure) -> BrokenRules? {
  edited = NamedBand { id: "k-5", rules: Band { ..k5().rules, max_sodium_mg: newer_limit } }
  dishes = [dish("a", 600, 700), dish("b"), dish("c", 600, 1100)]
  var week = Week.new(days_of(dishes), [k5()])
  before = copy week
  week.cancel(:monday, [edited], recipes(dishes)) catch BrokenRules(broken) {
    expect week == before
    return broken
  }

  none
}

test "the days that are left have to meet the bands that the week was approved under" {
  var week = Week.new(uneven_days(), [k5()])
  expect week.cancel(:monday, [], recipes()) fails BrokenRules { violations: [_], newer: [] }
  expect week.days == uneven_days()
}

test "a newer limit only stands in a cancellation's way if the week has met it so far" {
  // The average goes from 900 to 1000 mg.
  expect cancellation_refusal(newer_limit: 1000) is none
  expect cancellation_refusal(newer_limit: 900)
    == BrokenRules { violations: [], newer: [too_salty(900, 100)] }
  expect cancellation_refusal(newer_limit: 899) is none
}

// The module's own code never builds this. It's for testing that the store would refuse it.
pub fn too_salty_week() -> Week {
  Week { days: days_of([dish("a", sodium_mg: 1001)]), bands: [k5()] }
}
