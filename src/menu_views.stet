// Menus as callers see them, with each band's totals and the rules that they break.
import format { Flat }
import json { Json }
import time { Date }
import ./approved { BrokenRules, Week }
import ./compliance { Amount, Day, Days, Dish, FoodGroup, NamedBand, Nutrient, Violation, Weekday }
import ./menu { Cancellation, Event, Menu, Plan, Status, Substitution }
import ./nutrition { Band, Recipe }
import ./replacement { BadChange, Problem, Replacement }
import ./state { MenuKey, State }

pub data Summary { school: Text, week: Date, revision: Int, status: Status }
pub Summary is Json

pub fn summary(key: MenuKey, shown: Menu) -> Summary {
  Summary { school: key.0, week: key.1, revision: shown.revision, status: shown.stage.status() }
}

pub data MenuView {
  summary: Flat<Summary>,
  comment: Text?,
  changed_since_approval: Changes?,
  days: List<DayView>,
  bands: List<BandView>,
  violations: List<ViolationView>,
}

pub MenuView is Json

pub data DayView { day: Weekday, dishes: List<DishView> }
pub data DishView { id: Text, recipe: Flat<Recipe> }

pub fn view(state: State, key: MenuKey, shown: Menu) -> MenuView {
  (days, bands) = match shown.stage {
    :draft(plan) | :submitted(plan) | :sent_back(plan, _) =>
      (state.days_for(plan), state.current_bands())
    :approved(week) => (copy week.days, copy week.bands)
  }

  newer: List<Violation> = if shown.stage is :approved(week) {
    week.newer_violations(days, state.current_bands(), state.recipes)
  } else {
    []
  }

  MenuView {
    summary: Flat(summary(key, shown)),
    comment: if shown.stage is :sent_back(_, comment) { comment } else { none },
    changed_since_approval: if shown.stage is :approved(week) {
      changes(state, week)
    } else {
      none
    },
    days: days.map(day_view),
    bands: bands.map(band => band_view(days, band)),
    violations: compliance.violations(days, bands).map(violation_view) + newer.map(newer_view),
  }
}

// The recipes and bands that now differ from an approved week's copies of them.
pub data Changes { recipes: List<Text>, bands: List<Text> }

fn changes(state: State, week: Week) -> Changes {
  var recipes = Set<Text>(), bands = Set<Text>()
  for day in week.days {
    for dish in day.dishes {
      if has_changed(state, week, dish) { recipes.add(dish.id) }
    }
  }

  current = state.current_bands()
  for band in week.bands + current {
    if not (week.bands.has(band) and current.has(band)) { bands.add(band.id) }
  }

  Changes { recipes: recipes.keys().sorted(), bands: bands.keys().sorted() }
}

// A dish that's swapped out and back has a fresh copy, so the approved copy is compared too.
fn has_changed(state: State, week: Week, dish: Dish) -> Bool {
  state.recipes.get(dish.id) != dish.recipe or week.days_as_approved().any(day => {
    day.dishes.any(original => original.id == dish.id and original.recipe != dish.recipe)
  })
}

fn day_view(day: Day) -> DayView {
  dishes = day.dishes.map(dish => DishView { id: dish.id, recipe: Flat(dish.recipe) })
  DayView { day: day.weekday, dishes }
}

// What one child in the band is served.
pub data BandView {
  id: Text,
  rules: Band,
  average_calories: Amount,
  average_sodium_mg: Amount,
  days: List<DayTotals>,
}

pub data DayTotals {
  day: Weekday,
  calories: Amount,
  sodium_mg: Amount,
  food_groups: Map<Text, Amount>,
}

fn band_view(days: Days, band: NamedBand) -> BandView {
  BandView {
    id: band.id,
    rules: band.rules,
    average_calories: average(days, band, :calories),
    average_sodium_mg: average(days, band, :sodium),
    days: days.map(day => day_totals(day, band)),
  }
}

fn average(days: Days, band: NamedBand, nutrient: Nutrient) -> Amount {
  compliance.week_total(days, band, nutrient).div(days.size, :half_even)
}

fn day_totals(day: Day, band: NamedBand) -> DayTotals {
  DayTotals {
    day: day.weekday,
    calories: compliance.day_total(day, band, :calories),
    sodium_mg: compliance.day_total(day, band, :sodium),
    food_groups: Map.of(FoodGroup.all, group => {
      (Text(group.name), compliance.day_total(day, band, :food(group)))
    }),
  }
}

// Each is named after the field of the band that sets its limit.
pub type RuleName = daily_minimums | min_calories | max_calories | max_sodium_mg

pub data ViolationView {
  band: Text,
  rule: RuleName,
  day: Weekday? = none,
  food_group: FoodGroup? = none,
  limit: Amount,
  actual: Amount,
  by: Amount,
  is_newer_rule: Bool? = none,
}

// The view has the violation's band, rule and amounts.
spec fn shows(shown: ViolationView, violation: Violation) -> Bool {
  shown.band == violation.band
    and (shown.limit, shown.actual, shown.by) == (violation.limit, violation.actual, violation.by)
    and match (shown.rule, shown.day, shown.food_group) {
      (:daily_minimums, some(day), some(group)) => violation.rule == :daily_minimum(day, group)
      (:min_calories, none, none) => violation.rule is :min_calories
      (:max_calories, none, none) => violation.rule is :max_calories
      (:max_sodium_mg, none, none) => violation.rule is :max_sodium
      else => false
    }
}

fn violation_view(violation: Violation) -> ViolationView {
  claim shows(result, violation)

  Violation { band, rule, limit, actual, by } = violation
  match rule {
    :daily_minimum(day, food_group) => {
      ViolationView { band, rule: :daily_minimums, day, food_group, limit, actual, by }
    }
    :min_calories => ViolationView { band, rule: :min_calories, limit, actual, by }
    :max_calories => ViolationView { band, rule: :max_calories, limit, actual, by }
    :max_sodium => ViolationView { band, rule: :max_sodium_mg, limit, actual, by }
  }
}

fn newer_view(violation: Violation) -> ViolationView {
  ViolationView { ..violation_view(violation), is_newer_rule: true }
}

pub data Refusal { error: Text, message: Text, violations: List<ViolationView> }
pub Refusal is Json

pub fn refusal(broken: BrokenRules) -> Refusal {
  // The caller is told every reason, and nothing else.
  spec reasons = broken.violations + broken.newer
  claim every reason in reasons {
    any shown in result.violations { shows(shown, reason) }
  }

  claim every shown in result.violations {
    any reason in reasons { shows(shown, reason) }
  }

  // An edited band repeats the violations of the limits that it has kept.
  newer = broken.newer.filter(violation => not broken.violations.has(violation))
  Refusal {
    error: "breaks_rules",
    message: "the week wouldn't meet every band's rules",
    violations: broken.violations.map(violation_view) + newer.map(newer_view),
  }
}

pub data BadChangeView { error: Problem, message: Text, day: Weekday }
pub BadChangeView is Json

pub fn bad_change_view(bad: BadChange) -> BadChangeView {
  message = match bad.problem {
    :not_on_menu => "that day isn't served, or has too few servings of a dish to remove"
    :unknown_recipe => "a dish to add isn't a stored recipe"
    :day_size => "that day has to be left with 1 to 20 dishes"
  }

  BadChangeView { error: bad.problem, message, day: bad.day }
}

pub type ActionName =
  | drafted
  | submitted
  | sent_back
  | approved
  | substituted
  | replaced
  | cancelled

pub data Author { id: Text, name: Text }

pub data EventView {
  revision: Int,
  at: Moment,
  by: Author,
  action: ActionName,
  days: Plan? = none,
  comment: Text? = none,
  substitution: Substitution? = none,
  replacement: Replacement? = none,
  cancellation: Cancellation? = none,
}

pub EventView is Json

pub fn event_view(revision: Int, event: Event) -> EventView {
  // The caller is told all that was recorded.
  claim result.revision == revision and result.at == event.at
  claim result.by.id == event.by_id and result.by.name == event.by_name
  claim match (
    result.action,
    result.days,
    result.comment,
    result.substitution,
    result.replacement,
    result.cancellation,
  ) {
    (:drafted, some(plan), none, none, none, none) => event.action == :drafted(plan)
    (:submitted, none, none, none, none, none) => event.action is :submitted
    (:sent_back, none, some(text), none, none, none) =>
      event.action is :sent_back(own) and own == text
    (:approved, none, none, none, none, none) => event.action is :approved
    (:substituted, none, none, some(asked), none, none) => event.action == :substituted(asked)
    (:replaced, none, none, none, some(asked), none) => event.action == :replaced(asked)
    (:cancelled, none, none, none, none, some(asked)) => event.action == :cancelled(asked)
    else => false
  }

  (at, by) = (event.at, Author { id: event.by_id, name: event.by_name })
  match event.action {
    :drafted(days) => EventView { revision, at, by, action: :drafted, days }
    :submitted => EventView { revision, at, by, action: :submitted }
    :sent_back(comment) => EventView { revision, at, by, action: :sent_back, comment }
    :approved => EventView { revision, at, by, action: :approved }
    :substituted(substitution) => EventView { revision, at, by, action: :substituted, substitution }
    :replaced(asked) => EventView { revision, at, by, action: :replaced, replacement: asked }
    :cancelled(cancellation) => EventView { revision, at, by, action: :cancelled, cancellation }
  }
}
