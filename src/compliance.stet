// Checks a week's dishes against the grade bands' rules. Totals are exact, and the only rounding is
// in the average that's reported, after the verdict.
part compliance_spec

import json { Json }
import ./names { Slug }
import ./nutrition { Band, Figure, FoodGroups, Portion, Recipe }

pub type Weekday = monday | tuesday | wednesday | thursday | friday | saturday | sunday
pub Weekday is Json

// A dish and a band each hold a copy of their figures, so they don't follow later edits.
pub data Dish { id: Slug, recipe: Recipe }
pub data NamedBand { id: Text, rules: Band }

// A dish that's listed twice is served twice.
pub type Dishes = List<Dish> where 1 <= it.size <= 20
pub data Day { weekday: Weekday, dishes: Dishes }

// Only the days on which meals are served, since those are what a week is averaged over.
pub type Days = List<Day> where 1 <= it.size <= 7

pub type FoodGroup = fruit | vegetables | grains | protein | milk
pub type Nutrient = calories | sodium | food(FoodGroup)

// Five places hold any figure times any portion.
pub type Amount = Decimal(5)

pub type Rule = daily_minimum(Weekday, FoodGroup) | min_calories | max_calories | max_sodium

// `actual` is the day's total or the week's average, and `by` is how far that is from `limit`.
pub data Violation { band: Text, rule: Rule, limit: Amount, actual: Amount, by: Amount }

// Returns every rule that these days break, band by band.
pub fn violations(days: Days, bands: [NamedBand]) -> List<Violation> {
  claim result.is_empty() == every band in bands { meets(days, band) }
  claim every violation in result {
    any band in bands { is_accurate(violation, days, band) }
  }

  claim every band in bands { names_all(result, days, band) }

  bands.flat_map(band => band_violations(days, band))
}

// Returns the violations that a change causes, band by band. Each is of a rule that was met before.
pub fn caused_violations(before: Days, after: Days, bands: [NamedBand]) -> List<Violation> {
  claim result.is_empty() == every band in bands { still_meets(before, after, band) }
  claim every violation in result {
    any band in bands { is_caused(violation, before, after, band) }
  }

  claim every band in bands { names_all_caused(result, before, after, band) }

  bands.flat_map(band => caused_band_violations(before, after, band))
}

fn caused_band_violations(before: Days, after: Days, band: NamedBand) -> List<Violation> {
  claim result.is_empty() == still_meets(before, after, band)
  claim every violation in result { is_caused(violation, before, after, band) }
  claim names_all_caused(result, before, after, band)
  claim if meets(before, band) { result.is_empty() == meets(after, band) }

  missed = band_violations(before, band)
  band_violations(after, band).filter(miss => not missed.any(earlier => earlier.rule == miss.rule))
}

fn band_violations(days: Days, band: NamedBand) -> List<Violation> {
  claim result.is_empty() == meets(days, band)
  claim every violation in result { is_accurate(violation, days, band) }
  claim names_all(result, days, band)

  daily = days.flat_map(day => daily_violations(day, band))
  prove every day in days {
    every group: FoodGroup {
      if is_short_of(day, band, group) {
        any violation in daily { violation.rule == :daily_minimum(day.weekday, group) }
      }
    }
  }

  daily + weekly_violations(days, band)
}

fn daily_violations(day: Day, band: NamedBand) -> List<Violation> {
  claim result.is_empty() == meets_minimums(day, band)
  claim every violation in result {
    violation.band == band.id and is_accurate_for_day(violation, day, band)
  }

  claim every group: FoodGroup {
    if is_short_of(day, band, group) {
      any violation in result { violation.rule == :daily_minimum(day.weekday, group) }
    }
  }

  FoodGroup.all.filter_map(group => {
    limit = as_amount(amount_of(band.rules.daily_minimums, group))
    actual = day_total(day, band, :food(group))
    if actual >= limit { return none }
    rule = Rule.daily_minimum(day.weekday, group)
    Violation { band: band.id, rule, limit, actual, by: limit - actual }
  })
}

fn weekly_violations(days: Days, band: NamedBand) -> List<Violation> {
  claim result.is_empty() == meets_weekly_limits(days, band)
  claim every violation in result {
    violation.band == band.id and is_accurate_for_week(violation, days, band)
  }

  claim every rule: Rule {
    if rule is not :daily_minimum(_, _) and breaks(days, band, rule) {
      any violation in result { violation.rule == rule }
    }
  }

  calories = week_total(days, band, :calories)
  sodium = week_total(days, band, :sodium)
  var found = List<Violation>()

  // An average is rounded away from its limit, so that a miss is never reported as 0.
  floor = as_amount(band.rules.min_calories)
  if calories < floor * days.size {
    actual = calories.div(days.size, :floor)
    found.push(Violation {
      band: band.id,
      rule: :min_calories,
      limit: floor,
      actual,
      by: floor - actual,
    })
  }

  if excess(band.id, :max_calories, calories, days.size, band.rules.max_calories)
      is some(violation) {
    found.push(violation)
  }

  if excess(band.id, :max_sodium, sodium, days.size, band.rules.max_sodium_mg) is some(violation) {
    found.push(violation)
  }

  found
}

fn excess(band: Str, rule: Rule, total: Amount, day_count: Int, max: Figure) -> Violation? {
  require 1 <= day_count <= 7

  limit = as_amount(max)
  if total <= limit * day_count { return none }
  actual = total.div(day_count, :ceiling)
  Violation { band, rule, limit, actual, by: actual - limit }
}

pub fn week_total(days: Days, band: NamedBand, nutrient: Nutrient) -> Amount {
  claim result.units == served_in_week(days, band, nutrient)

  days.sum(day => day_total(day, band, nutrient))
}

// Returns how much of a nutrient one child in the band is served on this day.
pub fn day_total(day: Day, band: NamedBand, nutrient: Nutrient) -> Amount {
  claim result.units == served(day, band, nutrient)

  day.dishes.sum(dish => {
    portion = dish.recipe.portions.get(band.id) else band.rules.portion
    Amount.units(per_serving(dish.recipe, nutrient).units * portion.units)
  })
}

fn per_serving(recipe: Recipe, nutrient: Nutrient) -> Figure {
  match nutrient {
    :calories => recipe.calories
    :sodium => recipe.sodium_mg
    :food(group) => amount_of(recipe.food_groups, group)
  }
}

fn amount_of(groups: FoodGroups, group: FoodGroup) -> Figure {
  match group {
    :fruit => groups.fruit
    :vegetables => groups.vegetables
    :grains => groups.grains
    :protein => groups.protein
    :milk => groups.milk
  }
}

fn as_amount(figure: Figure) -> Amount { Amount.units(figure.units * 100) }
