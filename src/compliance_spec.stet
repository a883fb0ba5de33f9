// What it means to meet a band's rules, for the claims to use. None of this is built, and it calls
// none of the code that it judges. Amounts are in hundred-thousandths, and can't overflow.
part of compliance

pub spec fn meets(days: [Day], band: NamedBand) -> Bool {
  (every day in days { meets_minimums(day, band) }) and meets_weekly_limits(days, band)
}

spec fn meets_minimums(day: Day, band: NamedBand) -> Bool {
  minimums = band.rules.daily_minimums
  served(day, band, :food(:fruit)) >= exact(minimums.fruit)
    and served(day, band, :food(:vegetables)) >= exact(minimums.vegetables)
    and served(day, band, :food(:grains)) >= exact(minimums.grains)
    and served(day, band, :food(:protein)) >= exact(minimums.protein)
    and served(day, band, :food(:milk)) >= exact(minimums.milk)
}

// An average is within a limit just when the total is within that limit for each day.
spec fn meets_weekly_limits(days: [Day], band: NamedBand) -> Bool {
  served_in_week(days, band, :calories) >= exact(band.rules.min_calories) * days.size
    and served_in_week(days, band, :calories) <= exact(band.rules.max_calories) * days.size
    and served_in_week(days, band, :sodium) <= exact(band.rules.max_sodium_mg) * days.size
}

// Each rule of this band's that the days break is among the reasons, with the right amounts.
pub spec fn names_all(reasons: [Violation], days: [Day], band: NamedBand) -> Bool {
  every rule: Rule {
    if breaks(days, band, rule) {
      any reason in reasons { reason.rule == rule and is_accurate(reason, days, band) }
    }
  }
}

pub spec fn breaks(days: [Day], band: NamedBand, rule: Rule) -> Bool {
  match rule {
    :daily_minimum(weekday, group) => any day in days {
      day.weekday == weekday and is_short_of(day, band, group)
    }
    :min_calories =>
      served_in_week(days, band, :calories) < exact(band.rules.min_calories) * days.size
    :max_calories =>
      served_in_week(days, band, :calories) > exact(band.rules.max_calories) * days.size
    :max_sodium => served_in_week(days, band, :sodium) > exact(band.rules.max_sodium_mg) * days.size
  }
}

// Each of this band's rules that was met before is met after.
pub spec fn still_meets(before: [Day], after: [Day], band: NamedBand) -> Bool {
  every rule: Rule { breaks(before, band, rule) or not breaks(after, band, rule) }
}

// Each rule that was met before and is broken after is among the reasons, with the right amounts.
pub spec fn names_all_caused(
  reasons: [Violation],
  before: [Day],
  after: [Day],
  band: NamedBand,
) -> Bool {
  every rule: Rule {
    if breaks(after, band, rule) and not breaks(before, band, rule) {
      any reason in reasons { reason.rule == rule and is_accurate(reason, after, band) }
    }
  }
}

// The change caused the violation: it's accurate after, and its rule was met before.
pub spec fn is_caused(violation: Violation, before: [Day], after: [Day], band: NamedBand) -> Bool {
  is_accurate(violation, after, band) and not breaks(before, band, violation.rule)
}

spec fn is_short_of(day: Day, band: NamedBand, group: FoodGroup) -> Bool {
  served(day, band, :food(group)) < exact(group_figure(band.rules.daily_minimums, group))
}

// The violation names this band and a rule that it really breaks, with the right amounts.
pub spec fn is_accurate(violation: Violation, days: [Day], band: NamedBand) -> Bool {
  violation.band == band.id
    and (is_accurate_for_week(violation, days, band)
      or any day in days { is_accurate_for_day(violation, day, band) })
}

spec fn is_accurate_for_day(violation: Violation, day: Day, band: NamedBand) -> Bool {
  violation.rule is :daily_minimum(weekday, group)
    and weekday == day.weekday
    and violation.limit.units == exact(group_figure(band.rules.daily_minimums, group))
    and is_under(violation, served(day, band, :food(group)), 1)
}

spec fn is_accurate_for_week(violation: Violation, days: [Day], band: NamedBand) -> Bool {
  limit = violation.limit.units
  match violation.rule {
    :daily_minimum(_, _) => false
    :min_calories => limit == exact(band.rules.min_calories)
      and is_under(violation, served_in_week(days, band, :calories), days.size)
    :max_calories => limit == exact(band.rules.max_calories)
      and is_over(violation, served_in_week(days, band, :calories), days.size)
    :max_sodium => limit == exact(band.rules.max_sodium_mg)
      and is_over(violation, served_in_week(days, band, :sodium), days.size)
  }
}

// The average is under the limit, and `actual` is that average, rounded down.
spec fn is_under(violation: Violation, total: Int, day_count: Int) -> Bool {
  (limit, actual, by) = (violation.limit.units, violation.actual.units, violation.by.units)
  total < limit * day_count
    and actual * day_count <= total < (actual + 1) * day_count
    and by == limit - actual
    and by > 0
}

// The average is over the limit, and `actual` is that average, rounded up.
spec fn is_over(violation: Violation, total: Int, day_count: Int) -> Bool {
  (limit, actual, by) = (violation.limit.units, violation.actual.units, violation.by.units)
  total > limit * day_count
    and (actual - 1) * day_count < total <= actual * day_count
    and by == actual - limit
    and by > 0
}

spec fn served_in_week(days: [Day], band: NamedBand, nutrient: Nutrient) -> Int {
  days.sum(day => served(day, band, nutrient))
}

spec fn served(day: Day, band: NamedBand, nutrient: Nutrient) -> Int {
  day.dishes.sum(dish => figure(dish.recipe, nutrient).units * portion_for(dish, band).units)
}

spec fn portion_for(dish: Dish, band: NamedBand) -> Portion {
  if dish.recipe.portions.get(band.id) is some(own) { own } else { band.rules.portion }
}

spec fn figure(recipe: Recipe, nutrient: Nutrient) -> Figure {
  match nutrient {
    :calories => recipe.calories
    :sodium => recipe.sodium_mg
    :food(group) => group_figure(recipe.food_groups, group)
  }
}

spec fn group_figure(groups: FoodGroups, group: FoodGroup) -> Figure {
  match group {
    :fruit => groups.fruit
    :vegetables => groups.vegetables
    :grains => groups.grains
    :protein => groups.protein
    :milk => groups.milk
  }
}

spec fn exact(amount: Figure) -> Int { amount.units * 100 }
