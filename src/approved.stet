// An approved week. It holds its own copy of every figure and rule, and only this module can make
// or change one. `State.rules` proves that each one that's saved meets its bands' rules.
part approved_spec

import server/store
import ./compliance {
  Day, Days, Dish, NamedBand, Violation, Weekday, is_accurate, is_caused, meets, names_all,
  names_all_caused, still_meets,
}
import ./nutrition { Recipe, Recipes }

pub type Week {
  pub readonly days: Days,
  pub readonly bands: List<NamedBand>,
  before_changes: Days? = none,  // Until the week first changes, that's just `days`.
}

pub Week is store.Row { before_changes as "before_swaps" }  // Stored weeks keep its first name.
pub Week is Equal

pub fn Week.days_as_approved(self) -> Days { @before_changes else @days }

// `newer` is from the bands that have been added or edited since the week was approved.
pub data BrokenRules { violations: List<Violation>, newer: List<Violation> = [] }

// Fails with `BrokenRules` unless the days meet every band's rules.
pub fn Week.new(days: Days, bands: [NamedBand]) -> Week {
  claim succeeds == every band in bands { meets(days, band) }
  claim if succeeds {
    identical(result.days, days)
      and identical(result.bands[..], bands)
      and identical(result.days_as_approved(), days)
  }

  claim if fails BrokenRules(broken) {
    explains(broken.violations, days, bands) and broken.newer.is_empty()
  }

  violations = compliance.violations(days, bands)
  if not violations.is_empty() { fail BrokenRules { violations } }
  Week { days, bands }
}

// One dish's position in a week.
pub data Slot { day: Size, dish: Size }

// If the dish is served twice on that day, this finds the first.
pub fn Week.find(self, weekday: Weekday, id: Str) -> Slot? {
  claim (result is not none) == any day in @days {
    day.weekday == weekday and any dish in day.dishes { dish.id == id }
  }

  claim if result is some(slot) {
    @has(slot)
      and @days[slot.day].weekday == weekday
      and @days[slot.day].dishes[slot.dish].id == id
      and every j in 0..slot.dish { @days[slot.day].dishes[j].id != id }
  }

  day = try @days.find_where(
    one => one.weekday == weekday and one.dishes.any(dish => dish.id == id)
  )
  Slot { day, dish: try @days[day].dishes.find_where(dish => dish.id == id) }
}

pub fn Week.has(self, slot: Slot) -> Bool {
  slot.day < @days.size and slot.dish < @days[slot.day].dishes.size
}

// Serves these days in place of the week's, or fails with `BrokenRules`. They have to meet the
// bands that it was approved under, and the current ones too.
pub fn Week.serve(edit self, take days: Days, current_bands: [NamedBand], recipes: Recipes) {
  spec was = old self
  spec proposed = old days
  spec as_drafted = with_current_recipes(proposed, recipes)
  claim succeeds == may_serve(was, proposed, as_drafted, current_bands)
  claim if succeeds { identical(@days, proposed) and identical(@bands, was.bands) }
  claim identical(@days_as_approved(), was.days_as_approved())
  claim if fails { identical(self, was) }
  claim if fails BrokenRules(broken) {
    explains_not_served(broken, was, proposed, as_drafted, current_bands)
  }

  newer = @newer_violations(days, current_bands, recipes)
  @serve_unless_broken(days, newer)
}

// Why a day can't be taken off a week, nutrition apart.
pub type BadDay = not_on_menu | last_day

// Takes a day off, or fails with `BadDay` or `BrokenRules`. That moves the averages, so the days
// that are left have to meet the week's bands, and each rule of a newer one that it meets now.
pub fn Week.cancel(edit self, weekday: Weekday, current_bands: [NamedBand], recipes: Recipes) {
  spec was = old self
  claim if every day in was.days { day.weekday != weekday } {
    fails BadDay(:not_on_menu)
  } else if Days.of(was.days.filter(day => day.weekday != weekday)) is some(days) {
    (before, after) = (with_current_recipes(was.days, recipes), with_current_recipes(days, recipes))
    if may_cancel(was, days, before, after, current_bands) {
      succeeds and identical(@days, days)
    } else {
      fails BrokenRules(broken)
        and explains_not_cancelled(broken, was, days, before, after, current_bands)
    }
  } else {
    fails BadDay(:last_day)
  }

  claim identical(@bands, was.bands) and identical(@days_as_approved(), was.days_as_approved())
  claim if fails { identical(self, was) }

  // No other day's lunch is lost or altered, and the day that's named is never still on the menu.
  claim every day in was.days {
    day.weekday == weekday or any kept in @days { identical(kept, day) }
  }

  claim if succeeds {
    every day in @days { day.weekday != weekday }
  }

  // The week never comes to miss a limit that it met.
  claim if succeeds {
    (before, after) =
      (with_current_recipes(was.days, recipes), with_current_recipes(@days, recipes))
    every band in current_bands {
      if was.bands.has(band) { meets(@days, band) } else { still_meets(before, after, band) }
    }
  }

  if not @days.any(day => day.weekday == weekday) { fail BadDay.not_on_menu }
  left = Days.of(@days.filter(day => day.weekday != weekday)) else fail BadDay.last_day
  newer = compliance.caused_violations(
    with_current_recipes(@days, recipes),
    with_current_recipes(left, recipes),
    @newer_bands(current_bands),
  )
  @serve_unless_broken(left, newer)
}

fn Week.serve_unless_broken(edit self, take days: Days, take newer: List<Violation>) {
  violations = compliance.violations(days, @bands)
  if not violations.is_empty() or not newer.is_empty() { fail BrokenRules { violations, newer } }
  @before_changes = @days_as_approved()
  @days = days
}

// Returns each rule that these days break, of the bands added or edited since the approval.
pub fn Week.newer_violations(
  self,
  days: Days,
  current_bands: [NamedBand],
  recipes: Recipes,
) -> List<Violation> {
  compliance.violations(with_current_recipes(days, recipes), @newer_bands(current_bands))
}

fn Week.newer_bands(self, current_bands: [NamedBand]) -> List<NamedBand> {
  current_bands.filter(band => not @bands.has(band))
}

// Returns the days as a draft would have them today, which is how a newer band counts them. A
// portion only makes sense with the figures that it was saved with, so none of the copy is kept.
pub fn with_current_recipes(days: Days, recipes: Recipes) -> Days {
  claim result.size == days.size
  claim every i, day in days {
    result[i].weekday == day.weekday
      and result[i].dishes.size == day.dishes.size
      and every j, dish in day.dishes {
        recipes.row(dish.id) is some(current)
          and identical(result[i].dishes[j], Dish { ..dish, recipe: current })
      }
  }

  days.map(day => {
    dishes = day.dishes.map(dish => {
      current = recipes.get(dish.id) else panic("a week's recipes are stored, and never removed")
      Dish { ..dish, recipe: current }
    })

    Day { ..day, dishes }
  })
}

pub fn with_dish(days: Days, slot: Slot, dish: Dish) -> Days {
  require slot.day < days.size and slot.dish < days[slot.day].dishes.size

  // Every other dish keeps its place and its figures.
  claim result.size == days.size
  claim every i in 0..days.size {
    result[i].weekday == days[i].weekday
      and result[i].dishes.size == days[i].dishes.size
      and every j in 0..days[i].dishes.size {
        identical(
          result[i].dishes[j],
          if i == slot.day and j == slot.dish { dish } else { days[i].dishes[j] },
        )
      }
  }

  var changed = copy days
  changed[slot.day].dishes[slot.dish] = dish
  changed
}
