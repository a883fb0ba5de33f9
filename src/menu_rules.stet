// What `State.rules` asks of each change to a menu. Of the helpers that the routes use, this only
// calls those whose claims fix their results, or a slip in one would be in the rule too.
part of state

// Who may take a school's menu from one stage to another.
fn may_move(job: Job?, school: Str, was: Stage?, now: Stage?) -> Bool {
  is_own_cook = job is some(:cook(own)) and own == school
  is_dietitian = job is some(:dietitian)
  match (was, now) {
    (some(:submitted(_)), some(:approved(_))) => is_dietitian
    (some(:submitted(_) | :approved(_)), some(:sent_back(_, _))) => is_dietitian
    (some(:approved(week)), some(:approved(changed))) => is_own_cook and changed.bands == week.bands
    (some(:approved(_)), _) => false
    (_, some(:draft(_) | :submitted(_))) => is_own_cook
    (_, some(:sent_back(_, _) | :approved(_)) | none) => false
  }
}

// The action says what really happened. `is_swap`, `is_replacement` and `is_cancellation` have the
// details.
fn describes(action: Action, was: Stage?, now: Stage) -> Bool {
  match (action, now) {
    (:drafted(plan), :draft(saved)) => saved == plan
    (:submitted, :submitted(_)) => true
    (:sent_back(comment), :sent_back(_, saved)) => saved == comment
    (:approved, :approved(_)) => was is not some(:approved(_))
    (:substituted(_) | :replaced(_) | :cancelled(_), :approved(_)) => was is some(:approved(_))
    else => false
  }
}

fn has_dishes_of(stage: Stage, plan: Plan) -> Bool {
  match stage {
    :draft(own) | :submitted(own) | :sent_back(own, _) => own == plan
    :approved(week) => serves(week, plan)
  }
}

// The week has the plan's days and dishes, in the same order, and no others.
pub fn serves(week: Week, plan: Plan) -> Bool {
  week.days.size == plan.size and every i, day in week.days {
    day.weekday == plan[i].day
      and day.dishes.size == plan[i].dishes.size
      and every j, dish in day.dishes { dish.id == plan[i].dishes[j] }
  }
}

fn has_stored_figures(state: State, dish: Dish) -> Bool {
  state.recipes.get(dish.id) is some(recipe) and recipe == dish.recipe
}

// The week has each stored band just as it's stored, and no others.
fn has_stored_bands(state: State, week: Week) -> Bool {
  stored = state.bands.all().to_list()
  week.bands.size == stored.size
    and every i, (id, rules) in stored { week.bands[i].id == id and week.bands[i].rules == rules }
}

// The first such dish on that day has given way to another stored recipe, and nothing else differs.
pub fn is_swap(state: State, was: Week, now: Week, asked: Substitution) -> Bool {
  asked.add != asked.remove and any i, day in was.days {
    day.weekday == asked.day
      and day.dishes.find_where(dish => dish.id == asked.remove) is some(j)
      and differs_only_at(was.days, now.days, i, j)
      and now.days[i].dishes[j].id == asked.add
      and has_stored_figures(state, now.days[i].dishes[j])
  }
}

fn differs_only_at(was: [Day], now: [Day], day_index: Int, dish_index: Int) -> Bool {
  now.size == was.size and every i, day in was {
    now[i].weekday == day.weekday
      and now[i].dishes.size == day.dishes.size
      and every j, dish in day.dishes {
        (i == day_index and j == dish_index) or now[i].dishes[j] == dish
      }
  }
}

// Every change has been made, with stored recipes, and nothing else differs.
fn is_replacement(state: State, was: Week, now: Week, asked: Replacement) -> Bool {
  days = replacement.apply(was.days, asked.changes, state.recipes) catch _ { return false }
  now.days == days
}

// That day was served and now isn't, and the others are just as they were, in the same order.
fn is_cancellation(was: Week, now: Week, asked: Cancellation) -> Bool {
  was.days.any(day => day.weekday == asked.day)
    and now.days == was.days.filter(day => day.weekday != asked.day)
}

// Another rule checks the bands that the week holds, so this only has to check the rest.
pub fn meets_newer_bands(state: State, week: Week) -> Bool {
  if not has_stored_recipes(state, week) { return false }
  days = approved.with_current_recipes(week.days, state.recipes)
  compliance.violations(days, newer_stored_bands(state, week)).is_empty()
}

// Each rule of a newer band that the week met before, it still meets.
pub fn still_meets_newer_bands(state: State, was: Week, now: Week) -> Bool {
  if not has_stored_recipes(state, was) or not has_stored_recipes(state, now) { return false }
  days_before = approved.with_current_recipes(was.days, state.recipes)
  days = approved.with_current_recipes(now.days, state.recipes)
  compliance.caused_violations(days_before, days, newer_stored_bands(state, was)).is_empty()
}

// This doesn't call `Week.newer_bands`, which is what the routes go by.
fn newer_stored_bands(state: State, week: Week) -> List<NamedBand> {
  stored = state.bands.all().to_list().map(((id, rules)) => NamedBand { id, rules })
  stored.filter(band => not week.bands.has(band))
}

fn has_stored_recipes(state: State, week: Week) -> Bool {
  week.days.all(day => day.dishes.all(dish => state.recipes.has(dish.id)))
}
