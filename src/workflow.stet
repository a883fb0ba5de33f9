// The seven changes that people make to a menu. `State.rules` says what may be saved, but can't see
// a request, and a server that refused everything would keep it. So the claims here say just when
// each request is accepted, and that what's saved is what was asked for.
part workflow_spec

import error
import server/saved_state { Tx }
import ./access
import ./approved {
  BadDay, BrokenRules, Week, explains, explains_not_cancelled, explains_not_served, may_cancel,
  may_serve,
}
import ./compliance { Days, Dish, NamedBand, meets }
import ./menu { Action, Cancellation, Menu, Plan, Stage, Substitution }
import ./names { Comment }
import ./replacement { BadChange, DayChanges, Replacement }
import ./state { MenuKey, State, is_swap, meets_newer_bands, still_meets_newer_bands }

pub fn draft(edit state: State, tx: Tx, key: MenuKey, plan: Plan) -> Menu {
  claim succeeds
    == (is_own_cook(old state, tx, key)
      and stage_of(old state, key) is not some(:approved(_))
      and every day in plan {
        every id in day.dishes { (old state).recipes.row(id) is not none }
      })

  claim if succeeds { is_saved(old state, state, key, result, :drafted(plan)) }

  access.permit_cook(state, tx.user_id, key)
  if state.menus.get(key) is some(existing) { existing.check_open_to_drafts() }
  for i, planned in plan {
    for j, id in planned.dishes {
      if not state.recipes.has(id) { fail unknown_recipe("days[{i}].dishes[{j}]") }
    }
  }

  state.save_menu(tx, key, :draft(plan), :drafted(plan))
}

pub fn submit(edit state: State, tx: Tx, key: MenuKey, revision: Int?) -> Menu {
  claim succeeds
    == (is_own_cook(old state, tx, key)
      and (revision is none or revision == (old state).menus.row(key)?.revision)
      and stage_of(old state, key) is some(:draft(_) | :sent_back(_, _)))
  claim if succeeds { is_saved(old state, state, key, result, :submitted) }

  access.permit_cook(state, tx.user_id, key)
  plan = state.find_menu(key).plan_to_submit(revision)
  state.save_menu(tx, key, :submitted(plan), :submitted)
}

pub fn send_back(edit state: State, tx: Tx, key: MenuKey, revision: Int, comment: Comment) -> Menu {
  claim succeeds
    == (may_judge(old state, tx, key, revision)
      and stage_of(old state, key) is some(:submitted(_) | :approved(_)))
  claim if succeeds { is_saved(old state, state, key, result, :sent_back(comment)) }

  access.permit_dietitian(state, tx.user_id)
  plan = state.find_menu(key).plan_to_send_back(revision)
  state.save_menu(tx, key, :sent_back(plan, comment), :sent_back(comment))
}

// Fails with `BrokenRules` if nutrition is all that's wrong.
pub fn approve(edit state: State, tx: Tx, key: MenuKey, revision: Int) -> Menu {
  spec bands = stored_bands(old state)
  claim if may_judge(old state, tx, key, revision)
      and stage_of(old state, key) is some(:submitted(plan))
      and bands.size > 0 {
    days = (old state).days_for(plan)
    if every band in bands { meets(days, band) } {
      succeeds
    } else {
      fails BrokenRules(broken)
        and explains(broken.violations, days, bands)
        and broken.newer.is_empty()
    }
  } else {
    fails
  }

  claim if succeeds { is_saved(old state, state, key, result, :approved) }

  access.permit_dietitian(state, tx.user_id)
  submitted = state.find_menu(key).plan_to_approve(revision)
  current = state.current_bands()
  if current.is_empty() {
    fail error.conflict("there are no bands to check it against", code: "no_bands")
  }

  frozen = Week.new(state.days_for(submitted), current)
  state.save_menu(tx, key, :approved(frozen), :approved)
}

// Fails with `BrokenRules` if nutrition is all that's wrong.
pub fn substitute(edit state: State, tx: Tx, key: MenuKey, asked: Substitution) -> Menu {
  spec bands = stored_bands(old state)
  claim if is_own_cook(old state, tx, key)
      and asked.add != asked.remove
      and stage_of(old state, key) is some(:approved(week))
      and week.find(asked.day, asked.remove) is some(named)
      and (old state).recipes.row(asked.add) is some(added) {
    days = approved.with_dish(week.days, named, Dish { id: asked.add, recipe: added })
    as_drafted = approved.with_current_recipes(days, (old state).recipes)
    if may_serve(week, days, as_drafted, bands) {
      succeeds
    } else {
      fails BrokenRules(broken) and explains_not_served(broken, week, days, as_drafted, bands)
    }
  } else {
    fails
  }

  claim if succeeds { is_saved(old state, state, key, result, :substituted(asked)) }
  claim if succeeds {
    stage_of(old state, key) is some(:approved(week))
      and result.stage is :approved(swapped)
      and is_swap(old state, week, swapped, asked)
      and meets_newer_bands(old state, swapped)
  }

  claim if fails { identical(state, old state) }

  // Swapping a dish for itself would bring a recipe's edit into the week, unseen on the menu.
  if asked.add == asked.remove {
    fail error.with_field(error.bad_request("must be another dish"), "add")
  }

  access.permit_cook(state, tx.user_id, key)
  var served = state.find_menu(key).approved_week()
  slot = served.find(asked.day, asked.remove)
    else fail error.conflict("that dish isn't served on that day", code: "not_on_menu")
  recipe = state.recipes.get(asked.add) else fail unknown_recipe("add")
  proposed = approved.with_dish(served.days, slot, Dish { id: asked.add, recipe })
  served.serve(proposed, state.current_bands(), state.recipes)
  state.save_menu(tx, key, :approved(served), :substituted(asked))
}

pub fn replace(
  edit state: State,
  tx: Tx,
  key: MenuKey,
  revision: Int?,
  asked: Replacement,
) -> Menu {
  // It ends just as `week_after` does, and saves that week.
  claim if is_own_cook(old state, tx, key) and (old state).menus.row(key) is some(stored) {
    if week_after(old state, stored, revision, asked.changes) returns week {
      succeeds and result.stage is :approved(saved) and identical(saved, week)
    } else {
      fails
    }
  } else {
    fails
  }

  claim if succeeds { is_saved(old state, state, key, result, :replaced(asked)) }
  claim if succeeds {
    result.stage is :approved(week) and meets_newer_bands(old state, week)
  }

  claim if fails { identical(state, old state) }

  access.permit_cook(state, tx.user_id, key)
  replaced = week_after(state, state.find_menu(key), revision, asked.changes)
  state.save_menu(tx, key, :approved(replaced), :replaced(asked))
}

// Returns the week that a replacement would leave. Fails with `BadChange` for a change that can't
// be made, and with `BrokenRules` if nutrition is all that's wrong.
pub fn week_after(state: State, stored: Menu, revision: Int?, changes: DayChanges) -> Week {
  spec bands = stored_bands(state)
  claim if (revision is none or revision == stored.revision) and stored.stage is :approved(was) {
    if replacement.apply(was.days, changes, state.recipes) returns days {
      as_drafted = approved.with_current_recipes(days, state.recipes)
      if may_serve(was, days, as_drafted, bands) {
        succeeds
          and identical(result.days, days)
          and identical(result.bands, was.bands)
          and identical(result.days_as_approved(), was.days_as_approved())
      } else {
        fails BrokenRules(broken) and explains_not_served(broken, was, days, as_drafted, bands)
      }
    } else {
      fails BadChange(bad)
        and replacement.apply(was.days, changes, state.recipes) fails BadChange(first)
        and bad == first
    }
  } else {
    fails error.Error(_)
  }

  claim if succeeds { meets_newer_bands(state, result) }

  var week = stored.week_to_change(revision)
  replaced = replacement.apply(week.days, changes, state.recipes)
  current = state.current_bands()
  prove identical(current[..], bands)
  week.serve(replaced, current, state.recipes)
  week
}

// Fails with `BadDay` if that day can't go, and with `BrokenRules` if nutrition is all that's
// wrong.
pub fn cancel(
  edit state: State,
  tx: Tx,
  key: MenuKey,
  revision: Int?,
  asked: Cancellation,
) -> Menu {
  spec bands = stored_bands(old state)
  claim if is_own_cook(old state, tx, key)
      and (revision is none or revision == (old state).menus.row(key)?.revision)
      and stage_of(old state, key) is some(:approved(was)) {
    if every day in was.days { day.weekday != asked.day } {
      fails BadDay(:not_on_menu)
    } else if Days.of(was.days.filter(day => day.weekday != asked.day)) is some(days) {
      before = approved.with_current_recipes(was.days, (old state).recipes)
      after = approved.with_current_recipes(days, (old state).recipes)
      if may_cancel(was, days, before, after, bands) {
        succeeds and result.stage is :approved(saved) and identical(saved.days, days)
      } else {
        fails BrokenRules(broken)
          and explains_not_cancelled(broken, was, days, before, after, bands)
      }
    } else {
      fails BadDay(:last_day)
    }
  } else {
    fails error.Error(_)
  }

  claim if succeeds { is_saved(old state, state, key, result, :cancelled(asked)) }
  claim if succeeds {
    stage_of(old state, key) is some(:approved(was))
      and result.stage is :approved(saved)
      and still_meets_newer_bands(old state, was, saved)
  }

  claim if fails { identical(state, old state) }

  access.permit_cook(state, tx.user_id, key)
  var week = state.find_menu(key).week_to_change(revision)
  current = state.current_bands()
  prove identical(current[..], bands)
  week.cancel(asked.day, current, state.recipes)
  state.save_menu(tx, key, :approved(week), :cancelled(asked))
}

fn unknown_recipe(field: Str) -> error.Error {
  error.with_field(error.new(422, "isn't a stored recipe", code: "unknown_recipe"), field)
}
