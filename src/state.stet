// The stored data, and the rules that every change to it follows. Rows are kept in memory, and each
// change is synced to a log on disk before its response is sent.
part menu_rules

import error
import time { Date }
import server/saved_state { Tx }
import server/store
import ./approved { Week }
import ./compliance { Day, Days, Dish, NamedBand }
import ./menu { Action, Cancellation, Event, Menu, Plan, Stage, Substitution }
import ./names { Name, Slug }
import ./nutrition { Band, Recipe }
import ./replacement { Replacement }

// The administrator's token is a setting, so they have no row in `people`.
pub const admin_id = "admin"

// A cook works at one school, and a dietitian serves them all.
pub type Job = cook(Slug) | dietitian

pub data Person { name: Name, job: Job, token_hash: Text }

pub data PersonIndexes { token_hash: store.Index<Text> }

pub PersonIndexes is store.Indexes<Text, Person> {
  fn add_keys(edit self, _id: Text, person: Person) { @token_hash.add_unique(person.token_hash) }
}

// A school, and the Monday of a week.
pub type MenuKey = (Text, Date)

pub data MenuIndexes { status: store.Index<Text> }

pub MenuIndexes is store.Indexes<MenuKey, Menu> {
  fn add_keys(edit self, _key: MenuKey, row: Menu) { @status.add(row.stage.status().name) }
}

pub type State {
  pub people: store.Table<Text, Person, store.InMemory, PersonIndexes> = store.Table(),
  pub bands: store.Table<Text, Band> = store.Table(),
  pub recipes: store.Table<Text, Recipe> = store.Table(),
  pub menus: store.Table<MenuKey, Menu, store.InMemory, MenuIndexes> = store.Table(),
  pub history: store.Table<(Text, Date, Int), Event> = store.Table(),  // by menu and revision
}

pub State is store.Tables

pub const database = saved_state.Database<State>.new()

pub fn State.find_menu(self, key: MenuKey) -> Menu { error.found(@menus.get(key)) }

pub fn State.current_bands(self) -> List<NamedBand> {
  @bands.all().to_list().map(((id, rules)) => NamedBand { id, rules })
}

// Returns the plan's days, with their recipes as they are now.
pub fn State.days_for(self, plan: Plan) -> Days {
  claim result.size == plan.size
  claim every i, day in result {
    day.weekday == plan[i].day
      and day.dishes.size == plan[i].dishes.size
      and every j, dish in day.dishes {
        dish.id == plan[i].dishes[j] and identical(@recipes.row(dish.id), some(dish.recipe))
      }
  }

  plan.map(planned => {
    dishes = planned.dishes.map(id => {
      Dish {
        id,
        recipe: @recipes.get(id) else panic("a plan's recipes are stored, and never removed"),
      }
    })

    Day { weekday: planned.day, dishes }
  })
}

// Saves the menu's next revision, along with who made it and how.
pub fn State.save_menu(edit self, tx: Tx, key: MenuKey, stage: Stage, action: Action) -> Menu {
  author = @people.get(tx.user_id) else panic("only cooks and dietitians change menus")
  saved = Menu { revision: (@menus.get(key)?.revision else 0) + 1, stage }
  event = Event { at: tx.now, by_id: tx.user_id, by_name: author.name, action }
  @menus.put(key, saved)
  @history.insert((key.0, key.1, saved.revision), event)
  saved
}

pub State is saved_state.Stored {
  // A token may be revoked while a request that used it is still running.
  fn check_caller(self, user: saved_state.AppUser, _now: Moment) {
    if user.id != admin_id and not @people.has(user.id) {
      fail error.new(401, code: "token_revoked")
    }
  }

  // This runs after every change, whichever route made it. If a rule is broken, nothing is saved.
  fn rules(before: State, after: State, edit tx: Tx) {
    // A new table won't compile until it's listed here.
    State { people, bands, recipes, menus, history } = after

    by_admin = people.all_changes(before.people, (_, _, _) => tx.user_id == admin_id)
    kept_by_admin = tx.keeps_rule("only the administrator adds and removes people", by_admin)
    proved require kept_by_admin

    job = before.people.get(tx.user_id)?.job
    is_dietitian = job is some(:dietitian)
    by_dietitian = bands.all_changes(before.bands, (_, _, _) => is_dietitian)
      and recipes.all_changes(before.recipes, (_, _, _) => is_dietitian)
    kept_by_dietitian = tx.keeps_rule("only a dietitian changes bands and recipes", by_dietitian)
    proved require kept_by_dietitian

    recipes_stay = recipes.all_changes(before.recipes, (_, _, recipe) => recipe is not none)
    kept_recipes_stay =
      tx.keeps_rule("a recipe is never removed, since menus name it", recipes_stay)
    proved require kept_recipes_stay

    // A portion can lose its band from either side. Old data may have some that already have, so
    // these two only look at the rows that change.
    for_real_bands = recipes.all_changes(before.recipes, (_, _, now) => {
      recipe = now else return true
      recipe.portions.all((band_id, _) => bands.has(band_id))
    })

    kept_for_real_bands =
      tx.keeps_rule("a recipe is only saved with portions for bands that exist", for_real_bands)
    proved require kept_for_real_bands

    used_bands_stay = bands.all_changes(before.bands, (id, _, now) => {
      now is not none or recipes.all().all(row => not row.value().portions.has(id))
    })

    kept_used_bands_stay =
      tx.keeps_rule("a band stays while any recipe gives it a portion", used_bands_stay)
    proved require kept_used_bands_stay

    in_turn = menus.all_changes(before.menus, ((school, _), was, now) => {
      may_move(job, school, was?.stage, now?.stage)
    })

    kept_in_turn =
      tx.keeps_rule("a school's cooks write its menus, and only dietitians judge them", in_turn)
    proved require kept_in_turn

    same_dishes = menus.all_changes(before.menus, (_, was, now) => {
      some(:submitted(plan) | :sent_back(plan, _)) = now?.stage else return true
      was is some(earlier) and has_dishes_of(earlier.stage, plan)
    })

    kept_same_dishes =
      tx.keeps_rule("a menu keeps its dishes when it's submitted or sent back", same_dishes)
    proved require kept_same_dishes

    as_submitted = menus.all_changes(before.menus, (_, was, now) => {
      (some(:submitted(plan)), some(:approved(week))) = (was?.stage, now?.stage) else return true
      serves(week, plan)
        and week.days.all(day => day.dishes.all(dish => has_stored_figures(before, dish)))
    })

    kept_as_submitted =
      tx.keeps_rule("an approval freezes the submitted dishes, with today's figures", as_submitted)
    proved require kept_as_submitted

    for_all_bands = menus.all_changes(before.menus, (_, was, now) => {
      (some(:submitted(_)), some(:approved(week))) = (was?.stage, now?.stage) else return true
      not week.bands.is_empty() and has_stored_bands(before, week)
    })

    kept_for_all_bands =
      tx.keeps_rule("an approval freezes every band, and at least one", for_all_bands)
    proved require kept_for_all_bands

    as_named = menus.all_changes(before.menus, ((school, monday), was, now) => {
      some(:approved(week)) = was?.stage else return true
      some(Menu { revision, stage: :approved(changed) }) = now else return true
      match history.get((school, monday, revision))?.action {
        some(:substituted(asked)) => is_swap(before, week, changed, asked)
        some(:replaced(asked)) => is_replacement(before, week, changed, asked)
        some(:cancelled(asked)) => is_cancellation(week, changed, asked)
        else => false
      }
    })

    kept_as_named =
      tx.keeps_rule("an approved week changes only in the way that its history names", as_named)
    proved require kept_as_named

    is_up_to_date = menus.all_changes(before.menus, ((school, monday), was, now) => {
      some(Menu { revision, stage: :approved(week) }) = now else return true
      if history.get((school, monday, revision))?.action is some(:cancelled(_)) {
        was?.stage is some(:approved(whole)) and still_meets_newer_bands(before, whole, week)
      } else {
        meets_newer_bands(before, week)
      }
    })

    kept_is_up_to_date = tx.keeps_rule(
      "a swap meets the bands that came after the approval, and a cancellation breaks none",
      is_up_to_date,
    )
    proved require kept_is_up_to_date

    is_nourishing = menus.all_changes(before.menus, (_, _, now) => {
      some(:approved(week)) = now?.stage else return true
      compliance.violations(week.days, week.bands).is_empty()
    })

    kept_is_nourishing = tx.keeps_rule("an approved week meets its bands' rules", is_nourishing)
    proved require kept_is_nourishing

    is_recorded = menus.all_changes(before.menus, ((school, monday), was, now) => {
      now is some(changed)
        and changed.revision - 1 == (was?.revision else 0)
        and not before.history.has((school, monday, changed.revision))
        and history.get((school, monday, changed.revision)) is some(event)
        and event.by_id == tx.user_id
        and describes(event.action, was?.stage, changed.stage)
    })

    kept_is_recorded = tx.keeps_rule(
      "each change to a menu is its next revision, truly recorded under its author",
      is_recorded,
    )
    proved require kept_is_recorded

    is_real = history.all_changes(before.history, ((school, monday, revision), _, _) => {
      before.menus.get((school, monday))?.revision != revision
        and menus.get((school, monday))?.revision == revision
    })

    kept_is_real = tx.keeps_rule("the history only gains an event when a menu changes", is_real)
    proved require kept_is_real

    history_is_fixed = history.all_old_rows(before.history, _ => false)
    kept_history_is_fixed = tx.keeps_rule("history is never rewritten", history_is_fixed)
    proved require kept_history_is_fixed
  }
}
