// The reply to each read of menus, as a function of the stored data and the caller. privacy.stet
// proves what these keep from other schools, so put any new logic here and not in a handler.
import error
import format { Flat }
import system
import ./access
import ./catalog_views { RecipeView }
import ./menu { Menu, Status }
import ./menu_views { EventView, MenuView, Summary }
import ./names { Slug }
import ./paging { Page, Wanted }
import ./replacement { DayChanges, Shortage }
import ./state { MenuKey, State }
import ./workflow

pub fn list(state: State, user_id: Str, school: Str, wanted: Wanted) -> Page<Summary> {
  access.permit_reader(state, user_id, school)
  latest_first = state.menus.all().under(school).reversed()
  page = latest_first.page(wanted.from, wanted.limit, (key, row) => menu_views.summary(key, row))
  Page { items: page.items, next: page.next }
}

pub fn list_submitted(state: State, user_id: Str, wanted: Wanted) -> Page<Summary> {
  access.permit_dietitian(state, user_id)
  waiting = state.menus.all_with_key(it => it.status, Status.submitted.name)
  page = waiting.page(wanted.from, wanted.limit, (key, row) => menu_views.summary(key, row))
  Page { items: page.items, next: page.next }
}

pub fn show(state: State, user_id: Str, key: MenuKey) -> MenuView {
  access.permit_reader(state, user_id, key.0)
  menu_views.view(state, key, state.find_menu(key))
}

pub fn history(state: State, user_id: Str, key: MenuKey, wanted: Wanted) -> Page<EventView> {
  access.permit_reader(state, user_id, key.0)
  _ = state.find_menu(key)
  page = state.history.all()
    .under(key)
    .page(wanted.from, wanted.limit, ((_, _, revision), event) => {
      menu_views.event_view(revision, event)
    })

  Page { items: page.items, next: page.next }
}

// Shows the menu that a replacement would leave, at its present revision, or fails as it would.
pub fn preview(
  state: State,
  user_id: Str,
  key: MenuKey,
  revision: Int?,
  changes: DayChanges,
) -> MenuView {
  access.permit_reader(state, user_id, key.0)
  stored = state.find_menu(key)
  replaced = workflow.week_after(state, stored, revision, changes)
  menu_views.view(state, key, Menu { ..stored, stage: :approved(replaced) })
}

// Lists each recipe that would be accepted in place of the servings that are short.
pub fn alternatives(
  state: State,
  user_id: Str,
  key: MenuKey,
  short: Shortage,
  wanted: Wanted,
) -> Page<RecipeView> {
  // None would be refused. That none is missing is only tested, since pages are beyond the proof.
  claim if succeeds {
    state.menus.row(key) is some(stored)
      and stored.stage is :approved(week)
      and every item in result.items {
        item.id != short.remove
          and if Slug.of(item.id) is some(id) {
            is_accepted(state, stored, short.one_for_one(week.days, id))
          }
      }
  }

  access.permit_reader(state, user_id, key.0)
  stored = state.find_menu(key)
  days = stored.approved_week().days
  if days.all(day => short.servings_on(day) == 0) {
    fail error.conflict("there's no such serving", code: "not_on_menu")
  }

  // With a limit on its bytes, a page of large recipes might not be full.
  page = state.recipes.all()
    .page(wanted.from, wanted.limit, max_bytes: system.no_limit, (id, recipe) => {
      if id == short.remove or not is_accepted(state, stored, short.one_for_one(days, id)) {
        return none
      }

      RecipeView { id, recipe: Flat(recipe) }
    })

  Page { items: page.items, next: page.next }
}

fn is_accepted(state: State, stored: Menu, changes: DayChanges) -> Bool {
  claim result == (workflow.week_after(state, stored, none, changes) succeeds)

  _ = workflow.week_after(state, stored, none, changes) catch _ { return false }
  true
}
