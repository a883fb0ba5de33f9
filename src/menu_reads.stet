// The reply to each read of menus, as a function of the stored data and the caller. privacy.stet
// proves what these keep from other schools, so put any new logic here and not in a handler.
import ./access
import ./menu { Menu, Status }
import ./menu_views { EventView, MenuView, Summary }
import ./paging { Page, Wanted }
import ./replacement { DayChange }
import ./state { MenuKey, State }
import ./workflow

pub fn list(state: State, user_id: Str, school: Str, wanted: Wanted) -> Page<Summary> {
  access.permit_reader(state, user_id, school)
  latest_first = state.menus.all().under(school).reversed()
  page = latest_first.page(wanted.from, wanted.limit, (key, row) => menu_views.summary(key, row))
  Page { items: page.items, next: page.next }
}

pub fn list_submitted(state: State, user_id: Str, wanted: Wanted) -> Page<Summary> {
  access.permit_dietitian(state, user_id)
  waiting = state.menus.all_with_key(it => it.status, Status.submitted.name)
  page = waiting.page(wanted.from, wanted.limit, (key, row) => menu_views.summary(key, row))
  Page { items: page.items, next: page.next }
}

pub fn show(state: State, user_id: Str, key: MenuKey) -> MenuView {
  access.permit_reader(state, user_id, key.0)
  menu_views.view(state, key, state.find_menu(key))
}

pub fn history(state: State, user_id: Str, key: MenuKey, wanted: Wanted) -> Page<EventView> {
  access.permit_reader(state, user_id, key.0)
  _ = state.find_menu(key)
  page = state.history.all()
    .under(key)
    .page(wanted.from, wanted.limit, ((_, _, revision), event) => {
      menu_views.event_view(revision, event)
    })

  Page { items: page.items, next: page.next }
}

// Shows the menu that a replacement would leave, at its present revision, or fails as it would.
pub fn preview(
  state: State,
  user_id: Str,
  key: MenuKey,
  revision: Int?,
  changes: [DayChange],
) -> MenuView {
  access.permit_reader(state, user_id, key.0)
  stored = state.find_menu(key)
  replaced = workflow.week_after(state, stored, revision, changes)
  menu_views.view(state, key, Menu { ..stored, stage: :approved(replaced) })
}
