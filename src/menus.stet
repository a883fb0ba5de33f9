// The routes for weekly menus.
import error
import json { Json }
import time { Date }
import server/http { Request, Response, SignedIn }
import server/verbs { Verbs }
import ./access
import ./menu { Menu, Plan }
import ./menu_views { EventView, MenuView, Summary }
import ./names { Slug }
import ./paging { Page, Wanted }
import ./state { database, MenuKey, State }

pub fn add_routes(edit router: http.Router<Text>) {
  router.read("GET /schools/:school/menus", list)
  router.read("GET /schools/:school/menus/:week", show)
  router.write("PUT /schools/:school/menus/:week", draft)
  router.read("GET /schools/:school/menus/:week/history", history)
}

fn key_for(school: Str, week: Date) -> MenuKey {
  if week.weekday() != 1 {
    fail error.bad_request("a week is named by the date of its Monday", code: "not_a_monday")
  }

  (school, week)
}

fn find(state: State, key: MenuKey) -> Menu { error.found(state.menus.get(key)) }

fn list(caller: SignedIn<Text>, request: Request, school: Slug, wanted: Wanted) -> Page<Summary> {
  database.read(request, state => {
    access.permit_reader(state, caller.id, school)
    latest_first = state.menus.all().under(school).reversed()
    page =
      latest_first.page(wanted.from, wanted.limit, (key, found) => menu_views.summary(key, found))
    Page { items: page.items, next: page.next }
  })
}

fn show(caller: SignedIn<Text>, request: Request, school: Slug, week: Date) -> MenuView {
  key = key_for(school, week)
  database.read(request, state => {
    access.permit_reader(state, caller.id, school)
    menu_views.view(state, key, find(state, key))
  })
}

fn history(
  caller: SignedIn<Text>,
  request: Request,
  school: Slug,
  week: Date,
  wanted: Wanted,
) -> Page<EventView> {
  key = key_for(school, week)
  database.read(request, state => {
    access.permit_reader(state, caller.id, school)
    _ = find(state, key)
    page = state.history.all()
      .under(key)
      .page(wanted.from, wanted.limit, ((_, _, revision), event) => {
        menu_views.event_view(revision, event)
      })

    Page { items: page.items, next: page.next }
  })
}

data Draft is Json { days: Plan }

fn draft(
  caller: SignedIn<Text>,
  request: Request,
  school: Slug,
  week: Date,
  body: Draft,
) -> Response {
  key = key_for(school, week)
  database.write(request, caller, (state, tx) => {
    access.permit_cook(state, tx.user_id, school)
    for i, planned in body.days {
      for j, id in planned.dishes {
        if not state.recipes.has(id) { fail unknown_recipe("days[{i}].dishes[{j}]") }
      }
    }

    status: u16 = if state.menus.has(key) { 200 } else { 201 }
    saved = state.save_menu(tx, key, :draft(body.days), :drafted(body.days))
    http.json_of(status, menu_views.view(state, key, saved))
  })
}

fn unknown_recipe(field: Str) -> error.Error {
  error.with_field(error.new(422, "isn't a stored recipe", code: "unknown_recipe"), field)
}
