// The routes for weekly menus.
import error
import json { Json }
import time { Date }
import server/http { Request, Response, SignedIn }
import server/verbs { Verbs }
import ./access
import ./approved { BrokenRules, Week }
import ./compliance { Dish }
import ./menu { Menu, Plan, Status, Substitution }
import ./menu_views { EventView, MenuView, Summary }
import ./names { Comment, Slug }
import ./paging { Page, Wanted }
import ./state { database, MenuKey, State }

pub fn add_routes(edit router: http.Router<Text>) {
  router.read("GET /schools/:school/menus", list)
  router.read("GET /schools/:school/menus/:week", show)
  router.write("PUT /schools/:school/menus/:week", draft)
  router.read("GET /schools/:school/menus/:week/history", history)
  router.write("POST /schools/:school/menus/:week/submit", submit)
  router.write("POST /schools/:school/menus/:week/send-back", send_back)
  router.write("POST /schools/:school/menus/:week/approve", approve)

  // allow(mass-assignment): the history keeps the request as the cook sent it
  router.write("POST /schools/:school/menus/:week/substitutions", substitute)
  router.read("GET /submissions", list_submitted)
}

fn key_for(school: Str, week: Date) -> MenuKey {
  if week.weekday() != 1 {
    fail error.bad_request("a week is named by the date of its Monday", code: "not_a_monday")
  }

  (school, week)
}

fn find(state: State, key: MenuKey) -> Menu { error.found(state.menus.get(key)) }

fn list(caller: SignedIn<Text>, request: Request, school: Slug, wanted: Wanted) -> Page<Summary> {
  database.read(request, state => {
    access.permit_reader(state, caller.id, school)
    latest_first = state.menus.all().under(school).reversed()
    page = latest_first.page(wanted.from, wanted.limit, (key, row) => menu_views.summary(key, row))
    Page { items: page.items, next: page.next }
  })
}

fn list_submitted(caller: SignedIn<Text>, request: Request, wanted: Wanted) -> Page<Summary> {
  database.read(request, state => {
    access.permit_dietitian(state, caller.id)
    waiting = state.menus.all_with_key(it => it.status, Status.submitted.name)
    page = waiting.page(wanted.from, wanted.limit, (key, row) => menu_views.summary(key, row))
    Page { items: page.items, next: page.next }
  })
}

fn show(caller: SignedIn<Text>, request: Request, school: Slug, week: Date) -> MenuView {
  key = key_for(school, week)
  database.read(request, state => {
    access.permit_reader(state, caller.id, school)
    menu_views.view(state, key, find(state, key))
  })
}

fn history(
  caller: SignedIn<Text>,
  request: Request,
  school: Slug,
  week: Date,
  wanted: Wanted,
) -> Page<EventView> {
  key = key_for(school, week)
  database.read(request, state => {
    access.permit_reader(state, caller.id, school)
    _ = find(state, key)
    page = state.history.all()
      .under(key)
      .page(wanted.from, wanted.limit, ((_, _, revision), event) => {
        menu_views.event_view(revision, event)
      })

    Page { items: page.items, next: page.next }
  })
}

data Draft is Json { days: Plan }

fn draft(
  caller: SignedIn<Text>,
  request: Request,
  school: Slug,
  week: Date,
  body: Draft,
) -> Response {
  key = key_for(school, week)
  database.write(request, caller, (state, tx) => {
    access.permit_cook(state, tx.user_id, key)
    if state.menus.get(key) is some(existing) { existing.check_open_to_drafts() }
    for i, planned in body.days {
      for j, id in planned.dishes {
        if not state.recipes.has(id) { fail unknown_recipe("days[{i}].dishes[{j}]") }
      }
    }

    status: u16 = if state.menus.has(key) { 200 } else { 201 }
    saved = state.save_menu(tx, key, :draft(body.days), :drafted(body.days))
    http.json_of(status, menu_views.view(state, key, saved))
  })
}

fn submit(caller: SignedIn<Text>, request: Request, school: Slug, week: Date) -> Response {
  key = key_for(school, week)
  database.write(request, caller, (state, tx) => {
    access.permit_cook(state, tx.user_id, key)
    plan = find(state, key).plan_to_submit()
    saved = state.save_menu(tx, key, :submitted(plan), :submitted)
    http.json_of(200, menu_views.view(state, key, saved))
  })
}

data SendBack is Json { revision: Int, comment: Comment }

fn send_back(
  caller: SignedIn<Text>,
  request: Request,
  school: Slug,
  week: Date,
  body: SendBack,
) -> Response {
  key = key_for(school, week)
  database.write(request, caller, (state, tx) => {
    access.permit_dietitian(state, tx.user_id)
    plan = find(state, key).plan_to_send_back(body.revision)
    saved = state.save_menu(tx, key, :sent_back(plan, body.comment), :sent_back(body.comment))
    http.json_of(200, menu_views.view(state, key, saved))
  })
}

data Approval is Json { revision: Int }

fn approve(
  caller: SignedIn<Text>,
  request: Request,
  school: Slug,
  week: Date,
  body: Approval,
) -> Response {
  key = key_for(school, week)
  database.write(request, caller, (state, tx) => {
    access.permit_dietitian(state, tx.user_id)
    plan = find(state, key).plan_to_approve(body.revision)
    bands = state.current_bands()
    if bands.is_empty() {
      fail error.conflict("there are no bands to check it against", code: "no_bands")
    }

    frozen = Week.new(state.days_for(plan), bands) catch broken { return refuse(broken) }
    saved = state.save_menu(tx, key, :approved(frozen), :approved)
    http.json_of(200, menu_views.view(state, key, saved))
  })
}

fn substitute(
  caller: SignedIn<Text>,
  request: Request,
  school: Slug,
  week: Date,
  asked: Substitution,
) -> Response {
  key = key_for(school, week)
  database.write(request, caller, (state, tx) => {
    // Swapping a dish for itself would bring a recipe's edit into the week, unseen on the menu.
    if asked.add == asked.remove {
      fail error.with_field(error.bad_request("must be another dish"), "add")
    }

    access.permit_cook(state, tx.user_id, key)
    var served = find(state, key).approved_week()
    slot = served.find(asked.day, asked.remove)
      else fail error.conflict("that dish isn't served on that day", code: "not_on_menu")
    recipe = state.recipes.get(asked.add) else fail unknown_recipe("add")
    served.swap(slot, Dish { id: asked.add, recipe }, state.current_bands()) catch broken {
      return refuse(broken)
    }

    saved = state.save_menu(tx, key, :approved(served), :substituted(asked))
    http.json_of(200, menu_views.view(state, key, saved))
  })
}

fn refuse(broken: BrokenRules) -> Response {
  http.json(422, json.encode(menu_views.refusal(broken)))
}

fn unknown_recipe(field: Str) -> error.Error {
  error.with_field(error.new(422, "isn't a stored recipe", code: "unknown_recipe"), field)
}
