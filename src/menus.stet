// The routes for weekly menus.
import error
import json { Json }
import time { Date }
import server/http { Request, Response, SignedIn }
import server/verbs { Verbs }
import ./approved { BadDay, BrokenRules }
import ./compliance { Weekday }
import ./menu { Cancellation, Plan, Substitution }
import ./menu_reads
import ./menu_views { EventView, MenuView, Summary }
import ./names { Comment, Slug }
import ./paging { Page, Wanted }
import ./replacement { BadChange, DayChanges, Replacement }
import ./state { database, MenuKey }
import ./workflow

// The longest ids and reason are over the usual limit, if the reason's characters are escaped.
pub const max_replacement_bytes = 131_072

pub fn add_routes(edit router: http.Router<Text>) {
  router.read("GET /schools/:school/menus", list)
  router.read("GET /schools/:school/menus/:week", show)
  router.write("PUT /schools/:school/menus/:week", draft)
  router.read("GET /schools/:school/menus/:week/history", history)
  router.write("POST /schools/:school/menus/:week/submit", submit)
  router.write("POST /schools/:school/menus/:week/send-back", send_back)
  router.write("POST /schools/:school/menus/:week/approve", approve)

  // allow(mass-assignment): the history keeps the request as the cook sent it
  router.write("POST /schools/:school/menus/:week/substitutions", substitute)
  router.write("POST /schools/:school/menus/:week/cancellations", cancel)
  router.read("GET /submissions", list_submitted)
  router.with(http.Options { max_body: max_replacement_bytes }, group => {
    group.write("POST /schools/:school/menus/:week/replacements", replace)
  })
}

pub fn key_for(school: Str, week: Date) -> MenuKey {
  if week.weekday() != 1 {
    fail error.bad_request("a week is named by the date of its Monday", code: "not_a_monday")
  }

  (school, week)
}

fn list(caller: SignedIn<Text>, request: Request, school: Slug, wanted: Wanted) -> Page<Summary> {
  database.read(request, state => menu_reads.list(state, caller.id, school, wanted))
}

fn list_submitted(caller: SignedIn<Text>, request: Request, wanted: Wanted) -> Page<Summary> {
  database.read(request, state => menu_reads.list_submitted(state, caller.id, wanted))
}

fn show(caller: SignedIn<Text>, request: Request, school: Slug, week: Date) -> MenuView {
  key = key_for(school, week)
  database.read(request, state => menu_reads.show(state, caller.id, key))
}

fn history(
  caller: SignedIn<Text>,
  request: Request,
  school: Slug,
  week: Date,
  wanted: Wanted,
) -> Page<EventView> {
  key = key_for(school, week)
  database.read(request, state => menu_reads.history(state, caller.id, key, wanted))
}

data Draft is Json { days: Plan }

fn draft(
  caller: SignedIn<Text>,
  request: Request,
  school: Slug,
  week: Date,
  body: Draft,
) -> Response {
  key = key_for(school, week)
  database.write(request, caller, (state, tx) => {
    status: u16 = if state.menus.has(key) { 200 } else { 201 }
    saved = workflow.draft(edit state, tx, key, body.days)
    http.json_of(status, menu_views.view(state, key, saved))
  })
}

data Submission is Json { revision: Int? }

fn submit(
  caller: SignedIn<Text>,
  request: Request,
  school: Slug,
  week: Date,
  sent: http.Body,
  body: http.Later<Submission>,
) -> Response {
  revision = if sent.bytes.is_empty() { none } else { body.read().revision }
  key = key_for(school, week)
  database.write(request, caller, (state, tx) => {
    saved = workflow.submit(edit state, tx, key, revision)
    http.json_of(200, menu_views.view(state, key, saved))
  })
}

data SendBack is Json { revision: Int, comment: Comment }

fn send_back(
  caller: SignedIn<Text>,
  request: Request,
  school: Slug,
  week: Date,
  body: SendBack,
) -> Response {
  key = key_for(school, week)
  database.write(request, caller, (state, tx) => {
    saved = workflow.send_back(edit state, tx, key, body.revision, body.comment)
    http.json_of(200, menu_views.view(state, key, saved))
  })
}

data Approval is Json { revision: Int }

fn approve(
  caller: SignedIn<Text>,
  request: Request,
  school: Slug,
  week: Date,
  body: Approval,
) -> Response {
  key = key_for(school, week)
  database.write(request, caller, (state, tx) => {
    saved = workflow.approve(edit state, tx, key, body.revision) catch BrokenRules(broken) {
      return refuse(broken)
    }

    http.json_of(200, menu_views.view(state, key, saved))
  })
}

fn substitute(
  caller: SignedIn<Text>,
  request: Request,
  school: Slug,
  week: Date,
  asked: Substitution,
) -> Response {
  key = key_for(school, week)
  database.write(request, caller, (state, tx) => {
    saved = workflow.substitute(edit state, tx, key, asked) catch BrokenRules(broken) {
      return refuse(broken)
    }

    http.json_of(200, menu_views.view(state, key, saved))
  })
}

data NewCancellation is Json { day: Weekday, reason: Comment?, revision: Int? }

fn cancel(
  caller: SignedIn<Text>,
  request: Request,
  school: Slug,
  week: Date,
  body: NewCancellation,
) -> Response {
  key = key_for(school, week)
  asked = Cancellation { day: body.day, reason: body.reason }
  database.write(request, caller, (state, tx) => {
    saved = workflow.cancel(edit state, tx, key, body.revision, asked) catch failure {
      match failure {
        BadDay(:not_on_menu) => fail error.conflict("that day isn't served", code: "not_on_menu")
        BadDay(:last_day) => fail error.conflict("no other day is served", code: "last_day")
        BrokenRules(broken) => return refuse(broken)
        error.Error(other) => fail other
      }
    }

    http.json_of(200, menu_views.view(state, key, saved))
  })
}

pub data NewReplacement { changes: DayChanges, reason: Comment?, revision: Int? }
pub NewReplacement is Json

fn replace(
  caller: SignedIn<Text>,
  request: Request,
  school: Slug,
  week: Date,
  body: NewReplacement,
) -> Response {
  key = key_for(school, week)
  asked = Replacement { changes: body.changes, reason: body.reason }
  database.write(request, caller, (state, tx) => answer_replacement(() => {
    saved = workflow.replace(edit state, tx, key, body.revision, asked)
    menu_views.view(state, key, saved)
  }))
}

pub fn answer_replacement(
  attempt: fn() -> MenuView fails BadChange | BrokenRules | error.Error,
) -> Response {
  shown = attempt() catch failure {
    match failure {
      BadChange(bad) => return refuse_change(bad)
      BrokenRules(broken) => return refuse(broken)
      error.Error(other) => fail other
    }
  }

  http.json_of(200, shown)
}

fn refuse_change(bad: BadChange) -> Response {
  status: u16 = match bad.problem {
    :not_on_menu => 409
    :unknown_recipe | :day_size => 422
  }

  http.json(status, json.encode(menu_views.bad_change_view(bad)))
}

fn refuse(broken: BrokenRules) -> Response {
  http.json(422, json.encode(menu_views.refusal(broken)))
}
