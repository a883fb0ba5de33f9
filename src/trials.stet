// The two routes that try out a replacement without making it. The test in privacy.tests that finds
// routes by itself can't try these, so one that's added here needs a test of its own there.
import time { Date }
import server/http { Request, Response, SignedIn }
import server/verbs { Verbs }
import ./menu_reads
import ./menus { NewReplacement, answer_replacement, key_for, max_replacement_bytes }
import ./names { Slug }
import ./paging { Wanted }
import ./replacement { Shortage }
import ./state { database }

pub fn add_routes(edit router: http.Router<Text>) {
  // This may try every recipe, so on a busy server it goes on at a lower priority.
  router.with(http.Options { slow: :cut }, group => {
    group.read("GET /schools/:school/menus/:week/alternatives", alternatives)
  })

  router.with(http.Options { max_body: max_replacement_bytes }, group => {
    group.read("POST /schools/:school/menus/:week/replacements/preview", preview)
  })
}

fn preview(
  caller: SignedIn<Text>,
  request: Request,
  school: Slug,
  week: Date,
  body: NewReplacement,
) -> Response {
  key = key_for(school, week)
  answer_replacement(() => database.read(request, state => {
    menu_reads.preview(state, caller.id, key, body.revision, body.changes)
  }))
}

fn alternatives(
  caller: SignedIn<Text>,
  request: Request,
  school: Slug,
  week: Date,
  short: Shortage,
  wanted: Wanted,
) -> Response {
  key = key_for(school, week)

  // Only work inside the read may run past the limit on CPU time, so the page is encoded there.
  database.read(request, state => {
    http.json_of(200, menu_reads.alternatives(state, caller.id, key, short, wanted))
  })
}
