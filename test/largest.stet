// Runs the largest week that the limits allow through the built server, and kills it to show that
// the week is really on the disk. That's 14 bands, and 7 days of 20 different dishes.
import exec
import json
import settings
import web

const admin_token = "the-administrators-long-token"
const week: Url = "/schools/oak/menus/2027-03-08"

const days: List<Text> = [
  "monday", "tuesday", "wednesday", "thursday", "friday", "saturday", "sunday",
]

// Starts the server, and waits until it says that it's ready.
fn start() -> exec.Child {
  program = settings.program("PROGRAM") else panic("PROGRAM isn't set")
  options = exec.Start {
    output: :pipe,
    error: :inherit,
    settings: [exec.EnvVar { name: "ADMIN_TOKEN", value: admin_token }],
    overrides: exec.any_environment(),
  }

  :started(server) = exec.start(program, options) else panic("the server didn't start")
  if Exec.stream(server, :output)?.next() is none { panic("the server didn't start") }
  server
}

fn client(token: Str) -> web.Client {
  url = settings.url("URL") else panic("URL isn't set")
  web.Client { site: web.site(url), auth: web.bearer_from_secret(copy token, url) }
}

// Fails unless the server answers with a 2xx status.
fn call(caller: web.Client, method: Str, path: Url, body: Str) -> json.Doc {
  caller.request(path, web.Request { method, body: :bytes("application/json", body) }).json()
}

fn hire(person: Str) -> web.Client {
  client(call(client(admin_token), "POST", "/people", person).at("token").text())
}

fn long_id(number: Int) -> Text { number.zero_pad(64) }

fn enter_bands(dee: web.Client) {
  for number in 0..14 {
    band = json.object()
      .put("first_grade", number - 1)
      .put("last_grade", number - 1)
      .object("daily_minimums", json.object().put("fruit", 100_000))
      .put("max_calories", 100_000)
      .put("max_sodium_mg", 100_000)
    _ = call(dee, "PUT", "/bands/{long_id(number)}", band.finish())
  }
}

// A day of 20 dishes with 500 mg each is exactly on the limit.
fn enter_recipe(dee: web.Client, number: Int, sodium_mg: Int) {
  recipe = json.object()
    .put("name", "🍎".repeat(200))
    .put("calories", 500)
    .put("sodium_mg", sodium_mg)
    .object("food_groups", json.object().put("fruit", 100_000))
    .put("portions", Map.of_pairs(List.filled_by(14, band => (long_id(band), 10))))
  _ = call(dee, "PUT", "/recipes/{long_id(number)}", recipe.finish())
}

data Day is json.Json { day: Text, dishes: List<Text> }

fn substitute(ann: web.Client, remove: Int, add: Int) -> web.Response {
  body = json.object()
    .put("day", "sunday")
    .put("remove", long_id(remove))
    .put("add", long_id(add))
    .put("reason", "🍎".repeat(4000))
    .finish()
  request = web.Request { method: "POST", body: :bytes("application/json", body) }
  :response(response) = ann.send("{week}/substitutions", request) else panic("there was no answer")
  response
}

data Change is json.Json { day: Text, remove: List<Text>, add: List<Text> }

// Gives each day the next day's 20 dishes, with the longest reason that JSON can spell.
fn rotation(plan: [Day]) -> Text {
  changes = List.filled_by(7, i => {
    Change { day: plan[i].day, remove: plan[i].dishes, add: plan[(i + 1) % 7].dishes }
  })

  body = json.object().put("changes", changes).put("reason", "🍎".repeat(4000)).finish()
  body.replace("🍎", `\ud83c\udf4e`)
}

// Every recipe fits but the dish itself and 141, so there's a full page and one more.
fn check_alternatives(dee: web.Client) {
  for number in 142..=202 { enter_recipe(dee, number, 500) }
  first = dee.get("{week}/alternatives?remove={long_id(0)}&limit=200").json()
  if first.at("items").items().count() != 200 { panic("a page of alternatives isn't full") }
  last = dee.get("{week}/alternatives?remove={long_id(0)}&from={first.at("next").text()}").json()
  if last.at("items").item(0).at("id").text() != long_id(202) { panic("an alternative is missing") }
}

// Edits each band so that the week misses two weekly limits, and four minimums on every day.
fn check_newer_bands(dee: web.Client) {
  for number in 0..14 {
    groups: List<Text> = ["vegetables", "grains", "protein", "milk"]
    band = json.object()
      .put("first_grade", number - 1)
      .put("last_grade", number - 1)
      .put("daily_minimums", Map.of(groups, group => (group, 100_000)))
      .put("max_calories", 0)
      .put("max_sodium_mg", 0)
    _ = call(dee, "PUT", "/bands/{long_id(number)}", band.finish())
  }

  if dee.get(week).json().at("violations").items().count() != 14 * (2 + 4 * 7) {
    panic("a missed rule of a newer band isn't shown")
  }
}

// Takes off all but the last day, each with the longest reason that JSON can spell.
fn check_cancellations(ann: web.Client) {
  for i, day in days[..6] {
    body = json.object().put("day", day).put("reason", "🍎".repeat(4000)).finish()
    left = call(ann, "POST", "{week}/cancellations", body.replace("🍎", `\ud83c\udf4e`))
    if left.at("days").items().count() != 6 - i { panic("a cancellation didn't take one day off") }
  }
}

fn main() {
  var server = start()
  dee = hire(`{"name":"Dee","role":"dietitian"}`)
  ann = hire(`{"name":"Ann","role":"cook","school":"oak"}`)
  enter_bands(dee)
  for number in 0..=140 { enter_recipe(dee, number, 500) }
  enter_recipe(dee, 141, 501)

  var plan = List.filled_by(7, i => Day {
    day: days[i],
    dishes: List.filled_by(20, j => long_id(20 * i + j)),
  })

  _ = call(ann, "PUT", week, json.object().put("days", plan).finish())
  _ = call(ann, "POST", "{week}/submit", "")
  _ = call(dee, "POST", "{week}/approve", `{"revision":2}`)
  if substitute(ann, 139, 140).status != 200 {
    panic("a swap that's exactly on the limit was refused")
  }

  if substitute(ann, 140, 141).json().at("violations").items().count() != 14 {
    panic("a swap that's over the limit wasn't refused for every band")
  }

  plan[6].dishes[19] = long_id(140)
  previewed = call(dee, "POST", "{week}/replacements/preview", rotation(plan))
  replaced = call(ann, "POST", "{week}/replacements", rotation(plan))
  if previewed.at("days").json() != replaced.at("days").json() { panic("the preview was wrong") }

  :response(refused) = dee.send("/bands/{long_id(13)}", web.Request { method: "DELETE" })
    else panic("there was no answer")
  if refused.status != 409 or refused.json().at("recipes").items().count() != 142 {
    panic("a band's removal wasn't refused for every recipe")
  }

  _ = exec.stop(server, :kill, 0s)
  server = start()
  if ann.get(week).json().root().json() != replaced.root().json() {
    panic("the week isn't as it was left")
  }

  if dee.get("/recipes?limit=200").json().at("items").items().count() != 142 {
    panic("a recipe is lost")
  }

  check_alternatives(dee)
  check_newer_bands(dee)
  check_cancellations(ann)
  if exec.stop(server, :term, 10s) is not :exited(0) { panic("the server didn't stop cleanly") }
}
