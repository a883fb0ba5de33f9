// Oak's approved week, and other helpers for the tests of a missed delivery or a snow day.
import json
import server/scenarios { Reply, TestClient }
import ./district { cook, dietitian, week }

pub const k5 = `
  {"first_grade":0,"last_grade":5,"daily_minimums":{"grains":1,"protein":2},
   "min_calories":400,"max_calories":700,"max_sodium_mg":800}
  `

pub fn recipe(calories: Int, sodium_mg: Int, food_groups: Str) -> Text {
  `{"name":"Dish",`
    + "\"calories\":{calories},\"sodium_mg\":{sodium_mg},"
    + `"food_groups":{`
    + food_groups
    + "}}"
}

pub fn main_dish(sodium_mg: Int) -> Text { recipe(400, sodium_mg, `"grains":2,"protein":2`) }

pub fn apple(sodium_mg: Int) -> Text { recipe(100, sodium_mg, `"fruit":0.5`) }

pub const plan = `
  {"days":[{"day":"monday","dishes":["pizza","apple"]},
    {"day":"tuesday","dishes":["apple","burger","apple"]},
    {"day":"wednesday","dishes":["pizza","apple"]}]}
  `

pub const as_approved = "monday: pizza apple; tuesday: apple burger apple; wednesday: pizza apple"

// Returns a dietitian, and Oak's cook. The week is at revision 3, with 2200 of its 2400 mg of
// sodium.
pub fn with_approved() -> (TestClient, TestClient) {
  (dee, ann) = (dietitian("dee"), cook("ann", "oak"))
  expect dee.put("/bands/k-5", k5).status() == 201
  for (id, body) in [
    ("tacos", main_dish(500)),
    ("pizza", main_dish(700)),
    ("burger", main_dish(800)),
    ("hot-dog", main_dish(900)),
    ("nachos", main_dish(1000)),
    ("chicken", recipe(250, 400, `"protein":2`)),
    ("roll", recipe(150, 200, `"grains":2`)),
    ("apple", apple(0)),
  ] {
    expect dee.put("/recipes/{id}", body).status() == 201
  }

  expect ann.put(week, plan).status() == 201
  expect district.approve(dee, ann.post("{week}/submit", "").int_at("revision")).status() == 200
  (dee, ann)
}

pub fn change(day: Str, remove: List<Text>, add: List<Text>) -> Text {
  json.object().put("day", day).put("remove", remove).put("add", add).finish()
}

// `more` is any other fields, each after a comma.
pub fn body(changes: List<Text>, more: Str = "") -> Text {
  `{"changes":[` + changes.join(",") + "]" + more + "}"
}

pub fn replace(client: TestClient, changes: List<Text>, more: Str = "") -> Reply {
  client.post("{week}/replacements", body(changes, more))
}

pub fn preview(client: TestClient, changes: List<Text>, more: Str = "") -> Reply {
  client.post("{week}/replacements/preview", body(changes, more))
}

pub fn alternatives(client: TestClient, query: Str) -> Reply {
  client.get("{week}/alternatives?{query}")
}

pub fn cancel(client: TestClient, day: Str, more: Str = "") -> Reply {
  client.post("{week}/cancellations", `{"day":"` + day + `"` + more + "}")
}

// Returns the ids in one of a reply's lists.
pub fn ids(reply: Reply, list: Str) -> List<Text> {
  List.filled_by(reply.int_at("{list}.size"), i => reply.text_at("{list}.{i}.id"))
}

// Returns a menu's days and dishes, in the form of `as_approved`.
pub fn served(menu: Reply) -> Text {
  List
    .filled_by(menu.int_at("days.size"), i => {
      "{menu.text_at("days.{i}.day")}: {ids(menu, "days.{i}.dishes").join(" ")}"
    })
    .join("; ")
}

// Returns a refusal's status and code, and any day that it names.
pub fn refusal(reply: Reply) -> Text {
  day = json.parse(reply.body).at("day").opt_text() catch e { panic("it isn't JSON: {e}") }
  "{reply.status()} {reply.text_at("error")} {day else ""}".trim()
}

// Returns the week and its history, for a test to compare before and after a request.
pub fn stored(client: TestClient) -> Text {
  client.get(week).body + client.get("{week}/history").body
}
