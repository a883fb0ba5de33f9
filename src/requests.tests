// The requests that tests send about the catalog and Oak's week, whatever is in them.
import json
import server/scenarios { Reply, TestClient }
import ./bodies { BandBody, RecipeBody }

pub fn put_band(client: TestClient, id: Str, band: BandBody) -> Reply {
  client.put("/bands/{id}", json.encode(band))
}

pub fn put_recipe(client: TestClient, id: Str, recipe: RecipeBody) -> Reply {
  client.put("/recipes/{id}", json.encode(recipe))
}

// These four expect the save to be accepted.
pub fn add_band(dee: TestClient, id: Str, band: BandBody) {
  expect put_band(dee, id, band).status() == 201
}

pub fn edit_band(dee: TestClient, id: Str, band: BandBody) {
  expect put_band(dee, id, band).status() == 200
}

pub fn add_recipe(dee: TestClient, id: Str, recipe: RecipeBody) {
  expect put_recipe(dee, id, recipe).status() == 201
}

pub fn edit_recipe(dee: TestClient, id: Str, recipe: RecipeBody) {
  expect put_recipe(dee, id, recipe).status() == 200
}

pub const week: Text = "/schools/oak/menus/2027-03-08"
pub const next_week: Text = "/schools/oak/menus/2027-03-15"

pub fn send_back(dee: TestClient, revision: Int, comment: Str) -> Reply {
  dee.post(
    "{week}/send-back",
    json.object().put("revision", revision).put("comment", comment).finish(),
  )
}

pub fn approve(dee: TestClient, revision: Int) -> Reply {
  dee.post("{week}/approve", json.object().put("revision", revision).finish())
}

pub fn substitute(ann: TestClient, day: Str, remove: Str, add: Str) -> Reply {
  body = json.object().put("day", day).put("remove", remove).put("add", add)
  ann.post("{week}/substitutions", body.finish())
}

pub fn change(day: Str, remove: List<Text>, add: List<Text>) -> Text {
  json.object().put("day", day).put("remove", remove).put("add", add).finish()
}

// A reason or a revision that's none is left out.
fn finish_body(take body: json.Writer, reason: Text?, revision: Int?) -> Text {
  var whole = body
  if reason is some(text) { whole = whole.put("reason", text) }
  if revision is some(number) { whole = whole.put("revision", number) }
  whole.finish()
}

pub fn replacement_body(changes: List<Text>, reason: Text? = none, revision: Int? = none) -> Text {
  finish_body(json.object().raw_list("changes", changes), reason, revision)
}

pub fn replace(
  client: TestClient,
  changes: List<Text>,
  reason: Text? = none,
  revision: Int? = none,
) -> Reply {
  client.post("{week}/replacements", replacement_body(changes, reason, revision))
}

pub fn preview(
  client: TestClient,
  changes: List<Text>,
  reason: Text? = none,
  revision: Int? = none,
) -> Reply {
  client.post("{week}/replacements/preview", replacement_body(changes, reason, revision))
}

pub fn alternatives(client: TestClient, query: Str) -> Reply {
  client.get("{week}/alternatives?{query}")
}

pub fn cancel(client: TestClient, day: Str, reason: Text? = none, revision: Int? = none) -> Reply {
  client.post("{week}/cancellations", finish_body(json.object().put("day", day), reason, revision))
}

// Returns the week and its history, for a test to compare before and after a request.
pub fn stored(client: TestClient) -> Text {
  client.get(week).body + client.get("{week}/history").body
}
