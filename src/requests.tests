// The requests that tests send about Oak's week, whatever is on its menu.
import json
import server/scenarios { Reply, TestClient }

pub const week: Text = "/schools/oak/menus/2027-03-08"
pub const next_week: Text = "/schools/oak/menus/2027-03-15"

pub fn send_back(dee: TestClient, revision: Int, comment: Str) -> Reply {
  dee.post(
    "{week}/send-back",
    json.object().put("revision", revision).put("comment", comment).finish(),
  )
}

pub fn approve(dee: TestClient, revision: Int) -> Reply {
  dee.post("{week}/approve", json.object().put("revision", revision).finish())
}

pub fn substitute(ann: TestClient, day: Str, remove: Str, add: Str) -> Reply {
  body = json.object().put("day", day).put("remove", remove).put("add", add)
  ann.post("{week}/substitutions", body.finish())
}

pub fn change(day: Str, remove: List<Text>, add: List<Text>) -> Text {
  json.object().put("day", day).put("remove", remove).put("add", add).finish()
}

// `more` is any other fields, each after a comma.
pub fn replacement_body(changes: List<Text>, more: Str = "") -> Text {
  `{"changes":[` + changes.join(",") + "]" + more + "}"
}

pub fn replace(client: TestClient, changes: List<Text>, more: Str = "") -> Reply {
  client.post("{week}/replacements", replacement_body(changes, more))
}

pub fn preview(client: TestClient, changes: List<Text>, more: Str = "") -> Reply {
  client.post("{week}/replacements/preview", replacement_body(changes, more))
}

pub fn alternatives(client: TestClient, query: Str) -> Reply {
  client.get("{week}/alternatives?{query}")
}

pub fn cancel(client: TestClient, day: Str, more: Str = "") -> Reply {
  client.post("{week}/cancellations", `{"day":"` + day + `"` + more + "}")
}

// Returns the week and its history, for a test to compare before and after a request.
pub fn stored(client: TestClient) -> Text {
  client.get(week).body + client.get("{week}/history").body
}
