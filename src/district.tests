// Runs the real server on a simulated network, disk and clock, and signs people in to it.
import json
import server/scenarios { Reply, TestClient, as_user }
import ./main

pub const admin_token = "the-administrators-long-token"

pub fn with_server(scene: fn()) {
  scenarios.run(main.main, settings: ["ADMIN_TOKEN={admin_token}"], scene)
}

pub fn admin() -> TestClient {
  as_user("admin").with_header("authorization", "Bearer {admin_token}")
}

pub fn add_cook(name: Str, school: Str) -> Reply {
  body = json.object().put("name", name).put("role", "cook").put("school", school)
  admin().post("/people", body.finish())
}

pub fn cook(name: Str, school: Str) -> TestClient {
  as_user(name).with_login(add_cook(name, school))
}

pub fn dietitian(name: Str) -> TestClient {
  body = json.object().put("name", name).put("role", "dietitian")
  as_user(name).with_login(admin().post("/people", body.finish()))
}
