// These tests run the real server on a simulated network, disk and clock.
import server/scenarios { anonymous, as_user }
import ./district { admin, cook, dietitian }

fn with_server(scene: fn()) { scenarios.run(main, settings: district.settings, scene) }

test "only the administrator gives out tokens" with scenarios {
  with_server(() => {
    body = `{"name":"Eve","role":"dietitian"}`
    forger = as_user("eve").with_header("authorization", "Bearer [REDACTED]")
    expect anonymous().post("/people", body).status() == 401
    expect forger.post("/people", body).status() == 401
    expect cook("ann", "oak").post("/people", body).status() == 403
    expect dietitian("dee").post("/people", body).status() == 403
    expect admin().post("/people", body).text_at("role") == "dietitian"
  })
}

test "a cook has a school, and a dietitian doesn't" with scenarios {
  with_server(() => {
    for body in [`{"name":"A","role":"cook"}`, `{"name":"A","role":"dietitian","school":"oak"}`] {
      reply = admin().post("/people", body)
      expect reply.status() == 400 and reply.text_at("field") == "school"
    }
  })
}
