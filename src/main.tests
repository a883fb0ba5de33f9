// These tests run the real server on a simulated network, disk and clock.
import server/scenarios { anonymous, as_user, kill, start }
import ./district { admin, cook, dietitian, with_server }

test "only the administrator gives out tokens" with scenarios {
  with_server(() => {
    body = `{"name":"Eve","role":"dietitian"}`
    forger = as_user("eve").with_header("authorization", "Bearer [REDACTED]")
    expect anonymous().post("/people", body).status() == 401
    expect forger.post("/people", body).status() == 401
    expect cook("ann", "oak").post("/people", body).status() == 403
    expect dietitian("dee").post("/people", body).status() == 403
    expect admin().post("/people", body).text_at("role") == "dietitian"
  })
}

test "a cook has a school, and a dietitian doesn't" with scenarios {
  with_server(() => {
    for body in [`{"name":"A","role":"cook"}`, `{"name":"A","role":"dietitian","school":"oak"}`] {
      reply = admin().post("/people", body)
      expect reply.status() == 400 and reply.text_at("field") == "school"
    }
  })
}

test "a token works across a restart, and until its owner is removed" with scenarios {
  with_server(() => {
    ann = cook("ann", "oak")
    kill()
    start([])
    me = ann.get("/me")
    expect me.text_at("name") == "ann" and me.text_at("school") == "oak"

    path = "/people/{me.text_at("id")}"
    expect ann.delete(path).status() == 403
    expect admin().delete(path).status() == 204
    expect admin().delete(path).status() == 404
    expect ann.get("/me").status() == 401
  })
}

test "people are listed in pages, without their tokens" with scenarios {
  with_server(() => {
    for name in ["ann", "bo", "cy"] { _ = cook(name, "oak") }
    first = admin().get("/people?limit=2")
    expect first.int_at("items.size") == 2 and not first.contains("token")
    last = admin().get("/people?limit=2&from={first.text_at("next")}")
    expect last.text_at("items.0.name") == "cy" and last.json_at("next") == "null"
  })
}
