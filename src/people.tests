// The administrator gives out tokens, and people sign in with them.
import codec
import sha256
import server/scenarios { anonymous, as_user, kill, start }
import ./district { add_cook, admin, admin_token, cook, dietitian, with_server }

with scenarios

test "only the administrator gives out tokens" {
  with_server(() => {
    body = `{"name":"Eve","role":"dietitian"}`
    forger = as_user("eve").with_header("authorization", "Bearer [REDACTED]")
    expect anonymous().post("/people", body).status() == 401
    expect forger.post("/people", body).status() == 401
    expect cook("ann", "oak").post("/people", body).status() == 403
    expect dietitian("dee").post("/people", body).status() == 403
    expect admin().post("/people", body).text_at("role") == "dietitian"
  })
}

test "a cook has a school, and a dietitian doesn't" {
  with_server(() => {
    for body in [`{"name":"A","role":"cook"}`, `{"name":"A","role":"dietitian","school":"oak"}`] {
      reply = admin().post("/people", body)
      expect reply.status() == 400 and reply.text_at("field") == "school"
    }
  })
}

test "a token works across a restart, and until its owner is removed" {
  with_server(() => {
    ann = cook("ann", "oak")
    kill()
    start([])
    me = ann.get("/me")
    expect me.text_at("name") == "ann" and me.text_at("school") == "oak"

    path = "/people/{me.text_at("id")}"
    expect ann.delete(path).status() == 403
    expect admin().delete(path).status() == 204
    expect admin().delete(path).status() == 404
    expect ann.get("/me").status() == 401
  })
}

test "a token is never stored or logged, and its hash doesn't sign anyone in" {
  with_server(() => {
    since = scenarios.checkpoint()
    added = add_cook("ann", "oak")
    (token, ann) = (added.text_at("token"), as_user("ann").with_login(added))
    expect ann.get("/me").status() == 200 and ann.get("/people").status() == 403
    expect admin().delete("/people/nobody").status() == 404

    row = scenarios.stored_rows("people")[0].value
    hash = codec.hex(sha256.sha256(token))
    expect row.contains(hash) and not row.contains(token)
    expect as_user("eve").with_header("authorization", "Bearer {hash}").get("/me").status() == 401

    expect since.places_reached("nobody") == [:log]
    for secret in [token, admin_token] { expect since.places_reached(secret) == [] }
  })
}

test "people are listed in pages, without their tokens" {
  with_server(() => {
    for name in ["ann", "bo", "cy"] { _ = cook(name, "oak") }
    first = admin().get("/people?limit=2")
    expect first.int_at("items.size") == 2 and not first.contains("token")
    last = admin().get("/people?limit=2&from={first.text_at("next")}")
    expect last.text_at("items.0.name") == "cy" and last.json_at("next") == "null"
  })
}
