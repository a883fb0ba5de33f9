// A cook submits a week, and may name the revision that they read.
import server/scenarios { TestClient }
import ./bodies { with_field }
import ./district { cook, with_server }
import ./replies { refusal }
import ./requests { change, next_week, replacement_body }
import ./two_days { two_day_plan, with_two_days }

with scenarios

const submit: Text = "{next_week}/submit"

// Returns a dietitian, and a cook whose draft another cook has replaced with revision 2.
fn with_redrafted() -> (TestClient, TestClient) {
  (dee, ann) = with_two_days()
  expect ann.put(next_week, two_day_plan).status() == 201
  redraft = `{"days":[{"day":"monday","dishes":["burger"]},{"day":"tuesday","dishes":["pizza"]}]}`
  expect cook("cy", "oak").put(next_week, redraft).status() == 200
  (dee, ann)
}

test "a cook who names a revision doesn't submit another cook's dishes" {
  with_server(() => {
    (dee, ann) = with_redrafted()
    before = scenarios.stored_rows()
    expect ann.post(submit, `{"revision":1}`).status() == 409
    for body in [`{"revision":1}`, `{"revision":3}`] {
      expect refusal(ann.post(submit, body)) == "409 stale_revision"
      expect dee.post(submit, body).status() == 403
    }

    missing = "/schools/oak/menus/2027-03-22/submit"
    expect dee.post(missing, `{"revision":1}`).status() == 403
    expect ann.post(missing, `{"revision":1}`).status() == 404
    expect scenarios.stored_rows() == before

    submitted = ann.post(submit, `{"revision":2}`)
    expect submitted.status() == 200 and submitted.int_at("revision") == 3
    expect refusal(ann.post(submit, `{"revision":2}`)) == "409 stale_revision"
    expect refusal(ann.post(submit, `{"revision":3}`)) == "409 wrong_status"
  })
}

test "a malformed submission gets 400, whoever sends it" {
  with_server(() => {
    (dee, ann) = with_redrafted()
    before = scenarios.stored_rows()
    for body in [
      `{"days":[]}`,
      `{"revision":"2"}`,
      `{"revision":2,"reason":"Done"}`,
      "not json",
      " ",
      "[]",
      "null",
    ] {
      for client in [ann, dee] { expect client.post(submit, body).status() == 400 }
    }

    expect ann.post(submit, "not json", :text).status() == 400
    expect ann.post(submit, "revision=1", :form).status() == 400
    expect scenarios.stored_rows() == before
  })
}

test "a submission needn't name a revision" {
  with_server(() => {
    (_, ann) = with_redrafted()
    for body in ["", `{}`, `{"revision":null}`] {
      expect ann.post(submit, body).text_at("status") == "submitted"
      expect ann.put(next_week, two_day_plan).status() == 200
      expect ann.post(submit, body, :form).text_at("status") == "submitted"
      expect ann.put(next_week, two_day_plan).status() == 200
    }

    // This has no content type.
    expect ann.call_with_bytes("POST", submit, []).text_at("status") == "submitted"
  })
}

// A route that takes no revision has to refuse one, or its caller would think that it was checked.
test "no change to a menu overlooks a stale revision, or a field that it doesn't know" {
  with_server(() => {
    (dee, ann) = with_redrafted()
    for (client, method, route, body, stale_status) in [
      (ann, "PUT", "", Text(two_day_plan), 400),
      (ann, "POST", "/submit", `{}`, 409),
      (dee, "POST", "/approve", `{"revision":4}`, 409),
      (ann, "POST", "/substitutions", `{"day":"monday","remove":"tacos","add":"burger"}`, 400),
      (
        ann,
        "POST",
        "/replacements",
        replacement_body([change("monday", ["burger"], ["tacos"])]),
        409,
      ),
      (ann, "POST", "/cancellations", `{"day":"monday"}`, 409),
      (dee, "POST", "/send-back", `{"revision":8,"comment":"Replan"}`, 409),
    ] {
      (path, before) = (next_week + route, scenarios.stored_rows())
      latest = ann.get(next_week).int_at("revision")
      for revision in -1..=latest + 1 {
        if revision == latest { continue }
        expect client.call(method, path, with_field(body, "revision", "{revision}")).status()
          == stale_status
      }

      expect client.call(method, path, with_field(body, "version", "{latest}")).status() == 400
      expect scenarios.stored_rows() == before
      expect client.call(method, path, body).status() == 200
    }
  })
}
