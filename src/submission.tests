// A cook submits a week, and may name the revision that they read.
import server/scenarios
import ./district { with_server }
import ./replies { refusal }
import ./requests { next_week }
import ./two_days { two_day_plan, with_redrafted }

with scenarios

const submit: Text = "{next_week}/submit"

test "a cook who names a revision doesn't submit another cook's dishes" {
  with_server(() => {
    (dee, ann) = with_redrafted()
    before = scenarios.stored_rows()
    expect ann.post(submit, `{"revision":1}`).status() == 409
    for body in [`{"revision":1}`, `{"revision":3}`] {
      expect refusal(ann.post(submit, body)) == "409 stale_revision"
      expect dee.post(submit, body).status() == 403
    }

    missing = "/schools/oak/menus/2027-03-22/submit"
    expect dee.post(missing, `{"revision":1}`).status() == 403
    expect ann.post(missing, `{"revision":1}`).status() == 404
    expect scenarios.stored_rows() == before

    submitted = ann.post(submit, `{"revision":2}`)
    expect submitted.status() == 200 and submitted.int_at("revision") == 3
    expect refusal(ann.post(submit, `{"revision":2}`)) == "409 stale_revision"
    expect refusal(ann.post(submit, `{"revision":3}`)) == "409 wrong_status"
  })
}

test "a malformed submission gets 400, whoever sends it" {
  with_server(() => {
    (dee, ann) = with_redrafted()
    before = scenarios.stored_rows()
    for body in [
      `{"days":[]}`,
      `{"revision":"2"}`,
      `{"revision":2,"reason":"Done"}`,
      "not json",
      " ",
      "[]",
      "null",
    ] {
      for client in [ann, dee] { expect client.post(submit, body).status() == 400 }
    }

    expect ann.post(submit, "not json", :text).status() == 400
    expect ann.post(submit, "revision=1", :form).status() == 400
    expect scenarios.stored_rows() == before
  })
}

test "a submission needn't name a revision" {
  with_server(() => {
    (_, ann) = with_redrafted()
    for body in ["", `{}`, `{"revision":null}`] {
      expect ann.post(submit, body).text_at("status") == "submitted"
      expect ann.put(next_week, two_day_plan).status() == 200
      expect ann.post(submit, body, :form).text_at("status") == "submitted"
      expect ann.put(next_week, two_day_plan).status() == 200
    }

    // This has no content type.
    expect ann.call_with_bytes("POST", submit, []).text_at("status") == "submitted"
  })
}
