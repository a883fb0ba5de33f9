// A change to a menu may name the revision that its sender read.
import server/scenarios
import ./bodies { with_field }
import ./district { with_server }
import ./replies { refusal }
import ./requests { cancel, change, next_week, preview, replace, replacement_body, stored, week }
import ./two_days { two_day_plan, with_redrafted, with_two_days }

with scenarios

// A route that takes no revision has to refuse one, or its caller would think that it was checked.
test "no change to a menu overlooks a stale revision, or a field that it doesn't know" {
  with_server(() => {
    (dee, ann) = with_redrafted()
    for (client, method, route, body, stale_status) in [
      (ann, "PUT", "", Text(two_day_plan), 400),
      (ann, "POST", "/submit", `{}`, 409),
      (dee, "POST", "/approve", `{"revision":4}`, 409),
      (ann, "POST", "/substitutions", `{"day":"monday","remove":"tacos","add":"burger"}`, 400),
      (
        ann,
        "POST",
        "/replacements",
        replacement_body([change("monday", ["burger"], ["tacos"])]),
        409,
      ),
      (ann, "POST", "/cancellations", `{"day":"monday"}`, 409),
      (dee, "POST", "/send-back", `{"revision":8,"comment":"Replan"}`, 409),
    ] {
      (path, before) = (next_week + route, scenarios.stored_rows())
      latest = ann.get(next_week).int_at("revision")
      for revision in -1..=latest + 1 {
        if revision == latest { continue }
        expect client.call(method, path, with_field(body, "revision", "{revision}")).status()
          == stale_status
      }

      expect client.call(method, path, with_field(body, "version", "{latest}")).status() == 400
      expect scenarios.stored_rows() == before
      expect client.call(method, path, body).status() == 200
    }
  })
}

test "a stale revision is refused even if it comes with a reason" {
  with_server(() => {
    (_, ann) = with_two_days()
    (before, burger) = (stored(ann), change("monday", ["tacos"], ["burger"]))
    expect refusal(cancel(ann, "monday", reason: "snow", revision: 2)) == "409 stale_revision"
    expect refusal(replace(ann, [burger], reason: "snow", revision: 2)) == "409 stale_revision"
    expect refusal(preview(ann, [burger], reason: "snow", revision: 2)) == "409 stale_revision"
    expect stored(ann) == before
  })
}

test "a revision of null names none" {
  with_server(() => {
    (_, ann) = with_two_days()
    burger = replacement_body([change("monday", ["tacos"], ["burger"])])
    for (route, body, revision) in [
      ("replacements/preview", burger, 3),
      ("replacements", burger, 4),
      ("cancellations", `{"day":"monday"}`, 5),
    ] {
      reply = ann.post("{week}/{route}", with_field(body, "revision", "null"))
      expect reply.status() == 200 and reply.int_at("revision") == revision
    }
  })
}
