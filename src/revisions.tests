// A change to a menu may name the revision that its sender read.
import server/scenarios
import ./bodies { with_field }
import ./district { with_server }
import ./replies { refusal }
import ./requests { cancel, change, preview, replace, replacement_body, stored, week }
import ./two_days { with_two_days }

with scenarios

test "a stale revision is refused even if it comes with a reason" {
  with_server(() => {
    (_, ann) = with_two_days()
    (before, burger) = (stored(ann), change("monday", ["tacos"], ["burger"]))
    expect refusal(cancel(ann, "monday", reason: "snow", revision: 2)) == "409 stale_revision"
    expect refusal(replace(ann, [burger], reason: "snow", revision: 2)) == "409 stale_revision"
    expect refusal(preview(ann, [burger], reason: "snow", revision: 2)) == "409 stale_revision"
    expect stored(ann) == before
  })
}

test "a revision of null names none" {
  with_server(() => {
    (_, ann) = with_two_days()
    burger = replacement_body([change("monday", ["tacos"], ["burger"])])
    for (route, body, revision) in [
      ("replacements/preview", burger, 3),
      ("replacements", burger, 4),
      ("cancellations", `{"day":"monday"}`, 5),
    ] {
      reply = ann.post("{week}/{route}", with_field(body, "revision", "null"))
      expect reply.status() == 200 and reply.int_at("revision") == revision
    }
  })
}
