// A change to a menu may name the revision that its sender read.
import server/scenarios
import ./district { with_server }
import ./replies { refusal }
import ./requests { cancel, change, preview, replace, stored }
import ./two_days { with_two_days }

with scenarios

test "a stale revision is refused even if it comes with a reason" {
  with_server(() => {
    (_, ann) = with_two_days()
    (before, stale) = (stored(ann), `,"reason":"snow","revision":2`)
    burger = change("monday", ["tacos"], ["burger"])
    expect refusal(cancel(ann, "monday", stale)) == "409 stale_revision"
    expect refusal(replace(ann, [burger], stale)) == "409 stale_revision"
    expect refusal(preview(ann, [burger], stale)) == "409 stale_revision"
    expect stored(ann) == before
  })
}

test "a revision of null names none" {
  with_server(() => {
    (_, ann) = with_two_days()
    (burger, unnamed) = (change("monday", ["tacos"], ["burger"]), `,"revision":null`)
    expect preview(ann, [burger], unnamed).int_at("revision") == 3
    expect replace(ann, [burger], unnamed).int_at("revision") == 4
    expect cancel(ann, "monday", unnamed).int_at("revision") == 5
  })
}
