// A cook takes a day off the week that oak.tests sets up.
import server/scenarios { Reply }
import ./district { admin, cook, week, with_server }
import ./oak { cancel, change, refusal, served, stored }

with scenarios

const without_tuesday = "monday: pizza apple; wednesday: pizza apple"

// Returns a menu's revision, and its average calories and sodium.
fn figures(menu: Reply) -> Text {
  averages = ["calories", "sodium_mg"].map(name => menu.json_at("bands.0.average_{name}"))
  "{menu.int_at("revision")}: {averages.map(amount => amount.trim_suffix(".00000")).join(" ")}"
}

test "a day is taken off in one revision, and the week stays approved" {
  with_server(() => {
    (_, ann) = oak.with_approved()
    left = cancel(ann, "tuesday", `,"reason":"snow","revision":3`)
    expect left.status() == 200 and left.text_at("status") == "approved"
    expect served(left) == without_tuesday and figures(left) == "4: 500 700"
    expect left.int_at("bands.0.days.size") == 2 and ann.get(week).body == left.body

    events = ann.get("{week}/history")
    expect events.int_at("items.size") == 4
    expect events.text_at("items.3.by.id") == ann.get("/me").text_at("id")
    expect events.json_at("items.3")
      .ends_with(`"action":"cancelled","cancellation":{"day":"tuesday","reason":"snow"}}`)
  })
}

test "days are taken off one after another, but not the last" {
  with_server(() => {
    (_, ann) = oak.with_approved()
    expect figures(cancel(ann, "monday")) == "4: 550 750"
    expect ann.get("{week}/history").json_at("items.3.cancellation") == `{"day":"monday"}`
    left = cancel(ann, "wednesday")
    expect served(left) == "tuesday: apple burger apple" and figures(left) == "5: 600 800"

    before = stored(ann)
    expect refusal(cancel(ann, "tuesday")) == "409 last_day"
    expect refusal(cancel(ann, "monday")) == "409 not_on_menu"
    expect stored(ann) == before
  })
}

test "a cancellation is refused if the days that are left are too salty" {
  with_server(() => {
    (_, ann) = oak.with_approved()
    expect district.substitute(ann, "tuesday", "burger", "nachos").status() == 200
    (before, refused) = (stored(ann), cancel(ann, "monday"))
    expect refusal(refused) == "422 breaks_rules" and stored(ann) == before
    expect refused.json_at("violations")
      == `[{"band":"k-5","rule":"max_sodium_mg","limit":800.00000,"actual":850.00000,"by":50.00000}]`

    expect district.substitute(ann, "wednesday", "pizza", "tacos").status() == 200
    expect figures(cancel(ann, "monday")) == "6: 550 750"
  })
}
