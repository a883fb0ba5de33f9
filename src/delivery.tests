// A cook covers a missed delivery in the week that oak.tests sets up.
import server/scenarios
import ./district { admin, cook, week, with_server }
import ./oak { change, refusal, replace, served, stored }

with scenarios

test "one dish is replaced by two, in one revision, and a swap may follow" {
  with_server(() => {
    (_, ann) = oak.with_approved()
    alone = replace(ann, [change("monday", ["pizza"], ["chicken"])])
    expect refusal(alone) == "422 breaks_rules"
    expect alone.json_at("violations")
      == `[{"band":"k-5","rule":"daily_minimums","day":"monday","food_group":"grains",`
        + `"limit":1.00000,"actual":0.00000,"by":1.00000}]`

    both = replace(
      ann,
      [change("monday", ["pizza"], ["chicken", "roll"])],
      `,"reason":"no pizza","revision":3`,
    )
    expect both.status() == 200 and both.int_at("revision") == 4
    expect both.text_at("status") == "approved" and ann.get(week).body == both.body
    expect served(both)
      == "monday: chicken roll apple; tuesday: apple burger apple; wednesday: pizza apple"
    expect both.json_at("bands.0.average_sodium_mg") == "700.00000"

    events = ann.get("{week}/history")
    expect events.int_at("items.size") == 4
    expect events.json_at("items.3").ends_with(
      `"action":"replaced","replacement":{"changes":[{"day":"monday","remove":["pizza"],`
        + `"add":["chicken","roll"]}],"reason":"no pizza"}}`
    )

    expect district.substitute(ann, "monday", "chicken", "tacos").int_at("revision") == 5
  })
}

test "only the finished week is judged, and a refusal makes none of the changes" {
  with_server(() => {
    (_, ann) = oak.with_approved()
    (before, nachos) = (stored(ann), change("monday", ["pizza"], ["nachos"]))
    expect replace(ann, [nachos]).json_at("violations")
      == `[{"band":"k-5","rule":"max_sodium_mg","limit":800.00000,"actual":833.33334,"by":33.33334}]`

    saltier = replace(ann, [nachos, change("wednesday", ["pizza"], ["burger"])])
    expect saltier.status() == 422 and saltier.json_at("violations.0.actual") == "866.66667"
    expect stored(ann) == before

    balanced = replace(ann, [nachos, change("wednesday", ["pizza"], ["tacos"])])
    expect balanced.status() == 200 and balanced.int_at("revision") == 4
    expect balanced.json_at("bands.0.average_sodium_mg") == "766.66667"
  })
}

test "a change may only add or only remove, and is recorded with both lists" {
  with_server(() => {
    (_, ann) = oak.with_approved()
    tacos = change("tuesday", ["burger", "apple"], ["tacos"])
    replaced = replace(ann, [
      tacos,
      `{"day":"monday","add":["apple"]}`,
      `{"day":"wednesday","remove":["apple"]}`,
    ])
    expect replaced.status() == 200 and replaced.int_at("revision") == 4
    expect served(replaced) == "monday: pizza apple apple; tuesday: tacos apple; wednesday: pizza"
    expect ann.get("{week}/history").json_at("items.3.replacement")
      == oak.body([tacos, change("monday", [], ["apple"]), change("wednesday", ["apple"], [])])
  })
}

test "an added dish has today's figures, and a newer rule has to be met" {
  with_server(() => {
    (dee, ann) = oak.with_approved()
    expect dee.put("/recipes/apple", oak.apple(200)).status() == 200
    added = replace(ann, [change("monday", [], ["apple"])])
    expect added.json_at("bands.0.average_sodium_mg") == "800.00000"
    expect added.json_at("days.0.dishes.1.sodium_mg") == "0.000"
    expect added.json_at("days.0.dishes.2.sodium_mg") == "200.000"
    expect added.json_at("changed_since_approval.recipes") == `["apple"]`

    expect dee.put("/bands/k-5", oak.k5.replace("800", "750")).status() == 200
    expect replace(ann, [change("monday", ["pizza"], ["chicken", "roll"])]).json_at("violations")
      == `[{"band":"k-5","rule":"max_sodium_mg","limit":750.00000,"actual":766.66667,"by":16.66667,`
        + `"is_newer_rule":true}]`
  })
}
