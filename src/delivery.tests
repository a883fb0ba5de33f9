// A cook covers a missed delivery in the week that three_days.tests sets up.
import server/scenarios
import ./bodies { RecipeBody, with_field }
import ./district { admin, cook, with_server }
import ./replies { ids, refusal, served }
import ./requests {
  add_recipe, alternatives, change, edit_recipe, preview, replace, replacement_body, send_back,
  stored, substitute, week,
}
import ./three_days { entree, side_apple, with_three_days }

with scenarios

test "one dish is replaced by two, in one revision, and a swap may follow" {
  with_server(() => {
    (_, ann) = with_three_days()
    alone = replace(ann, [change("monday", ["pizza"], ["chicken"])])
    expect refusal(alone) == "422 breaks_rules"
    expect alone.json_at("violations")
      == `[{"band":"k-5","rule":"daily_minimums","day":"monday","food_group":"grains",`
        + `"limit":1.00000,"actual":0.00000,"by":1.00000}]`

    both = replace(
      ann,
      [change("monday", ["pizza"], ["chicken", "roll"])],
      reason: "no pizza",
      revision: 3,
    )
    expect both.status() == 200 and both.int_at("revision") == 4
    expect both.text_at("status") == "approved" and ann.get(week).body == both.body
    expect served(both)
      == "monday: chicken roll apple; tuesday: apple burger apple; wednesday: pizza apple"
    expect both.json_at("bands.0.average_sodium_mg") == "700.00000"

    events = ann.get("{week}/history")
    expect events.int_at("items.size") == 4
    expect events.json_at("items.3").ends_with(
      `"action":"replaced","replacement":{"changes":[{"day":"monday","remove":["pizza"],`
        + `"add":["chicken","roll"]}],"reason":"no pizza"}}`
    )

    expect substitute(ann, "monday", "chicken", "tacos").int_at("revision") == 5
  })
}

test "only the finished week is judged, and a refusal makes none of the changes" {
  with_server(() => {
    (_, ann) = with_three_days()
    (before, nachos) = (stored(ann), change("monday", ["pizza"], ["nachos"]))
    expect replace(ann, [nachos]).json_at("violations")
      == `[{"band":"k-5","rule":"max_sodium_mg","limit":800.00000,"actual":833.33334,"by":33.33334}]`

    saltier = replace(ann, [nachos, change("wednesday", ["pizza"], ["burger"])])
    expect saltier.status() == 422 and saltier.json_at("violations.0.actual") == "866.66667"
    expect stored(ann) == before

    balanced = replace(ann, [nachos, change("wednesday", ["pizza"], ["tacos"])])
    expect balanced.status() == 200 and balanced.int_at("revision") == 4
    expect balanced.json_at("bands.0.average_sodium_mg") == "766.66667"
  })
}

test "a change may only add or only remove, and is recorded with both lists" {
  with_server(() => {
    (_, ann) = with_three_days()
    tacos = change("tuesday", ["burger", "apple"], ["tacos"])
    replaced = replace(ann, [
      tacos,
      `{"day":"monday","add":["apple"]}`,
      `{"day":"wednesday","remove":["apple"]}`,
    ])
    expect replaced.status() == 200 and replaced.int_at("revision") == 4
    expect served(replaced) == "monday: pizza apple apple; tuesday: tacos apple; wednesday: pizza"
    expect ann.get("{week}/history").json_at("items.3.replacement") == replacement_body([
      tacos,
      change("monday", [], ["apple"]),
      change("wednesday", ["apple"], []),
    ])
  })
}

test "an added dish has today's figures" {
  with_server(() => {
    (dee, ann) = with_three_days()
    edit_recipe(dee, "apple", RecipeBody { ..side_apple, sodium_mg: 200 })
    added = replace(ann, [change("monday", [], ["apple"])])
    expect added.json_at("bands.0.average_sodium_mg") == "800.00000"
    expect added.json_at("days.0.dishes.1.sodium_mg") == "0.000"
    expect added.json_at("days.0.dishes.2.sodium_mg") == "200.000"
    expect added.json_at("changed_since_approval.recipes") == `["apple"]`
  })
}

test "a malformed replacement gets 400, whoever sends it" {
  with_server(() => {
    (dee, ann) = with_three_days()
    (before, tacos) = (stored(ann), change("monday", ["pizza"], ["tacos"]))
    too_many: List<Text> = List.filled(21, "apple")
    for body in [
      "\{}",
      replacement_body([]),
      replacement_body([tacos, change("monday", [], ["apple"])]),
      replacement_body(List.filled(8, tacos)),
      replacement_body([`{"day":"monday"}`]),
      replacement_body([change("monday", [], [])]),
      replacement_body([change("monday", ["pizza", "apple"], ["tacos", "apple"])]),
      replacement_body([change("monday", too_many, [])]),
      replacement_body([change("monday", [], too_many)]),
      replacement_body([change("someday", [], ["apple"])]),
      replacement_body([change("monday", [], ["Apple"])]),
      replacement_body([`{"add":["apple"]}`]),
      replacement_body([`{"day":"monday","add":"apple"}`]),
      replacement_body([`{"day":"monday","remove":null,"add":["apple"]}`]),
      replacement_body([`{"day":"monday","add":["apple"],"drop":["pizza"]}`]),
      replacement_body([tacos], reason: " "),
      with_field(replacement_body([tacos]), "revision", `"3"`),
    ] {
      for client in [ann, dee] {
        refused = client.post("{week}/replacements", body)
        expect refused.status() == 400
        expect_same(client.post("{week}/replacements/preview", body), refused)
      }
    }

    expect stored(ann) == before
  })
}

test "a replacement needs the school's cook, a menu, its latest revision and an approval, in turn" {
  with_server(() => {
    (dee, ann) = with_three_days()
    (before, good) = (stored(ann), change("monday", ["pizza"], ["chicken", "roll"]))
    missing = "/schools/oak/menus/2027-03-15/replacements"
    for other in [dee, cook("bo", "elm"), admin()] {
      expect refusal(replace(other, [good])) == "403 own_cooks_only"
      expect other.post(missing, replacement_body([good])).status() == 403
    }

    expect ann.post(missing, replacement_body([good], revision: 2)).status() == 404
    for revision in [2, 4] {
      expect refusal(replace(ann, [good], revision: revision)) == "409 stale_revision"
    }

    expect stored(ann) == before

    expect send_back(dee, 3, "Replan").status() == 200
    friday = change("friday", [], ["apple"])
    expect refusal(replace(ann, [friday], revision: 3)) == "409 stale_revision"
    expect refusal(replace(ann, [friday], revision: 4)) == "409 wrong_status"
  })
}

test "the first change that can't be made is refused, with its day" {
  with_server(() => {
    (_, ann) = with_three_days()
    before = stored(ann)
    refused: List<(List<Text>, Text)> = [
      (
        [change("monday", ["pizza"], ["tacos"]), change("tuesday", List.filled(3, "apple"), [])],
        "409 not_on_menu tuesday",
      ),
      ([change("friday", [], ["apple"])], "409 not_on_menu friday"),
      ([change("monday", ["soup"], ["cake"])], "409 not_on_menu monday"),
      (
        [change("wednesday", [], ["soup"]), change("monday", ["burger"], [])],
        "422 unknown_recipe wednesday",
      ),
      ([change("monday", ["pizza", "apple"], [])], "422 day_size monday"),
      ([change("monday", [], List.filled(19, "apple"))], "422 day_size monday"),
      ([change("monday", [], List.filled(18, "apple"))], "422 breaks_rules"),
      (
        [change("monday", ["pizza"], []), change("friday", [], ["apple"])],
        "409 not_on_menu friday",
      ),
    ]

    for (changes, expected) in refused {
      expect refusal(replace(ann, changes)) == expected
      expect_same(preview(ann, changes), replace(ann, changes))
    }

    expect stored(ann) == before
  })
}

fn expect_same(previewed: scenarios.Reply, real: scenarios.Reply) {
  expect previewed.status() == real.status() and previewed.body == real.body
}

test "a preview saves and reserves nothing, and is judged afresh under the same key" {
  with_server(() => {
    (dee, ann) = with_three_days()
    (before, hot_dog) = (stored(ann), change("monday", ["pizza"], ["hot-dog"]))
    keyed = ann.with_header("idempotency-key", "key")
    for client in [keyed, dee] {
      shown = preview(client, [hot_dog])
      expect shown.status() == 200 and shown.int_at("revision") == 3
      expect served(shown).starts_with("monday: hot-dog apple;")
      expect shown.json_at("bands.0.average_sodium_mg") == "800.00000"
    }

    for other in [cook("bo", "elm"), admin()] {
      expect refusal(preview(other, [hot_dog])) == "403 other_school"
    }

    expect stored(ann) == before

    expect substitute(ann, "wednesday", "pizza", "burger").status() == 200
    again = preview(keyed, [hot_dog])
    expect again.status() == 422 and again.json_at("violations.0.actual") == "833.33334"
    expect_same(again, replace(keyed, [hot_dog]))
    stale = replace(ann, [hot_dog], revision: 3)
    expect refusal(stale) == "409 stale_revision"
    expect_same(preview(dee, [hot_dog], revision: 3), stale)
  })
}

test "a preview shows just what the real request then does, and ignores its key" {
  with_server(() => {
    (dee, ann) = with_three_days()
    edit_recipe(dee, "pizza", entree(600))
    keyed = ann.with_header("idempotency-key", "key")

    // No pizza with the approved figures is left, and the recipe still has to be named.
    changes = [
      change("monday", ["pizza"], ["tacos"]),
      change("tuesday", ["burger"], ["pizza"]),
      change("wednesday", ["pizza"], ["tacos"]),
    ]
    (shown, real) = (preview(keyed, changes), replace(keyed, changes))
    expect real.status() == 200 and real.json_at("changed_since_approval.recipes") == `["pizza"]`
    expect shown.body == real.body.replace(`"revision":4`, `"revision":3`)
    expect refusal(preview(keyed, changes)) == "409 not_on_menu monday"
  })
}

fn fitting(client: scenarios.TestClient, query: Str) -> List<Text> {
  ids(alternatives(client, query), "items")
}

test "the alternatives fit in place of every serving, on one day or in the whole week" {
  with_server(() => {
    (dee, ann) = with_three_days()
    before = stored(ann)
    for client in [ann, dee] {
      expect fitting(client, "remove=pizza&day=monday") == ["burger", "hot-dog", "tacos"]
    }

    expect fitting(ann, "remove=pizza") == ["burger", "tacos"]
    expect alternatives(ann, "remove=apple&day=monday").body
      == `{"items":[` + ann.get("/recipes/roll").body + `],"next":null}`
    expect alternatives(ann, "remove=apple&day=tuesday").body == `{"items":[],"next":null}`
    expect stored(ann) == before
  })
}

test "every page of alternatives but the last is full, however many recipes don't fit" {
  set_time_limit(5m)
  with_server(() => {
    (dee, ann) = with_three_days()
    query = "remove=pizza&day=monday"
    for more in [0, 2000] {
      for i in 0..more { add_recipe(dee, "n{i.zero_pad(4)}", entree(1000)) }

      first = alternatives(ann, "{query}&limit=2")
      expect ids(first, "items") == ["burger", "hot-dog"]
      last = alternatives(ann, "{query}&limit=2&from={first.text_at("next")}")
      expect ids(last, "items") == ["tacos"] and last.json_at("next") == "null"
      whole = alternatives(ann, "{query}&limit=3")
      expect ids(whole, "items") == ["burger", "hot-dog", "tacos"]
      expect whole.json_at("next") == "null"
    }
  })
}

test "the alternatives need a dish, a reader, an approved menu and such a serving, in turn" {
  with_server(() => {
    (dee, ann) = with_three_days()
    (bo, missing) = (cook("bo", "elm"), "/schools/oak/menus/2027-03-15/alternatives?remove=pizza")
    for query in [
      "",
      "day=monday",
      "remove=",
      "remove=Pizza",
      "remove=pizza&remove=apple",
      "remove=pizza&day=",
      "remove=pizza&day=someday",
      "remove=pizza&limit=0",
    ] {
      for client in [ann, bo] { expect alternatives(client, query).status() == 400 }
    }

    for other in [bo, admin()] {
      expect refusal(alternatives(other, "remove=pizza")) == "403 other_school"
      expect other.get(missing).status() == 403
    }

    expect ann.get(missing).status() == 404
    for query in [
      "remove=pizza&day=tuesday", "remove=pizza&day=friday", "remove=tacos", "remove=soup",
    ] {
      expect refusal(alternatives(ann, query)) == "409 not_on_menu"
    }

    expect send_back(dee, 3, "Replan").status() == 200
    expect refusal(alternatives(ann, "remove=soup")) == "409 wrong_status"
  })
}
