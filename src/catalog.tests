import json
import tasks
import server/scenarios { TestClient }
import ./district { admin, cook, dietitian, with_server }
import ./requests { approve, week }
import ./two_bands { apple, high_band, stock, young_band }

with scenarios

test "a dietitian enters recipes and bands, and a cook reads them" {
  with_server(() => {
    (dee, ann) = (dietitian("dee"), cook("ann", "oak"))
    stock(dee)
    expect ann.get("/bands").int_at("items.size") == 2
    expect ann.get("/recipes?limit=3").int_at("items.size") == 3
    expect ann.get("/recipes/apple").json_at("portions") == `{"9-12":2.00}`
    expect ann.get("/recipes/pear").status() == 404

    expect dee.put("/recipes/pear", apple).status() == 201
    expect dee.put("/recipes/pear", apple.replace("0.5", "0.125")).status() == 200
    expect ann.get("/recipes/pear").json_at("food_groups.fruit") == "0.125"

    for other in [ann, admin()] {
      expect other.put("/recipes/apple", apple).status() == 403
      expect other.put("/bands/k-5", young_band).status() == 403
      expect other.delete("/bands/k-5").status() == 403
    }
  })
}

test "a grade is in at most one band" {
  with_server(() => {
    dee = dietitian("dee")
    expect dee.put("/bands/k-5", young_band).status() == 201
    expect dee.put("/bands/k-5", young_band).status() == 200

    from_5 = high_band.replace(`"first_grade":9`, `"first_grade":5`)
    expect dee.put("/bands/5-12", from_5).text_at("error") == "grades_overlap"
    expect dee.delete("/bands/k-5").status() == 204
    expect dee.delete("/bands/k-5").status() == 404
    expect dee.put("/bands/5-12", from_5).status() == 201

    // The same holds from below, and when a band is edited.
    expect dee.put("/bands/k-5", young_band).text_at("error") == "grades_overlap"
    expect dee.put("/bands/k-5", young_band.replace(`"last_grade":5`, `"last_grade":4`)).status()
      == 201
    expect dee.put("/bands/k-5", young_band).text_at("error") == "grades_overlap"
    expect dee.get("/bands").int_at("items.1.last_grade") == 4
  })
}

test "figures that are missing, misspelled or out of range are refused" {
  with_server(() => {
    dee = dietitian("dee")
    stock(dee)
    for (good, bad) in [
      (`"sodium_mg":0,`, ""),
      (":100", ":-1"),
      (":100", ":100000.001"),
      ("0.5", "0.3333"),
      ("fruit", "friut"),
      (":2", ":0"),
    ] {
      expect dee.put("/recipes/apple", apple.replace(good, bad)).status() == 400
    }

    expect dee.put("/recipes/apple", apple.replace("9-12", "9-11")).text_at("field")
      == "portions.9-11"
    expect dee.put("/bands/k-5", young_band.replace("550", "651")).status() == 400
    expect dee.put("/bands/k-5", young_band.replace(`"first_grade":0`, `"first_grade":6`)).status()
      == 400
  })
}

const teens =
  `{"first_grade":9,"last_grade":12,"daily_minimums":{},"max_calories":2000,"max_sodium_mg":1000}`

fn recipe(calories: Int, sodium_mg: Int, portions: Str = `{}`) -> Text {
  `{"name":"Dish",` + "\"calories\":{calories},\"sodium_mg\":{sodium_mg},\"portions\":{portions}}"
}

// Returns a dietitian, and a cook who has submitted a day of pasta. At 1.5 servings, that's too
// salty for 9-12.
fn with_salty_week() -> (TestClient, TestClient) {
  (dee, ann) = (dietitian("dee"), cook("ann", "oak"))
  expect dee.put("/bands/9-12", teens).status() == 201
  expect dee.put("/recipes/pasta", recipe(400, 800, `{"9-12":1.5}`)).status() == 201
  expect dee.put("/recipes/rice", recipe(200, 10)).status() == 201
  expect dee.put("/recipes/apple", recipe(100, 0, `{"9-12":1}`)).status() == 201
  expect ann.put(week, `{"days":[{"day":"monday","dishes":["pasta"]}]}`).status() == 201
  expect ann.post("{week}/submit", "").int_at("revision") == 2
  (dee, ann)
}

test "renaming a band doesn't get a week approved that's too salty for it" {
  with_server(() => {
    (dee, _) = with_salty_week()
    (removal, renamed) = (dee.delete("/bands/9-12"), dee.put("/bands/high", teens))
    approval = approve(dee, 2)
    expect approval.status() == 422
    expect approval.json_at("violations")
      == `[{"band":"9-12","rule":"max_sodium_mg","limit":1000.00000,"actual":1200.00000,"by":200.00000}]`

    expect removal.status() == 409 and removal.text_at("error") == "band_in_use"
    expect removal.json_at("recipes") == `["apple","pasta"]`
    expect renamed.status() == 409 and renamed.text_at("error") == "grades_overlap"
    expect dee.get("/bands").text_at("items.0.id") == "9-12"
  })
}

// The recipes that stop 9-12 from being removed.
fn in_the_way(dee: TestClient) -> Text {
  refused = dee.delete("/bands/9-12")
  expect refused.status() == 409 and refused.text_at("error") == "band_in_use"
  refused.json_at("recipes")
}

const middle =
  `{"first_grade":6,"last_grade":8,"daily_minimums":{},"max_calories":2000,"max_sodium_mg":1000}`

test "a refused removal says what to do, and changes nothing" {
  with_server(() => {
    (dee, _) = with_salty_week()
    before = scenarios.stored_rows()
    expect dee.delete("/bands/9-12").body
      == `{"error":"band_in_use","message":"save each of these recipes without its portion for this `
        + `band, or edit the band instead","recipes":["apple","pasta"]}`
    expect scenarios.stored_rows() == before
  })
}

test "a removal needs a dietitian, and then a band that exists" {
  with_server(() => {
    (dee, ann) = with_salty_week()
    for other in [ann, admin()] {
      refused = other.delete("/bands/9-12")
      expect refused.status() == 403
        and not refused.contains("pasta")
        and not refused.contains("apple")
      expect other.delete("/bands/6-8").status() == 403
    }

    expect dee.delete("/bands/6-8").status() == 404
    expect dee.put("/bands/6-8", middle).status() == 201
    expect dee.delete("/bands/6-8").status() == 204
  })
}

test "a band can be removed once each recipe is saved without its portion" {
  with_server(() => {
    (dee, ann) = with_salty_week()
    expect dee.put("/recipes/apple", recipe(100, 0)).status() == 200
    expect in_the_way(dee) == `["pasta"]`
    expect dee.put("/recipes/pasta", recipe(400, 800)).status() == 200
    expect dee.delete("/bands/9-12").status() == 204

    expect dee.put("/bands/9-12", teens).status() == 201
    expect ann.get(week).json_at("bands.0.average_sodium_mg") == "800.00000"
  })
}

test "a band that's edited in place keeps its portions" {
  with_server(() => {
    (dee, ann) = with_salty_week()
    expect dee.put("/bands/9-12", teens.replace(`"first_grade":9`, `"first_grade":8`)).status()
      == 200
    expect ann.get(week).json_at("bands.0.average_sodium_mg") == "1200.00000"
  })
}

test "an approved week doesn't stand in the way of a removal, and keeps the band" {
  with_server(() => {
    (dee, ann) = with_salty_week()
    expect dee.put("/recipes/pasta", recipe(400, 800, `{"9-12":1.25}`)).status() == 200
    as_approved = approve(dee, 2)
    expect dee.put("/recipes/pasta", recipe(400, 800)).status() == 200
    expect dee.put("/recipes/apple", recipe(100, 0)).status() == 200
    expect dee.delete("/bands/9-12").status() == 204

    shown = ann.get(week)
    for part in ["revision", "status", "days", "bands", "violations"] {
      expect shown.json_at(part) == as_approved.json_at(part)
    }

    expect shown.text_at("status") == "approved" and shown.text_at("bands.0.id") == "9-12"
    expect shown.json_at("bands.0.average_sodium_mg") == "1000.00000"
    expect shown.json_at("changed_since_approval") == `{"recipes":["pasta"],"bands":["9-12"]}`
  })
}

test "of a band's removal and a new portion for it at once, just one is accepted" {
  with_server(() => {
    (dee, _) = with_salty_week()
    eve = dietitian("eve")
    expect dee.put("/bands/6-8", middle).status() == 201
    replies = simulate(only: [], () => tasks.map_index(2, i => {
      if i == 0 { return dee.delete("/bands/6-8") }
      eve.put("/recipes/rice", recipe(200, 10, `{"6-8":2}`))
    }))

    (bands, portions) =
      (dee.get("/bands").int_at("items.size"), dee.get("/recipes/rice").json_at("portions"))
    outcome = "{replies.map(reply => reply.status())} {bands} {portions}"
    if replies[0].status() == 409 {
      expect outcome == `[409, 200] 2 {"6-8":2.00}` and replies[0].json_at("recipes") == `["rice"]`
    } else {
      expect outcome == `[204, 422] 1 {}` and replies[1].text_at("error") == "unknown_band"
    }
  })
}

test "a refusal names more recipes than a page holds" {
  with_server(() => {
    (dee, _) = with_salty_week()
    ids = List.filled_by(250, i => "r{i.zero_pad(3)}")
    for id in reverse ids {
      expect dee.put("/recipes/{id}", recipe(1, 1, `{"9-12":2}`)).status() == 201
    }

    first: List<Text> = ["apple", "pasta"]
    expect in_the_way(dee) == json.encode(first + ids)
  })
}
