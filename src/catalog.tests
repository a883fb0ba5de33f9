import server/scenarios { TestClient }
import ./district { admin, apple, cook, dietitian, high, k5, stock, week, with_server }

with scenarios

test "a dietitian enters recipes and bands, and a cook reads them" {
  with_server(() => {
    (dee, ann) = (dietitian("dee"), cook("ann", "oak"))
    stock(dee)
    expect ann.get("/bands").int_at("items.size") == 2
    expect ann.get("/recipes?limit=3").int_at("items.size") == 3
    expect ann.get("/recipes/apple").json_at("portions") == `{"9-12":2.00}`
    expect ann.get("/recipes/pear").status() == 404

    expect dee.put("/recipes/pear", apple).status() == 201
    expect dee.put("/recipes/pear", apple.replace("0.5", "0.125")).status() == 200
    expect ann.get("/recipes/pear").json_at("food_groups.fruit") == "0.125"

    for other in [ann, admin()] {
      expect other.put("/recipes/apple", apple).status() == 403
      expect other.put("/bands/k-5", k5).status() == 403
      expect other.delete("/bands/k-5").status() == 403
    }
  })
}

test "a grade is in at most one band" {
  with_server(() => {
    dee = dietitian("dee")
    expect dee.put("/bands/k-5", k5).status() == 201
    expect dee.put("/bands/k-5", k5).status() == 200

    from_5 = high.replace(`"first_grade":9`, `"first_grade":5`)
    expect dee.put("/bands/5-12", from_5).text_at("error") == "grades_overlap"
    expect dee.delete("/bands/k-5").status() == 204
    expect dee.delete("/bands/k-5").status() == 404
    expect dee.put("/bands/5-12", from_5).status() == 201

    // The same holds from below, and when a band is edited.
    expect dee.put("/bands/k-5", k5).text_at("error") == "grades_overlap"
    expect dee.put("/bands/k-5", k5.replace(`"last_grade":5`, `"last_grade":4`)).status() == 201
    expect dee.put("/bands/k-5", k5).text_at("error") == "grades_overlap"
    expect dee.get("/bands").int_at("items.1.last_grade") == 4
  })
}

test "figures that are missing, misspelled or out of range are refused" {
  with_server(() => {
    dee = dietitian("dee")
    stock(dee)
    for (good, bad) in [
      (`"sodium_mg":0,`, ""),
      (":100", ":-1"),
      (":100", ":100000.001"),
      ("0.5", "0.3333"),
      ("fruit", "friut"),
      (":2", ":0"),
    ] {
      expect dee.put("/recipes/apple", apple.replace(good, bad)).status() == 400
    }

    expect dee.put("/recipes/apple", apple.replace("9-12", "9-11")).text_at("field")
      == "portions.9-11"
    expect dee.put("/bands/k-5", k5.replace("550", "651")).status() == 400
    expect dee.put("/bands/k-5", k5.replace(`"first_grade":0`, `"first_grade":6`)).status() == 400
  })
}

const teens =
  `{"first_grade":9,"last_grade":12,"daily_minimums":{},"max_calories":2000,"max_sodium_mg":1000}`

fn recipe(calories: Int, sodium_mg: Int, portions: Str = `{}`) -> Text {
  `{"name":"Dish",` + "\"calories\":{calories},\"sodium_mg\":{sodium_mg},\"portions\":{portions}}"
}

// Returns a dietitian, and a cook who has submitted a day of pasta. At 1.5 servings, that's too
// salty for 9-12.
fn with_salty_week() -> (TestClient, TestClient) {
  (dee, ann) = (dietitian("dee"), cook("ann", "oak"))
  expect dee.put("/bands/9-12", teens).status() == 201
  expect dee.put("/recipes/pasta", recipe(400, 800, `{"9-12":1.5}`)).status() == 201
  expect dee.put("/recipes/rice", recipe(200, 10)).status() == 201
  expect dee.put("/recipes/apple", recipe(100, 0, `{"9-12":1}`)).status() == 201
  expect ann.put(week, `{"days":[{"day":"monday","dishes":["pasta"]}]}`).status() == 201
  expect ann.post("{week}/submit", "").int_at("revision") == 2
  (dee, ann)
}

test "renaming a band doesn't get a week approved that's too salty for it" {
  with_server(() => {
    (dee, _) = with_salty_week()
    (removal, renamed) = (dee.delete("/bands/9-12"), dee.put("/bands/high", teens))
    approval = district.approve(dee, 2)
    expect approval.status() == 422
    expect approval.json_at("violations")
      == `[{"band":"9-12","rule":"max_sodium_mg","limit":1000.00000,"actual":1200.00000,"by":200.00000}]`

    expect removal.status() == 409 and removal.text_at("error") == "band_in_use"
    expect removal.json_at("recipes") == `["apple","pasta"]`
    expect renamed.status() == 409 and renamed.text_at("error") == "grades_overlap"
    expect dee.get("/bands").text_at("items.0.id") == "9-12"
  })
}
