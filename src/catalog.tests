import json
import tasks
import server/scenarios { TestClient }
import ./bodies {
  BandBody, Groups, RecipeBody, no_portions, portion_for, with_field, without_fields,
}
import ./district { admin, cook, dietitian, with_server }
import ./requests {
  add_band, add_recipe, approve, edit_band, edit_recipe, put_band, put_recipe, week,
}
import ./two_bands { apple, high_band, stock, young_band }

with scenarios

test "a dietitian enters recipes and bands, and a cook reads them" {
  with_server(() => {
    (dee, ann) = (dietitian("dee"), cook("ann", "oak"))
    stock(dee)
    expect ann.get("/bands").int_at("items.size") == 2
    expect ann.get("/recipes?limit=3").int_at("items.size") == 3
    expect ann.get("/recipes/apple").json_at("portions") == `{"9-12":2.00}`
    expect ann.get("/recipes/pear").status() == 404

    add_recipe(dee, "pear", apple)
    edit_recipe(dee, "pear", RecipeBody { ..apple, food_groups: Groups { fruit: 0.125 } })
    expect ann.get("/recipes/pear").json_at("food_groups.fruit") == "0.125"

    for other in [ann, admin()] {
      expect put_recipe(other, "apple", apple).status() == 403
      expect put_band(other, "k-5", young_band).status() == 403
      expect other.delete("/bands/k-5").status() == 403
    }
  })
}

test "a grade is in at most one band" {
  with_server(() => {
    dee = dietitian("dee")
    add_band(dee, "k-5", young_band)
    edit_band(dee, "k-5", young_band)

    from_5 = BandBody { ..high_band, first_grade: 5 }
    expect put_band(dee, "5-12", from_5).text_at("error") == "grades_overlap"
    expect dee.delete("/bands/k-5").status() == 204
    expect dee.delete("/bands/k-5").status() == 404
    add_band(dee, "5-12", from_5)

    // The same holds from below, and when a band is edited.
    expect put_band(dee, "k-5", young_band).text_at("error") == "grades_overlap"
    add_band(dee, "k-5", BandBody { ..young_band, last_grade: 4 })
    expect put_band(dee, "k-5", young_band).text_at("error") == "grades_overlap"
    expect dee.get("/bands").int_at("items.1.last_grade") == 4
  })
}

test "figures that are missing, misspelled or out of range are refused" {
  with_server(() => {
    dee = dietitian("dee")
    stock(dee)
    good = json.encode(apple)
    for bad in [
      without_fields(good, ["sodium_mg"]),
      with_field(good, "calories", "-1"),
      with_field(good, "calories", "100000.001"),
      with_field(good, "food_groups", `{"fruit":0.3333}`),
      with_field(good, "food_groups", `{"friut":0.5}`),
      with_field(good, "portions", `{"9-12":0}`),
    ] {
      expect dee.put("/recipes/apple", bad).status() == 400
    }

    misspelled = RecipeBody { ..apple, portions: portion_for("9-11", 2) }
    expect put_recipe(dee, "apple", misspelled).text_at("field") == "portions.9-11"
    expect put_band(dee, "k-5", BandBody { ..young_band, min_calories: 651 }).status() == 400
    expect put_band(dee, "k-5", BandBody { ..young_band, first_grade: 6 }).status() == 400
  })
}

const teens = BandBody { first_grade: 9, last_grade: 12, max_calories: 2000, max_sodium_mg: 1000 }
const tweens = BandBody { ..teens, first_grade: 6, last_grade: 8 }

// Saving one of these clears any portions that its recipe had.
const usual_pasta = RecipeBody { calories: 400, sodium_mg: 800, portions: no_portions }
const usual_rice = RecipeBody { calories: 200, sodium_mg: 10, portions: no_portions }
const usual_apple = RecipeBody { calories: 100, sodium_mg: 0, portions: no_portions }

// Returns a dietitian, and a cook who has submitted a day of pasta. At 1.5 servings, that's too
// salty for 9-12.
fn with_salty_week() -> (TestClient, TestClient) {
  (dee, ann) = (dietitian("dee"), cook("ann", "oak"))
  add_band(dee, "9-12", teens)
  add_recipe(dee, "pasta", RecipeBody { ..usual_pasta, portions: portion_for("9-12", 1.5) })
  add_recipe(dee, "rice", usual_rice)
  add_recipe(dee, "apple", RecipeBody { ..usual_apple, portions: portion_for("9-12", 1) })
  expect ann.put(week, `{"days":[{"day":"monday","dishes":["pasta"]}]}`).status() == 201
  expect ann.post("{week}/submit", "").int_at("revision") == 2
  (dee, ann)
}

test "renaming a band doesn't get a week approved that's too salty for it" {
  with_server(() => {
    (dee, _) = with_salty_week()
    (removal, renamed) = (dee.delete("/bands/9-12"), put_band(dee, "high", teens))
    approval = approve(dee, 2)
    expect approval.status() == 422
    expect approval.json_at("violations")
      == `[{"band":"9-12","rule":"max_sodium_mg","limit":1000.00000,"actual":1200.00000,"by":200.00000}]`

    expect removal.status() == 409 and removal.text_at("error") == "band_in_use"
    expect removal.json_at("recipes") == `["apple","pasta"]`
    expect renamed.status() == 409 and renamed.text_at("error") == "grades_overlap"
    expect dee.get("/bands").text_at("items.0.id") == "9-12"
  })
}

// The recipes that stop 9-12 from being removed.
fn in_the_way(dee: TestClient) -> Text {
  refused = dee.delete("/bands/9-12")
  expect refused.status() == 409 and refused.text_at("error") == "band_in_use"
  refused.json_at("recipes")
}

test "a refused removal says what to do, and changes nothing" {
  with_server(() => {
    (dee, _) = with_salty_week()
    before = scenarios.stored_rows()
    expect dee.delete("/bands/9-12").body
      == `{"error":"band_in_use","message":"save each of these recipes without its portion for this `
        + `band, or edit the band instead","recipes":["apple","pasta"]}`
    expect scenarios.stored_rows() == before
  })
}

test "a removal needs a dietitian, and then a band that exists" {
  with_server(() => {
    (dee, ann) = with_salty_week()
    for other in [ann, admin()] {
      refused = other.delete("/bands/9-12")
      expect refused.status() == 403
        and not refused.contains("pasta")
        and not refused.contains("apple")
      expect other.delete("/bands/6-8").status() == 403
    }

    expect dee.delete("/bands/6-8").status() == 404
    add_band(dee, "6-8", tweens)
    expect dee.delete("/bands/6-8").status() == 204
  })
}

test "a band can be removed once each recipe is saved without its portion" {
  with_server(() => {
    (dee, ann) = with_salty_week()
    edit_recipe(dee, "apple", usual_apple)
    expect in_the_way(dee) == `["pasta"]`
    edit_recipe(dee, "pasta", usual_pasta)
    expect dee.delete("/bands/9-12").status() == 204

    add_band(dee, "9-12", teens)
    expect ann.get(week).json_at("bands.0.average_sodium_mg") == "800.00000"
  })
}

test "a band that's edited in place keeps its portions" {
  with_server(() => {
    (dee, ann) = with_salty_week()
    edit_band(dee, "9-12", BandBody { ..teens, first_grade: 8 })
    expect ann.get(week).json_at("bands.0.average_sodium_mg") == "1200.00000"
  })
}

test "an approved week doesn't stand in the way of a removal, and keeps the band" {
  with_server(() => {
    (dee, ann) = with_salty_week()
    edit_recipe(dee, "pasta", RecipeBody { ..usual_pasta, portions: portion_for("9-12", 1.25) })
    as_approved = approve(dee, 2)
    edit_recipe(dee, "pasta", usual_pasta)
    edit_recipe(dee, "apple", usual_apple)
    expect dee.delete("/bands/9-12").status() == 204

    shown = ann.get(week)
    for part in ["revision", "status", "days", "bands", "violations"] {
      expect shown.json_at(part) == as_approved.json_at(part)
    }

    expect shown.text_at("status") == "approved" and shown.text_at("bands.0.id") == "9-12"
    expect shown.json_at("bands.0.average_sodium_mg") == "1000.00000"
    expect shown.json_at("changed_since_approval") == `{"recipes":["pasta"],"bands":["9-12"]}`
  })
}

test "of a band's removal and a new portion for it at once, just one is accepted" {
  with_server(() => {
    (dee, _) = with_salty_week()
    eve = dietitian("eve")
    add_band(dee, "6-8", tweens)
    replies = simulate(only: [], () => tasks.map_index(2, i => {
      if i == 0 { return dee.delete("/bands/6-8") }
      put_recipe(eve, "rice", RecipeBody { ..usual_rice, portions: portion_for("6-8", 2) })
    }))

    (bands, portions) =
      (dee.get("/bands").int_at("items.size"), dee.get("/recipes/rice").json_at("portions"))
    outcome = "{replies.map(reply => reply.status())} {bands} {portions}"
    if replies[0].status() == 409 {
      expect outcome == `[409, 200] 2 {"6-8":2.00}` and replies[0].json_at("recipes") == `["rice"]`
    } else {
      expect outcome == `[204, 422] 1 {}` and replies[1].text_at("error") == "unknown_band"
    }
  })
}

test "a refusal names more recipes than a page holds" {
  with_server(() => {
    (dee, _) = with_salty_week()
    ids = List.filled_by(250, i => "r{i.zero_pad(3)}")
    for id in reverse ids {
      add_recipe(dee, id, RecipeBody {
        calories: 1,
        sodium_mg: 1,
        portions: portion_for("9-12", 2),
      })
    }

    first: List<Text> = ["apple", "pasta"]
    expect in_the_way(dee) == json.encode(first + ids)
  })
}
