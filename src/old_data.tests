// Starts the server on data that its rules no longer let it write.
import server/rules
import server/saved_state
import server/scenarios
import server/store
import ./district { admin_token, dietitian, main_dish }
import ./main
import ./nutrition { Band, FoodGroups, Recipe }

// Two of the server's tables, with no rules.
type Catalog {
  bands: store.Table<Text, Band> = store.Table(),
  recipes: store.Table<Text, Recipe> = store.Table(),
}

Catalog is store.Tables

Catalog is saved_state.Stored {
  fn rules(_before: Catalog, _after: Catalog, edit _tx: saved_state.Tx) {}
}

const catalog = saved_state.Database<Catalog>.new()

// 9-12 has been removed and added again as `high`, and the pasta still gives it a portion.
fn save_stranded_portion() {
  high = Band {
    first_grade: 9,
    last_grade: 12,
    daily_minimums: FoodGroups {},
    max_calories: 2000,
    max_sodium_mg: 1000,
  }

  pasta = Recipe {
    name: "Pasta",
    calories: 400,
    sodium_mg: 800,
    portions: Map.of_pairs([("9-12", 1.5)]),
  }

  with saved_state.Store = catalog.open() {
    catalog.change(rules.no_caller(), (old_data, _) => {
      old_data.bands.put("high", high)
      old_data.recipes.put("pasta", pasta)
      old_data.recipes.put("rice", Recipe { name: "Rice", calories: 200, sodium_mg: 10 })
    })
  }
}

fn main_on_old_data() -> u8 {
  save_stranded_portion() catch e { panic("the old data wasn't saved: {e}") }
  main.main()
}

test "a portion that old data left behind is kept, and blocks no other change" with scenarios {
  scenarios.run(main_on_old_data, settings: ["ADMIN_TOKEN={admin_token}"], () => {
    dee = dietitian("dee")
    expect dee.get("/recipes/pasta").json_at("portions") == `{"9-12":1.50}`
    expect dee.put("/recipes/rice", main_dish(10)).status() == 200
    expect dee.delete("/bands/9-12").status() == 404
    expect dee.delete("/bands/high").status() == 204

    // It can't be saved again, unless a new band takes that id, and with it the portion.
    expect dee.put("/recipes/pasta", district.apple).text_at("error") == "unknown_band"
    expect dee.put("/bands/9-12", district.high).status() == 201
    expect dee.delete("/bands/9-12").json_at("recipes") == `["pasta"]`
  })
}
