// Starts the server on data that an older build could have written.
import json
import time { Date }
import server/rules
import server/saved_state
import server/scenarios
import server/store
import ./approved { Week }
import ./bodies { RecipeBody }
import ./compliance { Day, Days, Dish, NamedBand }
import ./district { admin_token, cook, dietitian }
import ./main
import ./menu { Menu, Plan, Substitution }
import ./names { Comment }
import ./nutrition { Band, FoodGroups, Recipe }
import ./replacement { DayChange, Replacement }
import ./replies { served }
import ./requests {
  add_band, cancel, change, edit_recipe, put_recipe, replace, replacement_body, week,
}
import ./samples
import ./state { MenuKey }
import ./three_days { entree, protein_band, side_apple, three_day_plan }
import ./two_bands { apple, high_band, main_dish }

// Two of the server's tables, with no rules.
type Catalog {
  bands: store.Table<Text, Band> = store.Table(),
  recipes: store.Table<Text, Recipe> = store.Table(),
}

Catalog is store.Tables

Catalog is saved_state.Stored {
  fn rules(_before: Catalog, _after: Catalog, edit _tx: saved_state.Tx) {}
}

const catalog = saved_state.Database<Catalog>.new()

// 9-12 has been removed and added again as `high`, and the pasta still gives it a portion.
fn save_stranded_portion() {
  high = Band {
    first_grade: 9,
    last_grade: 12,
    daily_minimums: FoodGroups {},
    max_calories: 2000,
    max_sodium_mg: 1000,
  }

  pasta = Recipe {
    name: "Pasta",
    calories: 400,
    sodium_mg: 800,
    portions: Map.of_pairs([("9-12", 1.5)]),
  }

  with saved_state.Store = catalog.open() {
    catalog.change(rules.no_caller(), (old_data, _) => {
      old_data.bands.put("high", high)
      old_data.recipes.put("pasta", pasta)
      old_data.recipes.put("rice", Recipe { name: "Rice", calories: 200, sodium_mg: 10 })
    })
  }
}

fn main_on_old_data() -> u8 {
  save_stranded_portion() catch e { panic("the old data wasn't saved: {e}") }
  main.main()
}

test "a portion that old data left behind is kept, and blocks no other change" with scenarios {
  scenarios.run(main_on_old_data, settings: ["ADMIN_TOKEN={admin_token}"], () => {
    dee = dietitian("dee")
    expect dee.get("/recipes/pasta").json_at("portions") == `{"9-12":1.50}`
    edit_recipe(dee, "rice", main_dish(10))
    expect dee.delete("/bands/9-12").status() == 404
    expect dee.delete("/bands/high").status() == 204
    expect put_recipe(dee, "pasta", main_dish(800)).json_at("fields") == `["portions"]`

    // It can't be saved again, unless a new band takes that id, and with it the portion.
    expect put_recipe(dee, "pasta", apple).text_at("error") == "unknown_band"
    add_band(dee, "9-12", high_band)
    expect dee.delete("/bands/9-12").json_at("recipes") == `["pasta"]`
  })
}

// The history's types, as they were before replacements.
type ActionBeforeReplacements =
  | drafted(Plan)
  | submitted
  | sent_back(Comment)
  | approved
  | substituted(Substitution)

data EventBeforeReplacements {
  at: Moment,
  by_id: Text,
  by_name: Text,
  action: ActionBeforeReplacements,
}

type StateBeforeReplacements {
  recipes: store.Table<Text, Recipe> = store.Table(),
  menus: store.Table<MenuKey, Menu> = store.Table(),
  history: store.Table<(Text, Date, Int), EventBeforeReplacements> = store.Table(),
}

StateBeforeReplacements is store.Tables

StateBeforeReplacements is saved_state.Stored {
  fn rules(
    _before: StateBeforeReplacements,
    _after: StateBeforeReplacements,
    edit _tx: saved_state.Tx,
  ) {}
}

const before_replacements = saved_state.Database<StateBeforeReplacements>.new()

// Oak's one-day week was approved with pizza, which has been swapped for tacos.
fn save_swapped_week() {
  (pizza, tacos) = (samples.dish("pizza"), samples.dish("tacos"))
  halves = [samples.dish("chicken", 300, 400), samples.dish("roll", 300, 200)]
  monday = Date { year: 2027, month: 3, day: 8 }
  actions: List<ActionBeforeReplacements> = [
    :drafted([menu.PlannedDay { day: :monday, dishes: ["pizza"] }]),
    :submitted,
    :approved,
    :substituted(Substitution { day: :monday, remove: "pizza", add: "tacos" }),
  ]

  with saved_state.Store = before_replacements.open() {
    before_replacements.change(rules.no_caller(), (old_data, tx) => {
      for dish in [pizza, tacos, halves[0], halves[1]] {
        old_data.recipes.put(dish.id, dish.recipe)
      }

      var served = Week.new(samples.days_of([pizza]), [samples.k5()])
      served.serve(samples.days_of([tacos]), [], old_data.recipes)
      old_data.menus.put(("oak", monday), Menu { revision: 4, stage: :approved(served) })
      for i, action in actions {
        old_data.history.put(("oak", monday, i + 1), EventBeforeReplacements {
          at: tx.now,
          by_id: "",
          by_name: "Ann",
          action,
        })
      }
    })
  }
}

fn main_on_swapped_week() -> u8 {
  save_swapped_week() catch e { panic("the old data wasn't saved: {e}") }
  main.main()
}

test "a swap from before replacements reads as it did, and a replacement may follow"
    with scenarios {
  scenarios.run(main_on_swapped_week, settings: ["ADMIN_TOKEN={admin_token}"], () => {
    ann = cook("ann", "oak")
    replaced = replace(ann, [change("monday", ["tacos"], ["chicken", "roll"])])
    expect replaced.int_at("revision") == 5 and served(replaced) == "monday: chicken roll"
    expect ann.get("{week}/history")
      .json_at("items.3")
      .ends_with(
        `"action":"substituted","substitution":{"day":"monday","remove":"pizza","add":"tacos"}}`
      )
  })
}

// The history's types, as they were after replacements and before cancellations.
type ActionBeforeCancellations =
  | drafted(Plan)
  | submitted
  | sent_back(Comment)
  | approved
  | substituted(Substitution)
  | replaced(Replacement)

data EventBeforeCancellations {
  at: Moment,
  by_id: Text,
  by_name: Text,
  action: ActionBeforeCancellations,
}

type StateBeforeCancellations {
  bands: store.Table<Text, Band> = store.Table(),
  recipes: store.Table<Text, Recipe> = store.Table(),
  menus: store.Table<MenuKey, Menu> = store.Table(),
  history: store.Table<(Text, Date, Int), EventBeforeCancellations> = store.Table(),
}

StateBeforeCancellations is store.Tables

StateBeforeCancellations is saved_state.Stored {
  fn rules(
    _before: StateBeforeCancellations,
    _after: StateBeforeCancellations,
    edit _tx: saved_state.Tx,
  ) {}
}

const before_cancellations = saved_state.Database<StateBeforeCancellations>.new()

fn dish_of(id: names.Slug, recipe: RecipeBody) -> Dish {
  Dish { id, recipe: json.decode<Recipe>(json.encode(recipe)) }
}

// This is the week in three_days.tests, after Monday's pizza has been replaced with tacos.
fn save_replaced_week() {
  k5 = NamedBand { id: "k-5", rules: json.decode<Band>(json.encode(protein_band)) }
  tacos = dish_of("tacos", entree(500))
  pizza = dish_of("pizza", entree(700))
  burger = dish_of("burger", entree(800))
  side = dish_of("apple", side_apple)
  days: Days = [
    Day { weekday: :monday, dishes: [pizza, side] },
    Day { weekday: :tuesday, dishes: [side, burger, side] },
    Day { weekday: :wednesday, dishes: [pizza, side] },
  ]

  asked = Replacement { changes: [DayChange { day: :monday, remove: ["pizza"], add: ["tacos"] }] }
  plan = json.parse(three_day_plan).at("days").decode<Plan>()
  actions: List<ActionBeforeCancellations> = [
    :drafted(plan),
    :submitted,
    :approved,
    :replaced(asked),
  ]
  monday = Date { year: 2027, month: 3, day: 8 }
  with saved_state.Store = before_cancellations.open() {
    before_cancellations.change(rules.no_caller(), (old_data, tx) => {
      old_data.bands.put(k5.id, k5.rules)
      for dish in [tacos, pizza, burger, side] { old_data.recipes.put(dish.id, dish.recipe) }
      var served = Week.new(days, [k5])
      served.serve(replacement.apply(days, asked.changes, old_data.recipes), [], old_data.recipes)
      old_data.menus.put(("oak", monday), Menu { revision: 4, stage: :approved(served) })
      for i, action in actions {
        event = EventBeforeCancellations { at: tx.now, by_id: "", by_name: "Ann", action }
        old_data.history.put(("oak", monday, i + 1), event)
      }
    })
  }
}

fn main_on_replaced_week() -> u8 {
  save_replaced_week() catch e { panic("the old data wasn't saved: {e}") }
  main.main()
}

test "a replacement from before cancellations reads as it did, and a cancellation may follow"
    with scenarios {
  scenarios.run(main_on_replaced_week, settings: ["ADMIN_TOKEN={admin_token}"], () => {
    ann = cook("ann", "oak")
    left = cancel(ann, "wednesday")
    expect left.status() == 200 and left.int_at("revision") == 5
    expect left.json_at("bands.0.average_calories") == "550.00000"
    expect left.json_at("bands.0.average_sodium_mg") == "650.00000"
    expect ann.get("{week}/history")
      .json_at("items.3")
      .ends_with(
        `"action":"replaced","replacement":`
          + replacement_body([change("monday", ["pizza"], ["tacos"])])
          + "}"
      )
  })
}
