// These tests break each rule in `State.rules` on purpose. The routes never do, so nothing else
// would notice if a rule were weakened or removed.

// Ann cooks at Oak, Bo cooks at Elm, and Dee is a dietitian.
fn staffed() -> State {
  var state = State {}
  state.people.put("ann", Person { name: "Ann", job: :cook("oak"), token_hash: "a" })
  state.people.put("bo", Person { name: "Bo", job: :cook("elm"), token_hash: "b" })
  state.people.put("dee", Person { name: "Dee", job: :dietitian, token_hash: "d" })
  state
}

// Returns those whom the rules let make this edit. "" stands for a change with no caller.
fn who_may(before: State, make_edit: fn(edit State)) -> List<Text> {
  var after = copy before
  make_edit(edit after)
  users: List<Text> = ["", "admin", "ann", "bo", "dee"]
  users.filter(user => {
    var tx = saved_state.fake_tx(user, Moment.epoch())
    saved_state.run_rules(before, after, edit tx)
    tx.broken_rule is none
  })
}

test "only the administrator adds and removes people" {
  eve = Person { name: "Eve", job: :dietitian, token_hash: "e" }
  expect who_may(staffed(), state => state.people.put(each("eve", "ann"), eve)) == ["admin"]
  expect who_may(staffed(), state => state.people.remove("dee")) == ["admin"]
}

fn band() -> Band {
  Band {
    first_grade: 0,
    last_grade: 5,
    daily_minimums: nutrition.FoodGroups {},
    max_calories: 650,
    max_sodium_mg: 1000,
  }
}

fn soup() -> Recipe { Recipe { name: "Soup", calories: 300, sodium_mg: 400 } }

test "only a dietitian changes bands and recipes" {
  var before = staffed()
  before.bands.put("k-5", band())
  expect who_may(before, state => state.bands.put("6-8", band())) == ["dee"]
  expect who_may(before, state => state.bands.remove("k-5")) == ["dee"]
  expect who_may(before, state => state.recipes.put("soup", soup())) == ["dee"]
}

test "a recipe is never removed" {
  var before = staffed()
  before.recipes.put("soup", soup())
  expect who_may(before, state => state.recipes.remove("soup")) == []
}

fn oak_week() -> MenuKey { ("oak", Date { year: 2027, month: 3, day: 8 }) }

fn soup_plan() -> Plan { [menu.PlannedDay { day: :monday, dishes: ["soup"] }] }

test "only a school's cooks draft its menus" {
  expect who_may(staffed(), state => { _ = state.save_menu(oak_week(), :draft(soup_plan())) })
    == ["ann"]
}
