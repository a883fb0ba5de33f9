// These tests break each rule in `State.rules` on purpose. The routes never do, so nothing else
// would notice if a rule were weakened or removed.
import ./approved
import ./samples

// Ann cooks at Oak, Bo cooks at Elm, and Dee is a dietitian.
fn staffed() -> State {
  var state = State {}
  state.people.put("ann", Person { name: "Ann", job: :cook("oak"), token_hash: "a" })
  state.people.put("bo", Person { name: "Bo", job: :cook("elm"), token_hash: "b" })
  state.people.put("dee", Person { name: "Dee", job: :dietitian, token_hash: "d" })
  state
}

// Returns those whom the rules let make this edit. "" stands for a change with no caller.
fn who_may(before: State, make_edit: fn(edit State, Tx)) -> List<Text> {
  users: List<Text> = ["", "admin", "ann", "bo", "dee"]
  users.filter(user => {
    var after = copy before, tx = saved_state.fake_tx(user, Moment.epoch())
    make_edit(edit after, tx)
    saved_state.run_rules(before, after, edit tx)
    tx.broken_rule is none
  })
}

test "only the administrator adds and removes people" {
  eve = Person { name: "Eve", job: :dietitian, token_hash: "e" }
  id = each("eve", "ann")
  expect who_may(staffed(), (state, _) => state.people.put(id, eve)) == ["admin"]
  expect who_may(staffed(), (state, _) => state.people.remove("dee")) == ["admin"]
}

fn band() -> Band {
  Band {
    first_grade: 0,
    last_grade: 5,
    daily_minimums: nutrition.FoodGroups {},
    max_calories: 650,
    max_sodium_mg: 1000,
  }
}

fn soup() -> Recipe { Recipe { name: "Soup", calories: 300, sodium_mg: 400 } }

test "only a dietitian changes bands and recipes" {
  var before = staffed()
  before.bands.put("k-5", band())
  expect who_may(before, (state, _) => state.bands.put("6-8", band())) == ["dee"]
  expect who_may(before, (state, _) => state.bands.remove("k-5")) == ["dee"]
  expect who_may(before, (state, _) => state.recipes.put("soup", soup())) == ["dee"]
}

test "a recipe is never removed" {
  var before = staffed()
  before.recipes.put("soup", soup())
  expect who_may(before, (state, _) => state.recipes.remove("soup")) == []
}

fn oak_week() -> MenuKey { ("oak", Date { year: 2027, month: 3, day: 8 }) }

fn soup_plan() -> Plan { [menu.PlannedDay { day: :monday, dishes: ["soup"] }] }

// Saves Oak's week at this stage, properly recorded. The rules don't look at which action it was.
fn move_to(edit state: State, tx: Tx, stage: Stage) {
  revision = (state.menus.get(oak_week())?.revision else 0) + 1
  event = Event { at: tx.now, by_id: tx.user_id, by_name: "", action: :drafted(soup_plan()) }
  state.menus.put(oak_week(), Menu { revision, stage })
  state.history.put(event_key(revision), event)
}

fn event_key(revision: Int) -> (Text, Date, Int) { (oak_week().0, oak_week().1, revision) }

fn menu_at(stage: Stage) -> State {
  var state = staffed()
  move_to(edit state, saved_state.fake_tx("ann", Moment.epoch()), stage)
  state
}

fn who_may_move(before: State, stage: Stage) -> List<Text> {
  who_may(before, (state, tx) => move_to(edit state, tx, stage))
}

test "a school's cooks draft and submit its menus, and dietitians send them back" {
  (draft, submitted) = (Stage.draft(soup_plan()), Stage.submitted(soup_plan()))
  sent_back = Stage.sent_back(soup_plan(), "More fruit")
  expect who_may_move(staffed(), draft) == ["ann"]
  expect who_may_move(menu_at(draft), submitted) == ["ann"]
  expect who_may_move(menu_at(submitted), sent_back) == ["dee"]
  expect who_may_move(menu_at(draft), sent_back) == []
}

fn approved_stage() -> Stage {
  :approved(approved.Week.new(samples.days_of([samples.dish("soup")]), [samples.k5()]))
}

test "only a dietitian approves a menu, and only a submitted one" {
  expect who_may_move(menu_at(:submitted(soup_plan())), approved_stage()) == ["dee"]
  expect who_may_move(menu_at(:draft(soup_plan())), approved_stage()) == []
  expect who_may_move(staffed(), approved_stage()) == []
}

test "an approval ends only when a dietitian sends the week back" {
  before = menu_at(approved_stage())
  expect who_may_move(before, :sent_back(soup_plan(), "Replan")) == ["dee"]
  expect who_may_move(before, each(Stage.draft(soup_plan()), Stage.submitted(soup_plan()))) == []
}

test "only a school's cooks swap its dishes, and they can't drop a band" {
  before = menu_at(approved_stage())
  stew = samples.days_of([samples.dish("stew")])
  expect who_may_move(before, :approved(approved.Week.new(stew, [samples.k5()]))) == ["ann"]
  expect who_may_move(before, :approved(approved.Week.new(stew, []))) == []
}

test "an approved week that breaks a rule is never saved" {
  expect who_may_move(menu_at(approved_stage()), :approved(approved.too_salty_week())) == []
}

test "each change to a menu is recorded under its author, for good" {
  stage = Stage.draft(soup_plan())
  before = menu_at(stage)
  expect who_may(before, (state, _) => state.menus.put(oak_week(), Menu { revision: 2, stage }))
    == []
  expect who_may(before, (state, _) => state.menus.remove(oak_week())) == []
  expect who_may(before, (state, _) => state.history.remove(event_key(1))) == []

  as_bo = saved_state.fake_tx("bo", Moment.epoch())
  expect who_may(before, (state, _) => move_to(edit state, as_bo, stage)) == []
}
