// These tests break each rule in `State.rules` on purpose. The routes never do, so nothing else
// would notice if a rule were weakened or removed.
import ./approved
import ./replacement { DayChange }
import ./samples

// Ann cooks at Oak, Bo cooks at Elm, and Dee is a dietitian.
fn staffed() -> State {
  var state = State {}
  state.people.put("ann", Person { name: "Ann", job: :cook("oak"), token_hash: "a" })
  state.people.put("bo", Person { name: "Bo", job: :cook("elm"), token_hash: "b" })
  state.people.put("dee", Person { name: "Dee", job: :dietitian, token_hash: "d" })
  state
}

// Returns those whom the rules let make this edit. "" stands for a change with no caller.
fn who_may(before: State, make_edit: fn(edit State, Tx)) -> List<Text> {
  users: List<Text> = ["", "admin", "ann", "bo", "dee"]
  users.filter(user => {
    var after = copy before, tx = saved_state.fake_tx(user, Moment.epoch())
    make_edit(edit after, tx)
    saved_state.run_rules(before, after, edit tx)
    tx.broken_rule is none
  })
}

test "only the administrator adds and removes people" {
  eve = Person { name: "Eve", job: :dietitian, token_hash: "e" }
  id = each("eve", "ann")
  expect who_may(staffed(), (state, _) => state.people.put(id, eve)) == ["admin"]
  expect who_may(staffed(), (state, _) => state.people.remove("dee")) == ["admin"]
}

fn band() -> Band {
  Band {
    first_grade: 0,
    last_grade: 5,
    daily_minimums: nutrition.FoodGroups {},
    max_calories: 650,
    max_sodium_mg: 1000,
  }
}

fn soup() -> Recipe { Recipe { name: "Soup", calories: 300, sodium_mg: 400 } }

test "only a dietitian changes bands and recipes" {
  var before = staffed()
  before.bands.put("k-5", band())
  expect who_may(before, (state, _) => state.bands.put("6-8", band())) == ["dee"]
  expect who_may(before, (state, _) => state.bands.remove("k-5")) == ["dee"]
  expect who_may(before, (state, _) => state.recipes.put("soup", soup())) == ["dee"]
}

test "a recipe is never removed" {
  var before = staffed()
  before.recipes.put("soup", soup())
  expect who_may(before, (state, _) => state.recipes.remove("soup")) == []
}

fn soup_for(band_ids: [Slug]) -> Recipe {
  Recipe { ..soup(), portions: Map.of(band_ids, id => (id, nutrition.Portion(1))) }
}

test "a change never leaves a portion without its band" {
  var before = staffed()
  for id in ["k-5", "6-8", "9-12"] { before.bands.put(id, band()) }
  before.recipes.put("broth", soup())
  before.recipes.put("soup", soup_for(["k-5", "6-8"]))
  expect who_may(before, (state, _) => state.bands.remove("9-12")) == ["dee"]
  for id in ["k-5", "6-8"] {
    expect who_may(before, (state, _) => state.bands.remove(id)) == []
  }

  for id in ["soup", "stew"] {
    expect who_may(before, (state, _) => state.recipes.put(id, soup_for(["9-12"]))) == ["dee"]
    expect who_may(before, (state, _) => state.recipes.put(id, soup_for(["k-5", "pre-k"]))) == []
  }

  both_at_once = who_may(before, (state, _) => {
    state.recipes.put("stew", soup_for(["9-12"]))
    state.bands.remove("9-12")
  })

  expect both_at_once == []
}

test "a portion that had already lost its band blocks no other change" {
  var before = staffed()
  before.bands.put("k-5", band())
  before.recipes.put("soup", soup_for(["gone"]))
  expect who_may(before, (state, _) => state.recipes.put("stew", soup())) == ["dee"]
  expect who_may(before, (state, _) => state.bands.remove("k-5")) == ["dee"]
  expect who_may(before, (state, _) => state.bands.put("gone", band())) == ["dee"]
}

fn oak_week() -> MenuKey { ("oak", Date { year: 2027, month: 3, day: 8 }) }

fn soup_plan() -> Plan { [menu.PlannedDay { day: :monday, dishes: ["soup"] }] }

// Saves Oak's week at this stage, properly recorded.
fn move_to(edit state: State, tx: Tx, stage: Stage) {
  action: Action = match stage {
    :draft(plan) => :drafted(plan)
    :submitted(_) => :submitted
    :sent_back(_, comment) => :sent_back(comment)
    :approved(_) => :approved
  }

  record(edit state, tx, stage, action)
}

fn record(edit state: State, tx: Tx, stage: Stage, action: Action) {
  revision = (state.menus.get(oak_week())?.revision else 0) + 1
  event = Event { at: tx.now, by_id: tx.user_id, by_name: "", action }
  state.menus.put(oak_week(), Menu { revision, stage })
  state.history.put(event_key(revision), event)
}

fn event_key(revision: Int) -> (Text, Date, Int) { (oak_week().0, oak_week().1, revision) }

fn older_band() -> NamedBand {
  NamedBand { id: "9-12", rules: Band { ..band(), first_grade: 9, last_grade: 12 } }
}

fn both_bands() -> List<NamedBand> { [older_band(), samples.k5()] }

fn menu_at(stage: Stage) -> State {
  var state = staffed()
  for named in both_bands() { state.bands.put(named.id, named.rules) }
  for dish in [samples.dish("soup"), samples.dish("stew")] {
    state.recipes.put(dish.id, dish.recipe)
  }

  move_to(edit state, saved_state.fake_tx("ann", Moment.epoch()), stage)
  state
}

fn who_may_move(before: State, stage: Stage) -> List<Text> {
  who_may(before, (state, tx) => move_to(edit state, tx, stage))
}

test "a school's cooks draft and submit its menus, and dietitians send them back" {
  (draft, submitted) = (Stage.draft(soup_plan()), Stage.submitted(soup_plan()))
  sent_back = Stage.sent_back(soup_plan(), "More fruit")
  expect who_may_move(staffed(), draft) == ["ann"]
  expect who_may_move(menu_at(draft), submitted) == ["ann"]
  expect who_may_move(menu_at(submitted), sent_back) == ["dee"]
  expect who_may_move(menu_at(draft), sent_back) == []
}

// Serves one of these dishes on each day, starting on Monday.
fn week_of(dishes: [Dish], bands: [NamedBand]) -> Stage {
  :approved(Week.new(samples.days_of(dishes), bands))
}

fn approved_stage() -> Stage { week_of([samples.dish("soup")], both_bands()) }

test "only a dietitian approves a menu, and only a submitted one" {
  expect who_may_move(menu_at(:submitted(soup_plan())), approved_stage()) == ["dee"]
  expect who_may_move(menu_at(:draft(soup_plan())), approved_stage()) == []
  expect who_may_move(staffed(), approved_stage()) == []
}

test "an approval holds the submitted dishes and no others, with their stored figures" {
  before = menu_at(:submitted(soup_plan()))
  dish = samples.dish("soup")
  on_monday = Day { weekday: :monday, dishes: [dish] }
  water = samples.dish("soup", calories: 0, sodium_mg: 0)
  for days in [
    samples.days_of([samples.dish("stew")]),
    samples.days_of([samples.dish("soup", sodium_mg: 1)]),
    samples.days_of([dish, dish]),
    [Day { ..on_monday, weekday: :friday }],
    [Day { ..on_monday, dishes: [dish, water] }],
  ] {
    expect who_may_move(before, :approved(Week.new(days, both_bands()))) == []
  }

  two_days =
    menu_at(:submitted(soup_plan() + [menu.PlannedDay { day: :tuesday, dishes: ["soup"] }]))
  expect who_may_move(two_days, week_of([dish, dish], both_bands())) == ["dee"]
  expect who_may_move(two_days, approved_stage()) == []

  two_dishes = menu_at(:submitted([menu.PlannedDay { day: :monday, dishes: ["soup", "stew"] }]))
  expect who_may_move(two_dishes, approved_stage()) == []
}

test "an approval holds every band as it's stored, and at least one" {
  var before = menu_at(:submitted(soup_plan()))
  (older, k5) = (older_band(), samples.k5())
  lax = NamedBand { id: "k-5", rules: Band { ..k5.rules, max_sodium_mg: 5000 } }
  renamed = NamedBand { ..k5, id: "other" }
  wrong: List<List<NamedBand>> = [
    [],
    [k5],
    [older],
    [k5, k5],
    [older, lax],
    [older, renamed],
    [older, k5, renamed],
  ]
  for bands in wrong {
    expect who_may_move(before, week_of([samples.dish("soup")], bands)) == []
  }

  for named in both_bands() { before.bands.remove(named.id) }
  expect who_may_move(before, week_of([samples.dish("soup")], [])) == []
}

test "an approval ends only when a dietitian sends the week back" {
  before = menu_at(approved_stage())
  expect who_may_move(before, :sent_back(soup_plan(), "Replan")) == ["dee"]
  expect who_may_move(before, each(Stage.draft(soup_plan()), Stage.submitted(soup_plan()))) == []
}

fn soup_for_stew() -> Substitution { Substitution { day: :monday, remove: "soup", add: "stew" } }

fn who_may_swap(before: State, stage: Stage, asked: Substitution = soup_for_stew()) -> List<Text> {
  who_may(before, (state, tx) => record(edit state, tx, stage, :substituted(asked)))
}

test "only a school's cooks swap its dishes, and they can't drop a band" {
  before = menu_at(approved_stage())
  expect who_may_swap(before, week_of([samples.dish("stew")], both_bands())) == ["ann"]
  expect who_may_swap(before, week_of([samples.dish("stew")], [samples.k5()])) == []
  expect who_may_swap(before, week_of([samples.dish("stew")], [])) == []
}

test "a swap brings no recipe's edit into the other dishes, and drops no day" {
  (dish, stew, edited) =
    (samples.dish("soup"), samples.dish("stew"), samples.dish("soup", sodium_mg: 1))
  var before = menu_at(week_of([dish, dish], both_bands()))
  before.recipes.put("soup", edited.recipe)
  expect who_may_swap(before, week_of([stew, dish], both_bands())) == ["ann"]

  (monday, tuesday) =
    (Day { weekday: :monday, dishes: [stew] }, Day { weekday: :tuesday, dishes: [dish] })
  water = samples.dish("water", calories: 0, sodium_mg: 0)
  before.recipes.put(water.id, water.recipe)
  for days in [
    samples.days_of([stew, edited]),
    samples.days_of([stew]),
    samples.days_of([stew, dish, dish]),
    samples.days_of([stew, stew]),
    samples.days_of([dish, stew]),
    samples.days_of([dish, dish]),
    samples.days_of([samples.dish("stew", sodium_mg: 1), dish]),
    [monday, Day { ..tuesday, weekday: :friday }],
    [monday, Day { ..tuesday, dishes: [dish, water] }],
  ] {
    expect who_may_swap(before, :approved(Week.new(days, both_bands()))) == []
  }

  for_itself = Substitution { ..soup_for_stew(), add: "soup" }
  expect who_may_swap(before, week_of([edited, dish], both_bands()), for_itself) == []
}

test "a swap replaces just the first of a dish that's served twice" {
  half = samples.dish("soup", calories: 300, sodium_mg: 400)
  (stew, edited) = (Dish { ..half, id: "stew" }, samples.dish("soup", calories: 300, sodium_mg: 1))
  var before = menu_at(monday_with([half, half]))
  for dish in [stew, edited] { before.recipes.put(dish.id, dish.recipe) }
  expect who_may_swap(before, monday_with([stew, half])) == ["ann"]
  for second in [stew, edited] {
    expect who_may_swap(before, monday_with([stew, second])) == []
  }

  expect who_may_swap(before, monday_with([half, stew])) == []
}

fn monday_with(dishes: compliance.Dishes) -> Stage {
  :approved(Week.new([Day { weekday: :monday, dishes }], both_bands()))
}

test "a swap is the one that its history names" {
  (before, swapped) = (menu_at(approved_stage()), week_of([samples.dish("stew")], both_bands()))
  expect who_may_move(before, swapped) == []
  for asked in [
    Substitution { ..soup_for_stew(), day: :tuesday },
    Substitution { ..soup_for_stew(), remove: "cake" },
    Substitution { ..soup_for_stew(), add: "cake" },
  ] {
    expect who_may_swap(before, swapped, asked) == []
  }
}

fn soup_for_two() -> Replacement {
  Replacement { changes: [DayChange { day: :monday, remove: ["soup"], add: ["roll", "bun"] }] }
}

fn who_may_replace(before: State, days: Days, asked: Replacement = soup_for_two()) -> List<Text> {
  stage = Stage.approved(Week.new(days, both_bands()))
  who_may(before, (state, tx) => record(edit state, tx, stage, :replaced(asked)))
}

test "a replacement is all that its history names and no more, and meets any newer band" {
  (dish, edited) = (samples.dish("soup"), samples.dish("soup", sodium_mg: 1))
  roll = samples.dish("roll", calories: 300, sodium_mg: 450)
  bun = Dish { ..roll, id: "bun" }
  var before = menu_at(week_of([dish, dish], both_bands()))
  for stored in [edited, roll, bun] { before.recipes.put(stored.id, stored.recipe) }
  monday = Day { weekday: :monday, dishes: [roll, bun] }
  tuesday = Day { weekday: :tuesday, dishes: [dish] }
  expect who_may_replace(before, [monday, tuesday]) == ["ann"]

  unsalted = samples.dish("bun", calories: 300, sodium_mg: 0)
  wrong: List<Days> = [
    [monday],
    [tuesday, monday],
    [monday, Day { ..tuesday, dishes: [edited] }],
    [monday, Day { ..tuesday, dishes: [roll, bun] }],
    [Day { ..monday, dishes: [dish] }, tuesday],
    [Day { ..monday, dishes: [bun, roll] }, tuesday],
    [Day { ..monday, dishes: [roll, unsalted] }, tuesday],
  ]
  for days in wrong { expect who_may_replace(before, days) == [] }

  // Only the first of the two changes is made, whether or not the second could be.
  for day in [compliance.Weekday.tuesday, compliance.Weekday.friday] {
    second = DayChange { day, remove: ["soup"], add: ["stew"] }
    both = Replacement { changes: soup_for_two().changes + [second] }
    expect who_may_replace(before, [monday, tuesday], both) == []
  }

  // With the edited soup, the average is 450.5 mg.
  before.bands.put("6-8", Band { ..band(), max_sodium_mg: 451 })
  expect who_may_replace(before, [monday, tuesday]) == ["ann"]
  before.bands.put("6-8", Band { ..band(), max_sodium_mg: 450 })
  expect who_may_replace(before, [monday, tuesday]) == []
}

fn who_may_cancel(before: State, days: Days, day: compliance.Weekday = :tuesday) -> List<Text> {
  stage = Stage.approved(Week.new(days, both_bands()))
  who_may(before, (state, tx) => record(edit state, tx, stage, :cancelled(Cancellation { day })))
}

test "a cancellation takes away the day that its history names, and changes nothing else" {
  (dish, stew, edited) =
    (samples.dish("soup"), samples.dish("stew"), samples.dish("soup", sodium_mg: 1))
  days = samples.days_of([dish, dish, stew])
  (monday, tuesday, wednesday) = (days[0], days[1], days[2])
  var before = menu_at(:approved(Week.new(days, both_bands())))
  before.recipes.put("soup", edited.recipe)
  expect who_may_cancel(before, [monday, wednesday]) == ["ann"]

  wrong: List<Days> = [
    days,
    [monday],
    [monday, tuesday],
    [wednesday, monday],
    [monday, Day { ..wednesday, weekday: :friday }],
    [Day { ..monday, dishes: [edited] }, wednesday],
    [Day { ..monday, dishes: [stew] }, wednesday],
  ]
  for left in wrong { expect who_may_cancel(before, left) == [] }
  expect who_may_cancel(before, days, :friday) == []
}

test "a cancellation never makes a week miss a newer limit that it met, whatever else it misses" {
  // The average goes from 800 to 900 mg.
  days = samples.days_of([samples.dish("soup"), samples.dish("stew", sodium_mg: 700)])
  var before = menu_at(:approved(Week.new(days, both_bands())))
  before.recipes.put("stew", days[1].dishes[0].recipe)
  id = each("6-8", "k-5")
  limits: [(nutrition.Figure, Int)] = [(900, 1), (899, 0), (800, 0), (799, 1)]
  rules = each(
    band(),
    Band { ..band(), daily_minimums: nutrition.FoodGroups { milk: 1 } },
    Band { ..band(), min_calories: 601 },
    Band { ..band(), max_calories: 599 },
  )
  for (max_sodium_mg, allowed) in limits {
    before.bands.put(id, Band { ..rules, max_sodium_mg })
    expect who_may_cancel(before, [days[0]]).size == allowed
  }
}

test "a swap meets a band that was added or edited after the approval" {
  (id, swapped) = (each("6-8", "k-5"), week_of([samples.dish("stew")], both_bands()))
  var before = menu_at(approved_stage())
  before.bands.put(id, Band { ..band(), max_sodium_mg: 900 })
  expect who_may_swap(before, swapped) == ["ann"]
  before.bands.put(id, Band { ..band(), max_sodium_mg: 899 })
  expect who_may_swap(before, swapped) == []
}

test "a newer band is served the portions that the stored recipes give it" {
  (dish, stew) = (samples.dish("soup"), samples.dish("stew"))
  var before = menu_at(week_of([dish, dish], both_bands()))
  before.bands.put("6-8", Band { ..band(), max_calories: 2000 })
  portions: [(nutrition.Portion, Int)] = [(1.22, 1), (1.23, 0)]
  for (portion, allowed) in portions {
    before.recipes.put("soup", Recipe { ..dish.recipe, portions: Map.of_pairs([("6-8", portion)]) })
    expect who_may_swap(before, week_of([stew, dish], both_bands())).size == allowed
  }
}

test "an approved week that breaks a rule is never saved" {
  // The approval would pass every other rule.
  week = approved.too_salty_week()
  var before = menu_at(:submitted([menu.PlannedDay { day: :monday, dishes: ["a"] }]))
  before.recipes.put("a", week.days[0].dishes[0].recipe)
  before.bands.remove(older_band().id)
  expect who_may_move(before, :approved(week)) == []
}

test "each change to a menu is recorded under its author, for good" {
  stage = Stage.draft(soup_plan())
  before = menu_at(stage)
  expect who_may(before, (state, _) => state.menus.put(oak_week(), Menu { revision: 2, stage }))
    == []
  expect who_may(before, (state, _) => state.menus.remove(oak_week())) == []
  expect who_may(before, (state, _) => state.history.remove(event_key(1))) == []

  as_bo = saved_state.fake_tx("bo", Moment.epoch())
  expect who_may(before, (state, _) => move_to(edit state, as_bo, stage)) == []
}

fn stew_plan() -> Plan { [menu.PlannedDay { day: :monday, dishes: ["stew"] }] }

test "a menu keeps its dishes when it's submitted or sent back" {
  returned = Stage.sent_back(stew_plan(), "Replan")
  expect who_may_move(staffed(), :submitted(soup_plan())) == []
  expect who_may_move(menu_at(:draft(soup_plan())), :submitted(stew_plan())) == []
  expect who_may_move(menu_at(returned), :submitted(stew_plan())) == ["ann"]
  expect who_may_move(menu_at(returned), :submitted(soup_plan())) == []
  expect who_may_move(menu_at(:submitted(soup_plan())), returned) == []
  expect who_may_move(menu_at(approved_stage()), returned) == []
}

test "the history says what really happened" {
  actions: List<Action> = [
    :drafted(soup_plan()),
    :drafted(stew_plan()),
    :submitted,
    :sent_back("Replan"),
    :sent_back("Well done"),
    :approved,
    :substituted(soup_for_stew()),
    :replaced(soup_for_two()),
    :cancelled(Cancellation { day: :tuesday }),
  ]

  (draft, submitted) = (Stage.draft(soup_plan()), Stage.submitted(soup_plan()))
  for (was, now, true_action) in [
    (submitted, draft, Action.drafted(soup_plan())),
    (draft, submitted, Action.submitted),
    (submitted, Stage.sent_back(soup_plan(), "Replan"), Action.sent_back("Replan")),
    (submitted, approved_stage(), Action.approved),
    (
      approved_stage(),
      week_of([samples.dish("stew")], both_bands()),
      Action.substituted(soup_for_stew()),
    ),
    (
      week_of([samples.dish("soup"), samples.dish("stew")], both_bands()),
      approved_stage(),
      Action.cancelled(Cancellation { day: :tuesday }),
    ),
  ] {
    allowed = actions.filter(action => {
      not who_may(menu_at(was), (state, tx) => record(edit state, tx, now, action)).is_empty()
    })

    expect allowed == [true_action]
  }
}

test "the history has no gaps, and no events that never happened" {
  stage = Stage.draft(soup_plan())
  before = menu_at(stage)
  event = Event { at: Moment.epoch(), by_id: "ann", by_name: "Ann", action: :drafted(soup_plan()) }
  expect who_may(before, (state, _) => state.history.put(event_key(2), event)) == []
  for (revision, allowed) in [(2, 1), (3, 0)] {
    users = who_may(before, (state, _) => {
      state.menus.put(oak_week(), Menu { revision, stage })
      state.history.put(event_key(revision), event)
    })

    expect users.size == allowed
  }
}
